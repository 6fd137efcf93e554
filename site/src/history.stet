// The steps that Undo and Redo go through. Either may be refused, so the next step can be looked at
// before the history moves.
import ./schedule { Minute }
import ./steps { Step }

const most_steps = 50

// The last in each list is the next to be undone, or redone.
pub type History { done: List<Step> = [], undone: List<Step> = [] }
  claim @done.size + @undone.size <= most_steps

pub fn History.new() -> History { History {} }

pub fn History.can_undo(self) -> Bool { not @done.is_empty() }

pub fn History.can_redo(self) -> Bool { not @undone.is_empty() }

// Adds a step that has just been taken. After that there's nothing to redo.
pub fn History.record(edit self, take step: Step) {
  @undone.clear()
  if @done.size == most_steps { _ = @done.remove(0) }
  @done.push(step)
}

// It leads from the day as it is to the day that Undo would put back.
pub fn History.step_for_undo(self) -> Step? { (try @done.last()).reversed() }

pub fn History.step_for_redo(self) -> read Step? { @undone.last() }

// `now` is the room's time, by which a Redo of this step will be judged. This and `note_redo` may
// find no step, since the steps are forgotten whenever another tab is found to have changed the
// desk.
pub fn History.note_undo(edit self, now: Minute) {
  var step = @done.pop() else return
  step.undone_at = now
  @undone.push(step)
}

pub fn History.note_redo(edit self) {
  step = @undone.pop() else return
  @done.push(step)
}
