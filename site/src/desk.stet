// The page's state: the day that's on the desk, which is saved in the browser.
import storage
import extra/undo
import widgets/toasts
import ./day { Command, Day, Problem }
import ./practice
import ./schedule { minutes_in_day }

const undo_steps = 50

// Another tab's change empties this, since Undo would otherwise erase that tab's work.
pub var history = undo.History<Day>.new(max_steps: undo_steps)

live practice_day =
  storage.slot("practice", practice.afternoon(), on.outside_change: @history.clear())

pub live day = @practice_day.value
pub live room = @day.room

// Carries out a command and says what came of it.
pub fn attempt(command: Command) fails Problem {
  (before, news) = @practice_day.change(it => (copy it, it.apply(command)))
  @history.record(before)
  toasts.show(news)
}

// The same, for a button that has nowhere of its own to show a refusal.
pub fn run(command: Command) {
  attempt(command) catch problem { toasts.show(problem.message, kind: :error) }
}

pub fn undo_last() {
  var restored = copy @day
  if @history.undo(edit restored) { @practice_day.set(restored) }
}

pub fn redo_last() {
  var restored = copy @day
  if @history.redo(edit restored) { @practice_day.set(restored) }
}

pub fn skip_ahead(minutes: Size) {
  @history.record(@day)
  @practice_day.change(it => practice.play(edit it, min(it.room.now + minutes, minutes_in_day)))
}

pub fn restart_practice() {
  @history.record(@day)
  @practice_day.set(practice.afternoon())
}
