// The page's state: the real day and the practice one, which are both saved in the browser.
import json { Json }
import storage
import widgets/toasts
import ./commands { Command, Problem }
import ./day { Day }
import ./history { History }
import ./practice
import ./schedule { minutes_in_day }
import ./steps { Step }
import ./today { WallTime }
import ./unreadable { desk_key }
import ./wall_clock
import ./words

pub table Mode | label: Str {
  practice     | "Practice"
  today        | "Today"
}

Mode is Json

// It has the steps of the desk that's showing.
pub var history = History()

live last_mode = storage.slot("mode", Mode.practice)

live practice_day =
  storage.slot("practice", practice.afternoon(), on.outside_change: forget_steps(:practice))

live real_day = storage.slot(desk_key, today.unused(), on.outside_change: forget_steps(:today))

// What another tab saves may be unreadable here, and is then found at once.
live other_tabs = storage.watch(desk_key, on.outside_change: catch_up(wall_clock.refresh()))

// Each tab has its own, so that practicing in one doesn't take the real desk away from another.
pub var mode = @last_mode.value

pub live day = match @mode {
  :practice => @practice_day.value
  :today => @real_day.value.as_of(wall_clock.now)
}

pub live room = @day.room
pub live is_new_desk = @mode == :today and @real_day.found is none
pub live is_unreadable = @mode == :today and @real_day.is_unreadable

// The time at which the real desk stands, while the device's clock is behind it.
pub live standing_at = if @mode == :today {
  @real_day.value.time_if_ahead_of(wall_clock.now)
} else {
  none
}

pub fn switch_to(chosen: Mode) {
  if chosen == @mode { return }
  @mode = chosen
  @last_mode.set(chosen)
  @history = History()
}

// Adds a step for a change that has just been made.
fn record(before: Day) { @history.record(Step { from: before, to: @day }) }

// Once another tab has changed a desk, Undo would erase that tab's work.
fn forget_steps(changed: Mode) {
  if changed == @mode { @history = History() }
}

// A tab that was frozen may have missed such a change, so this comes before a day is replaced.
fn read_again() {
  @practice_day.read_again()
  @real_day.read_again()
}

// Yesterday's names are wiped from the browser, and Undo can't bring them back.
task begin_each_day {
  restart on wall_clock.now.date

  catch_up(wall_clock.now)
}

// A click may come before that task has noticed the date, or on a device that has just woken. So
// each command, Undo and Redo begins with this.
fn time_of_click() -> WallTime {
  now = wall_clock.refresh()
  catch_up(now)
  now
}

fn catch_up(now: WallTime) {
  unreadable.wipe_expired(now.date)
  read_again()
  if @real_day.found is some(saved) and saved.is_over_by(now.date) {
    // Saving may copy the old day's text. One that's unreadable was found today, and so it stays.
    was_readable = not @real_day.is_unreadable
    @real_day.change(it => it.catch_up(now))
    if was_readable { unreadable.wipe_copies() }
    forget_steps(:today)
  }
}

// The saved time may be the wrong one, and then the librarian can give up that day.
pub fn start_new_day() {
  now = wall_clock.refresh()
  @real_day.change(it => it.begin_day(now))
  unreadable.wipe_copies()
  forget_steps(:today)
}

// The librarian has to call people's names, so the real desk speaks up when the clock seats
// someone.
task announce_the_minute {
  run while @mode == :today
  restart on @room.now

  news = @day.log.filter(entry => entry.at == @room.now).map(entry => entry.text)
  if not news.is_empty() { toasts.show(news.join(" "), duration: 30s) }
}

// Carries out a command and says what came of it.
pub fn attempt(command: Command) fails Problem {
  now = time_of_click()

  // Even saving the desk as it is could cost another tab its Undo.
  if command.changes_nothing(@room) { return }

  (before, news) = match @mode {
    :practice => @practice_day.change(it => (copy it, practice.apply(edit it, command)))
    :today => @real_day.change(it => it.apply(now, command))
  }

  record(before)
  toasts.show(news)
}

// The same, for a button that has nowhere of its own to show a refusal.
pub fn run(command: Command) {
  attempt(command) catch problem { toasts.show(problem.message, kind: :error) }
}

pub fn undo_last() {
  now = time_of_click()
  step = @history.step_for_undo() else return
  if retrace(now, step, "undo") { @history.note_undo(@room.now) }
}

pub fn redo_last() {
  now = time_of_click()
  step = @history.step_for_redo() else return
  if retrace(now, step, "redo") { @history.note_redo() }
}

// Puts back the day that the step leads to. If it's too late, this says why and returns false.
fn retrace(now: WallTime, step: Step, verb: Str) -> Bool {
  match @mode {
    :practice => @practice_day.change(it => it.replace_with(step.to))
    :today => @real_day.change(it => it.retrace(now, step)) catch too_late {
      toasts.show(words.too_late(verb, too_late), kind: :error)
      return false
    }
  }

  true
}

pub fn skip_ahead(minutes: Size) {
  read_again()
  before = copy @day
  @practice_day.change(it => practice.play(edit it, min(it.room.now + minutes, minutes_in_day)))
  record(before)
}

pub fn restart_practice() {
  read_again()
  before = copy @day
  @practice_day.change(it => it.replace_with(practice.afternoon()))
  record(before)
}
