// The page's state: the day that's on the desk, which is saved in the browser.
import storage
import widgets/toasts
import ./day { Command, Problem }
import ./practice
import ./schedule { minutes_in_day }

live practice_day = storage.slot("practice", practice.afternoon())

pub live day = @practice_day.value
pub live room = @day.room

// Carries out a command and says what came of it.
pub fn attempt(command: Command) fails Problem {
  news = @practice_day.change(it => it.apply(command))
  toasts.show(news)
}

// The same, for a button that has nowhere of its own to show a refusal.
pub fn run(command: Command) {
  attempt(command) catch problem { toasts.show(problem.message, kind: :error) }
}

pub fn skip_ahead(minutes: Size) {
  @practice_day.change(it => practice.play(edit it, min(it.room.now + minutes, minutes_in_day)))
}

pub fn restart_practice() { @practice_day.set(practice.afternoon()) }
