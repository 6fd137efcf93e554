// The page's state: the day that's on the desk, which is saved in the browser.
import storage
import ./practice
import ./schedule { minutes_in_day }

live practice_day = storage.slot("practice", practice.afternoon())

pub live day = @practice_day.value
pub live room = @day.room

pub fn skip_ahead(minutes: Size) {
  @practice_day.change(it => practice.play(edit it, min(it.room.now + minutes, minutes_in_day)))
}

pub fn restart_practice() { @practice_day.set(practice.afternoon()) }
