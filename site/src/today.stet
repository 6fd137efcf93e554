// The real desk, which follows the wall clock. Only the librarian's commands are saved. What the
// clock has done since the last one is worked out again whenever it's needed.
import json { Json }
import time
import ./day { Day }
import ./room { Room }
import ./schedule { Computer, Equipment, Minute }

pub data WallTime { date: time.Date, minute: Minute }

// `date` is none until the desk is first used.
pub data SavedDay is Json { date: time.Date? = none, day: Day }

pub fn unused() -> SavedDay {
  equipped = [Equipment { scanner: true }, Equipment { adjustable_desk: true }]
  computers = equipped.map(it => Computer { equipment: it }) + List.filled(4, Computer {})
  SavedDay { day: Day { room: Room(computers, 20 * 60, 10, 0) } }
}

// A new day keeps the room's settings, and nobody's name.
pub fn SavedDay.catch_up(edit self, now: WallTime) {
  if @date != now.date {
    room = @day.room
    @day = Day { room: Room(room.schedule.computers, room.schedule.closing, room.limit, 0) }
    @date = now.date
  }

  @day.advance(now.minute)
}

pub fn SavedDay.as_of(self, now: WallTime) -> Day {
  var current = copy self
  current.catch_up(now)
  current.day
}
