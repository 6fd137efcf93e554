// The real desk, which follows the wall clock. Only the librarian's commands are saved. What the
// clock has done since the last one is worked out again whenever it's needed.
import json { Json }
import time
import ./command_specs {
  is_answered, is_anyway, is_corrected, is_rehoused, keeps_counts, may_answer, may_correct,
  was_shown, with_any_correction,
}
import ./commands { Command, Problem }
import ./day { Day, reuses_no_id }
import ./promises { advanced, keeps_promises, puts_off_only }
import ./room { Room }
import ./schedule { Computer, Equipment, Minute }
import ./settings { changes_just_what_was_typed }
import ./steps { Step, TooLate, clock_does, ending_of, seating_of }

pub data WallTime { date: time.Date, minute: Minute }

// `date` is none until the desk is first used.
pub data SavedDay is Json { date: time.Date? = none, day: Day }

pub fn unused() -> SavedDay {
  equipped = [Equipment { scanner: true }, Equipment { adjustable_desk: true }]
  computers = equipped.map(it => Computer { equipment: it }) + List.filled(4, Computer {})
  SavedDay { day: Day { room: Room(computers, 20 * 60, 10, 0) } }
}

// Only a later date begins a new day, which keeps the room's settings, and nobody's name.
pub fn SavedDay.catch_up(edit self, now: WallTime) {
  spec before = old @day.room
  claim reuses_no_id(before, @day.room) and keeps_settings(before, @day.room)
  claim if old @date is some(date) and now.date <= date {
    @date == date
      and @day.room == advanced(before, if now.date == date { now.minute } else { before.now })
      and every index, entry in old @day.log { @day.log.get(index) == entry }
  } else {
    @date == now.date
      and @day.room.now == now.minute
      and @day.room.is_deserted()
      and @day.log.is_empty()
  }

  if @is_over_by(now.date) { @begin_day(now) }

  // An earlier minute leaves the room's clock where it is, and so does any minute of an earlier
  // date.
  @day.advance(if @date == now.date { now.minute } else { @day.room.now })
}

pub fn SavedDay.is_over_by(self, today: time.Date) -> Bool {
  date = @date else return true
  date < today
}

pub fn SavedDay.begin_day(edit self, now: WallTime) {
  spec before = old @day.room
  claim @date == now.date and @day.room.now == now.minute
  claim @day.room.is_deserted() and @day.log.is_empty()
  claim reuses_no_id(before, @day.room) and keeps_settings(before, @day.room)

  room = @day.room
  empty = Room(room.schedule.computers, room.schedule.closing, room.limit, now.minute)
  @day.replace_with(Day { room: empty })
  @date = now.date
}

spec fn keeps_settings(before: Room, after: Room) -> Bool {
  after.limit == before.limit
    and after.schedule.computers == before.schedule.computers
    and after.schedule.closing == before.schedule.closing
}

// When the desk was last saved, if the device's clock is behind that.
pub fn SavedDay.time_if_ahead_of(self, now: WallTime) -> WallTime? {
  saved = WallTime { date: try @date, minute: @day.room.now }
  if now.date < saved.date or (now.date == saved.date and now.minute < saved.minute) {
    saved
  } else {
    none
  }
}

pub fn SavedDay.as_of(self, now: WallTime) -> Day {
  var current = copy self
  current.catch_up(now)
  current.day
}

// A command is judged on the room as it is at `now`, and not as it was drawn or last saved. This
// returns that day, for Undo, and what the log says.
pub fn SavedDay.apply(edit self, now: WallTime, command: Command) -> (Day, Text) fails Problem {
  spec before = (old self).as_of(now).room
  claim if succeeds { result.0.room == before } else { @day.room == before }

  // These are claims of `Day.apply`, in the same order, for the room as it is at `now`.
  claim if succeeds { was_shown(before, command) }
  claim if succeeds {
    keeps_counts(with_any_correction(before, command), @day.room, is_anyway(command))
  }

  claim if succeeds and command is :book(_, _, _, _, _, shown) | :rearrange(_, shown) {
    if @day.room.turns() returns retold {
      puts_off_only(shown, before, before.turns(), @day.room, retold)
    }
  }

  claim if command is :answer(granted, declined, shown) {
    succeeds == may_answer(before, granted, declined, shown, [])
      and if succeeds { is_answered(before, granted, declined, @day.room) }
  }

  claim if succeeds and command is :answer(_, _, _) {
    if @day.room.turns() returns retold {
      keeps_promises(before, before.turns(), @day.room, retold)
    }
  }

  claim if succeeds and command is :break_down(_, shown) { is_rehoused(before, @day.room, shown) }
  claim if command is :correct(correction, shown) {
    succeeds == may_correct(before, correction, shown)
      and if succeeds { is_corrected(before, correction, @day.room) }
  }

  claim if succeeds and command is :rearrange(revision, _) {
    changes_just_what_was_typed(settings.of(before), revision, settings.of(@day.room))
  }

  @catch_up(now)
  (copy @day, @day.apply(command))
}

// Takes a step again for Redo, or a reversed one for Undo. Only the clock has changed the day since
// it was `step.from`.
pub fn SavedDay.retrace(edit self, now: WallTime, step: Step) fails TooLate {
  spec minute = (old self).as_of(now).room.now
  claim succeeds == step.is_in_time(minute)
  claim if fails { identical(self, old self) }
  claim @date == old @date and reuses_no_id(old @day.room, @day.room)

  // Nobody turns out to have sat down without being called, or to have had their time end unseen.
  claim if succeeds {
    every booking in @day.room.schedule.bookings {
      if step.to.room.now < booking.start <= minute {
        clock_does(step.from.room, minute, seating_of(booking))
      }
    }
  }

  claim if succeeds {
    every booking in step.to.room.schedule.bookings {
      @day.room.schedule.bookings.has(booking)
        or clock_does(step.from.room, minute, ending_of(booking))
    }
  }

  // Once the minute of its Undo has passed, Redo takes no minute of waiting out of a session.
  // Whoever is then at a computer sat down at that very time without it.
  claim if succeeds and step.undone_at is some(undone) and undone != minute {
    every booking in @day.room.schedule.bookings {
      minute < booking.start
        or clock_does(step.from.room, minute, seating_of(booking))
        or any it in step.from.room.schedule.bookings {
          it.visitor.id == booking.visitor.id and it.start == booking.start
        }
    }
  }

  // The room's clock isn't turned back.
  claim if succeeds { @day.room.now == max(minute, step.to.room.now) }

  until = @as_of(now).room.now
  step.check_in_time(until)
  @day.replace_with(step.to)
  @day.advance(until)
}
