// Giving someone more time, with or without a change of seats. This code only proposes new
// bookings. The schedule decides whether they can stand.
import ./schedule { Booking, Conflict, Minute, Schedule }

// The most that can be asked for, or granted, at one time.
pub const longest_extension = 60

pub type ExtraMinutes = Int where 1 <= it <= longest_extension, "Ask for 1 to 60 minutes."

// Where the extra time is spent, and who moves to make room for it.
pub type Seating =
  | stay
  | move_reservation(visitor: Int, computer: Size)
  | continue_on(computer: Size)
  | swap_with(visitor: Int)

pub data Extension { visitor: Int, minutes: ExtraMinutes, seating: Seating = :stay }

// Why an extension can't be given. It's `outdated` if someone it names has left or moved since.
pub type Obstacle = closing | booked(Booking) | unsuited | outdated

// The position of the booking that a visitor will leave from, which is the one that's extended.
pub fn last_booking(bookings: [Booking], visitor: Int) -> Size? {
  bookings.find_last_where(booking => booking.visitor.id == visitor)
}

pub fn extend(schedule: Schedule, extension: Extension, now: Minute) -> Schedule fails Obstacle {
  claim if succeeds { keeps_everyones_time(schedule, result) }

  // The visitor leaves later by exactly the minutes that were granted.
  claim if succeeds {
    last_booking(schedule.bookings, extension.visitor) is some(before)
      and last_booking(result.bookings, extension.visitor) is some(after)
      and result.bookings[after].end == schedule.bookings[before].end + extension.minutes
  }

  own = last_booking(schedule.bookings, extension.visitor) else fail Obstacle.outdated
  booking = schedule.bookings[own]
  end = booking.end + extension.minutes
  if end > schedule.closing { fail Obstacle.closing }

  var bookings = copy schedule.bookings
  match extension.seating {
    :stay => bookings[own].end = end
    :continue_on(computer) => {
      bookings.push(Booking { ..booking, kind: :continuation, computer, start: booking.end, end })
    }
    :move_reservation(visitor, computer) => {
      other = last_booking(bookings, visitor) else fail Obstacle.outdated
      if bookings[other].start <= now { fail Obstacle.outdated }
      bookings[other].computer = computer
      bookings[own].end = end
    }
    :swap_with(visitor) => {
      other = last_booking(bookings, visitor) else fail Obstacle.outdated
      if not booking.is_running(now) or not bookings[other].is_running(now) {
        fail Obstacle.outdated
      }

      bookings[own].computer = bookings[other].computer
      bookings[other].computer = booking.computer
      bookings[own].end = end
    }
  }

  Schedule(schedule.computers, schedule.closing, bookings) catch conflict {
    fail obstacle_for(extension.visitor, conflict)
  }
}

// Room is never made by dropping a booking, by putting it off or by cutting it short, and neither
// the computers nor the closing time are changed.
pub spec fn keeps_everyones_time(before: Schedule, after: Schedule) -> Bool {
  after.computers == before.computers
    and after.closing == before.closing
    and after.bookings.size >= before.bookings.size
    and every index in 0..before.bookings.size {
      after.bookings[index].visitor == before.bookings[index].visitor
        and after.bookings[index].start == before.bookings[index].start
        and after.bookings[index].end >= before.bookings[index].end
    }
}

fn obstacle_for(visitor: Int, conflict: Conflict) -> Obstacle {
  match conflict {
    :past_closing(_) => :closing
    :unsuited(_) => :unsuited
    :clash(first, second) => :booked(if first.visitor.id == visitor { second } else { first })
  }
}

pub fn extend_all(schedule: Schedule, extensions: [Extension], now: Minute) -> Schedule
    fails Obstacle {
  claim if succeeds { keeps_everyones_time(schedule, result) }
  claim if extensions.is_empty() { succeeds and identical(result, schedule) }

  var extended = copy schedule
  for extension in extensions { extended = extend(extended, extension, now) }
  extended
}

// The seat changes that are worth trying for a visitor, with those that disturb people least first.
pub fn seat_changes(schedule: Schedule, visitor: Int, now: Minute) -> List<Seating> {
  own = schedule.bookings[last_booking(schedule.bookings, visitor) else return []]
  elsewhere = List.filled_by(schedule.computers.size, it => it).filter(it => it != own.computer)
  others = schedule.bookings.filter(booking => booking.visitor.id != visitor)

  var changes = List<Seating>()
  following = others.filter(it => it.computer == own.computer and it.start >= own.end)
  if following.min_by(it => it.start) is some(next) and next.kind == :reservation {
    for computer in elsewhere { changes.push(:move_reservation(next.visitor.id, computer)) }
  }

  for computer in elsewhere { changes.push(:continue_on(computer)) }
  for other in others.sorted_by(it => it.computer) {
    if other.is_running(now) { changes.push(:swap_with(other.visitor.id)) }
  }

  changes
}
