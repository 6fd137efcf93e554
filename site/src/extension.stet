// Giving someone more time, with or without a change of seats. This code only proposes new
// bookings. The schedule decides whether they can stand.
import ./schedule { Booking, Conflict, Minute, Schedule }

// The most that can be asked for, or granted, at one time.
pub const longest_extension = 60

pub type ExtraMinutes = Int where 1 <= it <= longest_extension, "Ask for 1 to 60 minutes."

// Where the extra time is spent, and who moves to make room for it.
pub type Seating =
  | stay
  | move_reservation(visitor: Int, computer: Size)
  | continue_on(computer: Size)
  | swap_with(visitor: Int)

pub data Extension { visitor: Int, minutes: ExtraMinutes, seating: Seating = :stay }

// Why an extension can't be given. It's `outdated` if someone it names has left or moved since.
pub type Obstacle = closing | booked(Booking) | unsuited | outdated

// The position of the booking that a visitor will leave from, which is the one that's extended.
pub fn last_booking(bookings: [Booking], visitor: Int) -> Size? {
  claim if result is some(index) {
    index < bookings.size and bookings[index].visitor.id == visitor
  }

  claim every later in (result else -1) + 1..bookings.size { bookings[later].visitor.id != visitor }

  bookings.find_last_where(booking => booking.visitor.id == visitor)
}

pub fn extend(schedule: Schedule, extension: Extension, now: Minute) -> Schedule fails Obstacle {
  claim succeeds == can_be_given(schedule, extension, now)
  claim if succeeds { keeps_everyones_time(schedule, result) }
  claim if succeeds { changes_just_what_it_says(schedule, extension, result) }

  // The visitor leaves later by exactly the minutes that were granted.
  claim if succeeds {
    last_booking(schedule.bookings, extension.visitor) is some(before)
      and last_booking(result.bookings, extension.visitor) is some(after)
      and result.bookings[after].end == schedule.bookings[before].end + extension.minutes
  }

  // Closing is given as the reason just when the extra time would pass it.
  claim if last_booking(schedule.bookings, extension.visitor) is some(index) {
    (fails :closing) == (schedule.bookings[index].end + extension.minutes > schedule.closing)
  }

  own = last_booking(schedule.bookings, extension.visitor) else fail Obstacle.outdated
  booking = schedule.bookings[own]
  end = booking.end + extension.minutes
  if end > schedule.closing { fail Obstacle.closing }

  var bookings = copy schedule.bookings
  match extension.seating {
    :stay => bookings[own].end = end
    :continue_on(computer) => {
      bookings.push(Booking { ..booking, kind: :continuation, computer, start: booking.end, end })
    }
    :move_reservation(visitor, computer) => {
      other = last_booking(bookings, visitor) else fail Obstacle.outdated
      if other == own or bookings[other].kind != :reservation or bookings[other].start <= now {
        fail Obstacle.outdated
      }

      bookings[other].computer = computer
      bookings[own].end = end
    }
    :swap_with(visitor) => {
      other = last_booking(bookings, visitor) else fail Obstacle.outdated
      if other == own or not booking.is_running(now) or not bookings[other].is_running(now) {
        fail Obstacle.outdated
      }

      bookings[own].computer = bookings[other].computer
      bookings[other].computer = booking.computer
      bookings[own].end = end
    }
  }

  Schedule(schedule.computers, schedule.closing, bookings) catch conflict {
    fail obstacle_for(extension.visitor, conflict)
  }
}

// The extra time ends by closing, and everyone who stays or moves has a computer that suits them
// and is free for as long as they need it.
pub spec fn can_be_given(schedule: Schedule, extension: Extension, now: Minute) -> Bool {
  own = last_booking(schedule.bookings, extension.visitor) else return false
  mine = schedule.bookings[own]
  end = mine.end + extension.minutes
  if end > schedule.closing { return false }

  match extension.seating {
    :stay => is_free(schedule, mine.computer, mine.end, end, own, own)
    :continue_on(computer) =>
      suits(schedule, computer, mine) and is_free(schedule, computer, mine.end, end, own, own)
    :move_reservation(visitor, computer) => {
      other = last_booking(schedule.bookings, visitor) else return false
      theirs = schedule.bookings[other]
      other != own
        and theirs.kind == :reservation
        and now < theirs.start
        and suits(schedule, computer, theirs)
        and is_free(schedule, computer, theirs.start, theirs.end, own, other)
        and is_free(schedule, mine.computer, mine.end, end, own, other)
        and (computer != mine.computer or end <= theirs.start or theirs.end <= mine.start)
    }
    :swap_with(visitor) => {
      other = last_booking(schedule.bookings, visitor) else return false
      theirs = schedule.bookings[other]
      other != own
        and mine.start <= now < mine.end
        and theirs.start <= now < theirs.end
        and suits(schedule, theirs.computer, mine)
        and suits(schedule, mine.computer, theirs)
        and is_free(schedule, theirs.computer, mine.start, end, own, other)
        and is_free(schedule, mine.computer, theirs.start, theirs.end, own, other)
    }
  }
}

spec fn suits(schedule: Schedule, computer: Size, booking: Booking) -> Bool {
  computer < schedule.computers.size and schedule.computers[computer].suits(booking.visitor.needs)
}

// No booking has the computer between these times, apart from the two that are being changed.
spec fn is_free(
  schedule: Schedule,
  computer: Int,
  from: Int,
  to: Int,
  own: Int,
  other: Int,
) -> Bool {
  every index, booking in schedule.bookings {
    index == own
      or index == other
      or booking.computer != computer
      or booking.end <= from
      or to <= booking.start
  }
}

// Only the visitor's own booking is lengthened, and only those whom the seating names are moved.
pub spec fn changes_just_what_it_says(
  before: Schedule,
  extension: Extension,
  after: Schedule,
) -> Bool {
  own = last_booking(before.bookings, extension.visitor) else return false
  mine = before.bookings[own]
  end = Minute.of(mine.end + extension.minutes) else return false

  match extension.seating {
    :stay => is_same_but(before, after, own, own) and after.bookings[own] == Booking { ..mine, end }
    :continue_on(computer) => after.bookings
      == before.bookings
        + [Booking { visitor: mine.visitor, kind: :continuation, computer, start: mine.end, end }]
    :move_reservation(visitor, computer) => {
      other = last_booking(before.bookings, visitor) else return false
      is_same_but(before, after, own, other)
        and after.bookings[own] == Booking { ..mine, end }
        and after.bookings[other] == Booking { ..before.bookings[other], computer }
    }
    :swap_with(visitor) => {
      other = last_booking(before.bookings, visitor) else return false
      theirs = before.bookings[other]
      is_same_but(before, after, own, other)
        and after.bookings[own] == Booking { ..mine, computer: theirs.computer, end }
        and after.bookings[other] == Booking { ..theirs, computer: mine.computer }
    }
  }
}

spec fn is_same_but(before: Schedule, after: Schedule, own: Int, other: Int) -> Bool {
  after.bookings.size == before.bookings.size and every index, booking in before.bookings {
    index == own or index == other or after.bookings[index] == booking
  }
}

// Room is never made by dropping a booking, by putting it off or by cutting it short, and neither
// the computers nor the closing time are changed.
pub spec fn keeps_everyones_time(before: Schedule, after: Schedule) -> Bool {
  after.computers == before.computers
    and after.closing == before.closing
    and after.bookings.size >= before.bookings.size
    and every index in 0..before.bookings.size {
      after.bookings[index].visitor == before.bookings[index].visitor
        and after.bookings[index].start == before.bookings[index].start
        and after.bookings[index].end >= before.bookings[index].end
    }
}

fn obstacle_for(visitor: Int, conflict: Conflict) -> Obstacle {
  match conflict {
    :past_closing(_) => :closing
    :unsuited(_) => :unsuited
    :clash(first, second) => :booked(if first.visitor.id == visitor { second } else { first })
  }
}

pub fn extend_all(schedule: Schedule, extensions: [Extension], now: Minute) -> Schedule
    fails Obstacle {
  claim if succeeds { keeps_everyones_time(schedule, result) }
  claim if extensions.is_empty() { succeeds and identical(result, schedule) }
  claim if extensions is [only] {
    succeeds == can_be_given(schedule, only, now)
      and if succeeds { changes_just_what_it_says(schedule, only, result) }
  }

  // Nobody who isn't given time gets any, and nobody who isn't named is moved.
  claim if succeeds {
    every index, booking in schedule.bookings {
      if every it in extensions { it.visitor != booking.visitor.id } {
        result.bookings[index].end == booking.end
      }
    }
  }

  claim if succeeds {
    every index, booking in schedule.bookings {
      if every it in extensions { not it.moves(booking.visitor.id) } {
        result.bookings[index].computer == booking.computer
      }
    }
  }

  var extended = copy schedule
  for extension in extensions { extended = extend(extended, extension, now) }
  extended
}

spec fn Extension.moves(self, visitor: Int) -> Bool {
  match @seating {
    :stay | :continue_on(_) => false
    :move_reservation(other, _) => visitor == other
    :swap_with(other) => visitor == other or visitor == @visitor
  }
}

// The seat changes that are worth trying for a visitor, with those that disturb people least first.
pub fn seat_changes(schedule: Schedule, visitor: Int, now: Minute) -> List<Seating> {
  // Every other computer is tried for the extra time, and a swap with everyone else who's seated.
  // So is every other computer for the next booking at theirs, if that's a reservation.
  claim if last_booking(schedule.bookings, visitor) is some(index) {
    mine = schedule.bookings[index]
    every computer in 0..schedule.computers.size {
      if computer != mine.computer {
        result.has(:continue_on(computer)) and every other in schedule.bookings {
          if other.kind == :reservation and is_next(schedule, mine, other) {
            result.has(:move_reservation(other.visitor.id, computer))
          }
        }
      }
    }
  }

  claim if last_booking(schedule.bookings, visitor) is not none {
    every other in schedule.bookings {
      if other.visitor.id != visitor and other.start <= now < other.end {
        result.has(:swap_with(other.visitor.id))
      }
    }
  }

  own = schedule.bookings[last_booking(schedule.bookings, visitor) else return []]
  elsewhere = List.filled_by(schedule.computers.size, it => it).filter(it => it != own.computer)
  prove every computer in 0..schedule.computers.size {
    computer == own.computer or elsewhere.has(computer)
  }

  others = schedule.bookings.filter(booking => booking.visitor.id != visitor)

  // Two bookings at one computer can't start together, so only one is next.
  prove every other in schedule.bookings {
    if is_next(schedule, own, other) { next_at(others, own) == other }
  }

  var changes = List<Seating>()
  if next_at(others, own) is some(next) and next.kind == :reservation {
    for computer in elsewhere { changes.push(:move_reservation(next.visitor.id, computer)) }
  }

  continuations = elsewhere.map(computer => Seating.continue_on(computer))
  changes + continuations + swaps(others, now)
}

// The first of the others to have this booking's computer after it.
fn next_at(others: [Booking], own: Booking) -> Booking? {
  claim if result is some(next) {
    others.has(next) and next.computer == own.computer and next.start >= own.end
  }

  claim every other in others {
    if other.computer == own.computer and other.start >= own.end {
      result is some(next) and next.start <= other.start
    }
  }

  others.filter(it => it.computer == own.computer and it.start >= own.end).min_by(it => it.start)
}

fn swaps(others: [Booking], now: Minute) -> List<Seating> {
  claim every other in others {
    if other.start <= now < other.end { result.has(:swap_with(other.visitor.id)) }
  }

  seated = others.filter(it => it.is_running(now)).sorted_by(it => it.computer)
  seated.map(it => Seating.swap_with(it.visitor.id))
}

spec fn is_next(schedule: Schedule, mine: Booking, other: Booking) -> Bool {
  other.visitor.id != mine.visitor.id
    and other.computer == mine.computer
    and other.start >= mine.end
    and every between in schedule.bookings {
      between.computer != mine.computer or not (mine.end <= between.start < other.start)
    }
}
