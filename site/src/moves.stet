// Moving a booking to another computer, at the same times. This code only proposes new bookings.
// The schedule decides whether they can stand.
import ./extension { Obstacle }
import ./schedule { Booking, Conflict, Minute, Schedule }

// A move names its bookings as they were shown, so an old one can't move someone from elsewhere, or
// out of a seat that they've taken since. A `pending` booking is one that's yet to begin.
pub type Move =
  | session(Booking, to: Size)
  | pending(Booking, to: Size)
  | swap(Booking, partner: Booking)

pub fn Move.booking(self) -> Booking {
  match self {
    :session(booking, _) | :pending(booking, _) | :swap(booking, _) => booking
  }
}

pub fn Move.destination(self) -> Size {
  match self {
    :session(_, to) | :pending(_, to) => to
    :swap(_, partner) => partner.computer
  }
}

// It's still that booking, at that computer, though it may have been extended or corrected.
pub fn is_as_shown(booking: Booking, shown: Booking) -> Bool {
  booking.visitor.id == shown.visitor.id
    and booking.start == shown.start
    and booking.computer == shown.computer
}

pub fn moved(schedule: Schedule, move: Move, now: Minute) -> Schedule fails Obstacle {
  claim succeeds == can_be_made(schedule, move, now)
  claim if succeeds { changes_just_its_computers(schedule, move, result) }

  own = position(schedule.bookings, move.booking(), not (move is :pending(_, _)), now)
  if move.destination() == move.booking().computer { fail Obstacle.outdated }

  var bookings = copy schedule.bookings
  bookings[own].computer = move.destination()
  if move is :swap(booking, partner) {
    bookings[position(schedule.bookings, partner, true, now)].computer = booking.computer
  }

  Schedule(schedule.computers, schedule.closing, bookings) catch conflict {
    fail obstacle_in(schedule, conflict)
  }
}

fn position(bookings: [Booking], shown: Booking, has_begun: Bool, now: Minute) -> Size {
  if has_begun != (shown.start <= now) { fail Obstacle.outdated }
  bookings.find_where(it => is_as_shown(it, shown)) else fail Obstacle.outdated
}

// Of two bookings that clash, the one in the way is the one that wasn't moved.
fn obstacle_in(schedule: Schedule, conflict: Conflict) -> Obstacle {
  (:clash(first, second)) = conflict else return :unsuited
  :booked(if schedule.bookings.has(first) { first } else { second })
}

// Each booking is where it was shown, and goes to another computer that suits its person and is
// free.
pub spec fn can_be_made(schedule: Schedule, move: Move, now: Minute) -> Bool {
  move.destination() != move.booking().computer and match move {
    :session(booking, to) => booking.start <= now and can_go(schedule, booking, to, none)
    :pending(booking, to) => now < booking.start and can_go(schedule, booking, to, none)
    :swap(booking, partner) => booking.start <= now
      and partner.start <= now
      and can_go(schedule, booking, partner.computer, partner)
      and can_go(schedule, partner, booking.computer, booking)
  }
}

spec fn can_go(schedule: Schedule, shown: Booking, to: Size, leaving: Booking?) -> Bool {
  to < schedule.computers.size and any mine in schedule.bookings {
    is_as_shown(mine, shown)
      and schedule.computers[to].suits(mine.visitor.needs)
      and every other in schedule.bookings {
        other.computer != to
          or other.end <= mine.start
          or mine.end <= other.start
          or (leaving is some(partner) and is_as_shown(other, partner))
      }
  }
}

// Every booking keeps its person and its times, and only those that the move names change computer.
pub spec fn changes_just_its_computers(before: Schedule, move: Move, after: Schedule) -> Bool {
  after.computers == before.computers
    and after.closing == before.closing
    and after.bookings.size == before.bookings.size
    and every index, booking in before.bookings {
      after.bookings[index] == Booking { ..booking, computer: computer_after(move, booking) }
    }
}

spec fn computer_after(move: Move, booking: Booking) -> Size {
  if is_as_shown(booking, move.booking()) { return move.destination() }
  if move is :swap(first, partner) and is_as_shown(booking, partner) { return first.computer }
  booking.computer
}

// The moves to try for a booking: to each computer, and then a swap with each person who's seated.
pub fn moves_of(schedule: Schedule, booking: Booking, now: Minute) -> List<Move> {
  claim every move: Move { result.has(move) == is_tried(schedule, booking, now, move) }

  count = schedule.computers.size
  if now < booking.start {
    return List.filled_by(count, to => Move.pending(booking, to))
  }

  seated = schedule.bookings.filter(it => it.start <= now).sorted_by(it => it.computer)
  (alone, swaps) = (
    List.filled_by(count, to => Move.session(booking, to)),
    seated.map(it => Move.swap(booking, it)),
  )
  prove every to in 0..count { alone.has(:session(booking, to)) }
  prove every partner in seated { swaps.has(:swap(booking, partner)) }
  alone + swaps
}

pub spec fn is_tried(schedule: Schedule, booking: Booking, now: Minute, move: Move) -> Bool {
  move.booking() == booking and match move {
    :pending(_, to) => now < booking.start and to < schedule.computers.size
    :session(_, to) => booking.start <= now and to < schedule.computers.size
    :swap(_, partner) =>
      booking.start <= now and partner.start <= now and schedule.bookings.has(partner)
  }
}
