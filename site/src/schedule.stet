// Who has which computer, and when. Sessions and reservations are both bookings, and every change
// to them goes through this file, so its claims hold whatever the rest of the page does.
import json { Json }

pub const minutes_in_day = 24 * 60

// A time of day, in minutes since midnight.
pub type Minute = Int where 0 <= it <= minutes_in_day

// What a computer has, or what a visitor needs.
pub data Equipment is Json { scanner: Bool = false, adjustable_desk: Bool = false }

pub data Computer is Json { equipment: Equipment = Equipment {}, is_in_service: Bool = true }

pub data Visitor is Json { id: Int, name: Text, needs: Equipment = Equipment {} }

// A continuation is extra time that was given at another computer. A move may since have brought
// the two together.
pub type Kind = walk_in | reservation | continuation
pub Kind is Json

// `computer` is a position in the schedule's list. The booking is over once it's `end`, so another
// may start at that minute.
pub data Booking is Json {
  visitor: Visitor,
  kind: Kind,
  computer: Size,
  start: Minute,
  end: Minute,
} where start < end

// Why a booking can't be in a schedule.
pub type Conflict = past_closing(Booking) | unsuited(Booking) | clash(Booking, Booking)

pub type Schedule {
  pub readonly computers: List<Computer>,
  pub readonly closing: Minute,
  pub readonly bookings: List<Booking>,
}
  // Nothing runs past closing.
  claim every booking in @bookings { booking.end <= @closing }
  // Everyone's computer works, and has what they need.
  claim every booking in @bookings { is_equipped(@computers, booking) }
  // No two people have the same computer at once, so no session runs into a reservation.
  // allow(slow-guard): A room has a few dozen bookings, and they come from this browser.
  claim every later in 0..@bookings.size {
    every earlier in 0..later { are_apart(@bookings[earlier], @bookings[later]) }
  }

pub Schedule is Json

pub fn is_equipped(computers: [Computer], booking: Booking) -> Bool {
  claim result
    == (booking.computer < computers.size
      and computers[booking.computer].suits(booking.visitor.needs))

  computer = computers.get(booking.computer) else return false
  computer.suits(booking.visitor.needs)
}

pub fn Computer.suits(self, needs: Equipment) -> Bool {
  spec lacks_scanner = needs.scanner and not @equipment.scanner
  spec lacks_desk = needs.adjustable_desk and not @equipment.adjustable_desk
  claim result != (lacks_scanner or lacks_desk or not @is_in_service)

  has_scanner = @equipment.scanner or not needs.scanner
  has_desk = @equipment.adjustable_desk or not needs.adjustable_desk
  @is_in_service and has_scanner and has_desk
}

pub fn are_apart(a: Booking, b: Booking) -> Bool {
  claim result == (a.computer != b.computer or max(a.start, b.start) >= min(a.end, b.end))

  a.computer != b.computer or a.end <= b.start or b.end <= a.start
}

pub fn Booking.is_running(self, now: Minute) -> Bool { @start <= now < @end }

// Its person goes straight on from the earlier one, without getting up.
pub fn Booking.carries_on_from(self, earlier: Booking) -> Bool {
  @visitor.id == earlier.visitor.id and @computer == earlier.computer and @start == earlier.end
}

// Fails with the first conflict among the bookings.
pub fn Schedule.new(computers: [Computer], closing: Minute, bookings: [Booking]) -> Schedule {
  claim succeeds == is_sound(computers, closing, bookings)
  claim if succeeds {
    result.computers == computers and result.closing == closing and result.bookings == bookings
  }

  var schedule = Schedule { computers, closing, bookings: [] }
  for booking in bookings { schedule.add(booking) }
  schedule
}

pub spec fn is_sound(computers: [Computer], closing: Minute, bookings: [Booking]) -> Bool {
  every later in 0..bookings.size {
    bookings[later].end <= closing
      and is_equipped(computers, bookings[later])
      and every earlier in 0..later { are_apart(bookings[earlier], bookings[later]) }
  }
}

pub spec fn Schedule.allows(self, booking: Booking) -> Bool {
  booking.end <= @closing
    and is_equipped(@computers, booking)
    and every other in @bookings { are_apart(other, booking) }
}

pub fn Schedule.add(edit self, booking: Booking) {
  claim succeeds == (old self).allows(booking)
  claim @computers == old @computers and @closing == old @closing
  claim @bookings == if fails { old @bookings } else { old @bookings + [booking] }

  if booking.end > @closing { fail Conflict.past_closing(booking) }
  if not is_equipped(@computers, booking) { fail Conflict.unsuited(booking) }
  if @bookings.first_where(other => not are_apart(other, booking)) is some(other) {
    fail Conflict.clash(other, booking)
  }

  @bookings.push(booking)
}

pub fn Schedule.remove_visitor(edit self, visitor: Int) {
  @bookings.retain(booking => booking.visitor.id != visitor)
}

pub fn Schedule.remove_from(edit self, visitor: Int, start: Minute) {
  @bookings.retain(booking => booking.visitor.id != visitor or booking.start < start)
}

pub fn Schedule.remove_ended(edit self, now: Minute) {
  @bookings.retain(booking => booking.end > now)
}
