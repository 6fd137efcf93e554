// What the timeline shows: the stretch of the day that it covers, and a block for each booking and
// each turn.
import ./delays { Delay }
import ./extension { Extension, last_booking }
import ./offers { Offer }
import ./room { Room }
import ./schedule { Booking, Visitor }
import ./trial { Trial }

const minutes_of_past = 10
const least_minutes = 100
const minutes_between_ticks = 15

pub data Axis { from: Int, to: Int }

// The axis goes a little past closing, so that closing can be seen.
pub fn axis(room: Room) -> Axis {
  from = max(0, room.now - minutes_of_past)
  Axis { from, to: max(room.schedule.closing + 20, from + least_minutes) }
}

pub fn Axis.minutes(self) -> Int { @to - @from }

// How far along a time is. One that's before the axis begins is at its edge.
pub fn Axis.percent(self, minute: Int) -> F64 {
  100.0 * F64(max(minute - @from, 0)) / F64(@minutes())
}

pub fn Axis.ticks(self) -> List<Int> {
  margin = 3  // A label any nearer to an edge would be cut off.
  var ticks = List<Int>()
  for minute in @from + margin..@to - margin {
    if minute % minutes_between_ticks == 0 { ticks.push(minute) }
  }

  ticks
}

// An `extra` is time that's only being previewed.
pub type Role = session | reservation | continuation | turn | extra

// A block keeps its `id` as it's moved or seated, so that it can slide from place to place. It
// `carries_on` if its person will already be at that computer.
pub data Block {
  key id: Text,
  role: Role,
  visitor: Visitor,
  computer: Int,
  start: Int,
  end: Int,
  delay: Delay? = none,
  carries_on: Bool = false,
}

pub fn blocks(room: Room) -> List<Block> {
  in_order(booked_blocks(room.schedule.bookings, room.now) + turn_blocks(room.turns(), []))
}

// The room as it would be after an extension, whose extra time is a block of its own.
pub fn previewed_blocks(room: Room, extension: Extension, trial: Trial) -> List<Block> {
  var booked = booked_blocks(trial.schedule.bookings, room.now)
  own = last_booking(trial.schedule.bookings, extension.visitor) else panic("it was just extended")
  start = booked[own].end - extension.minutes
  extra = Block { ..booked[own], id: "extra", role: :extra, start }
  if booked[own].start == start { _ = booked.remove(own) } else { booked[own].end = start }
  in_order(booked + [extra] + turn_blocks(trial.turns, trial.delays))
}

pub fn moved_blocks(room: Room, offer: Offer) -> List<Block> {
  in_order(
    booked_blocks(offer.schedule.bookings, room.now) + turn_blocks(offer.turns, offer.delays)
  )
}

fn booked_blocks(bookings: [Booking], now: Int) -> List<Block> {
  bookings.map(booking => Block {
    ..block(booking, role_of(booking, now)),
    carries_on: bookings.any(it => booking.carries_on_from(it)),
  })
}

fn turn_blocks(turns: [Booking?], delays: [Delay]) -> List<Block> {
  turns.filter_map(turn => turn).map(turn => Block {
    ..block(turn, :turn),
    delay: delays.first_where(delay => delay.waiter.visitor == turn.visitor),
  })
}

// Blocks stay in one order in the page, since a browser won't slide an element that it's reordered.
fn in_order(blocks: [Block]) -> List<Block> { blocks.sorted_by(it => (it.visitor.id, it.start)) }

fn role_of(booking: Booking, now: Int) -> Role {
  if booking.start <= now { return :session }
  if booking.kind == :continuation { :continuation } else { :reservation }
}

fn block(booking: Booking, role: Role) -> Block {
  visitor = booking.visitor
  id = if booking.kind == :continuation {
    "{visitor.id} at {booking.start}"
  } else {
    "{visitor.id}"
  }

  Block { id, role, visitor, computer: booking.computer, start: booking.start, end: booking.end }
}
