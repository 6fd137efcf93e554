// What the timeline shows: the stretch of the day that it covers, and a block for each booking and
// each turn.
import ./room { Room }
import ./schedule { Booking, Visitor }

const minutes_of_past = 10
const least_minutes = 100
const minutes_between_ticks = 15

pub data Axis { from: Int, to: Int }

// The axis goes a little past closing, so that closing can be seen.
pub fn axis(room: Room) -> Axis {
  from = max(0, room.now - minutes_of_past)
  Axis { from, to: max(room.schedule.closing + 20, from + least_minutes) }
}

pub fn Axis.minutes(self) -> Int { @to - @from }

// How far along a time is. One that's before the axis begins is at its edge.
pub fn Axis.percent(self, minute: Int) -> F64 {
  100.0 * F64(max(minute - @from, 0)) / F64(@minutes())
}

pub fn Axis.ticks(self) -> List<Int> {
  margin = 3  // A label any nearer to an edge would be cut off.
  var ticks = List<Int>()
  for minute in @from + margin..@to - margin {
    if minute % minutes_between_ticks == 0 { ticks.push(minute) }
  }

  ticks
}

pub type Role = session | reservation | continuation | turn

// A block keeps its `id` as it's moved or seated, so that it can slide from place to place.
pub data Block { key id: Text, role: Role, visitor: Visitor, computer: Int, start: Int, end: Int }

pub fn blocks(room: Room) -> List<Block> {
  booked = room.schedule.bookings.map(booking => block(booking, role_of(booking, room.now)))
  turns = room.turns().filter_map(turn => turn.map(booking => block(booking, :turn)))
  (booked + turns).sorted_by(it => (it.visitor.id, it.start))
}

fn role_of(booking: Booking, now: Int) -> Role {
  if booking.start <= now { return :session }
  if booking.kind == :continuation { :continuation } else { :reservation }
}

fn block(booking: Booking, role: Role) -> Block {
  visitor = booking.visitor
  id = if booking.kind == :continuation {
    "{visitor.id} at {booking.start}"
  } else {
    "{visitor.id}"
  }

  Block { id, role, visitor, computer: booking.computer, start: booking.start, end: booking.end }
}
