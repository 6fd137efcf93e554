// What the room can offer someone who has just come to the desk.
import ./delays { Delay, delays_between }
import ./forecast { SessionMinutes, extras }
import ./room { Room }
import ./schedule { Booking, Equipment, Minute }

// The turn that they'd get by joining the back of the line.
pub fn turn_on_joining(room: Room, needs: Equipment, minutes: SessionMinutes) -> Booking? {
  var joined = copy room
  joined.join_line("", needs, minutes) catch _ { return none }
  try joined.turns().last()
}

// A computer that can be booked, and the waiters whom that would put off.
pub data Opening { computer: Size, delays: List<Delay> }

// The best comes first. That's the one that puts the line off least, and then the plainest.
pub fn openings(room: Room, needs: Equipment, start: Minute, end: Minute) -> List<Opening> {
  require start < end

  var found = List<Opening>()
  for computer in 0..room.schedule.computers.size {
    var booked = copy room
    booked.book("", needs, computer, start, end) catch _ { continue }
    found.push(Opening {
      computer,
      delays: delays_between(room.line, room.turns(), booked.turns()),
    })
  }

  found.sorted_by(
    opening => (
      opening.delays.sum(delay => delay.minutes(room.schedule.closing)),
      extras(room.schedule.computers[opening.computer]),
    )
  )
}
