// What a form says will happen before it's sent: what the room can offer someone who has just come
// to the desk, and whom a change would put off.
import ./delays { Delay, delays_between, names_the_delayed }
import ./forecast { SessionMinutes, extras, forecast }
import ./room { Room }
import ./schedule { Booking, Computer, Equipment, Minute, Schedule }

// The turn that they'd get by joining the back of the line.
pub fn turn_on_joining(room: Room, needs: Equipment, minutes: SessionMinutes) -> Booking? {
  var joined = copy room
  joined.join_line("", needs, minutes) catch _ { return none }
  try joined.turns().last()
}

// A computer that can be booked, and the waiters whom that would put off.
pub data Opening { computer: Size, delays: List<Delay> }

// The best comes first. That's the one that puts the line off least, and then the plainest.
pub fn openings(room: Room, needs: Equipment, start: Minute, end: Minute) -> List<Opening> {
  require start < end

  var found = List<Opening>()
  for computer in 0..room.schedule.computers.size {
    after = booked(room, "", needs, computer, start, end) catch _ { continue }
    found.push(Opening { computer, delays: delays_between(room.line, room.turns(), after.turns()) })
  }

  found.sorted_by(
    opening => (
      opening.delays.sum(delay => delay.minutes(room.schedule.closing)),
      extras(room.schedule.computers[opening.computer]),
    )
  )
}

pub fn booked(
  room: Room,
  name: Str,
  needs: Equipment,
  computer: Size,
  start: Minute,
  end: Minute,
) -> Room {
  require start < end

  var after = copy room
  after.book(name, needs, computer, start, end)
  after
}

// The waiters whom these settings would put off. Settings that would be refused put off nobody.
pub fn delays_from_settings(room: Room, computers: [Computer], closing: Minute) -> List<Delay> {
  claim if Schedule(computers, closing, room.schedule.bookings) returns rearranged {
    names_the_delayed(result, room.line, room.turns(), forecast(rearranged, room.line, room.now))
  } else {
    result.is_empty()
  }

  schedule = Schedule(computers, closing, room.schedule.bookings) catch _ { return [] }
  delays_between(room.line, room.turns(), forecast(schedule, room.line, room.now))
}
