// Proofs that a forecast comes true. Delays are measured by the forecast, so these are what make
// them minutes that someone really waits.
import ./delays { Delay }
import ./forecast { Waiter, are_all_apart, forecast, is_first_turn, is_open }
import ./room { Room }
import ./schedule { Booking, Minute, Schedule, Visitor }

// The visitor is at a computer by that time, or has a turn that begins by then.
spec fn is_seated_by(room: Room, turns: [Booking?], visitor: Visitor, time: Int) -> Bool {
  (any booking in room.schedule.bookings { booking.visitor == visitor and booking.start <= time })
    or any it in turns {
      it is some(turn) and turn.visitor == visitor and turn.start <= time
    }
}

// Rule 3, as someone in the line sees it. If they were `told` of a turn they still get one, and
// it's later by no more than what's left of the limit.
pub spec fn keeps_promises(
  before: Room,
  told: [Booking?],
  after: Room,
  retold: [Booking?],
) -> Bool {
  told.size == before.line.size and every place, waiter in before.line {
    if told[place] is some(turn) {
      is_seated_by(after, retold, waiter.visitor, turn.start + max(0, before.limit - waiter.delay))
    }
  }
}

// Seating those whose turn is now breaks no promise.
pub proof fn seating_keeps_promises(
  before: Room,
  told: [Booking?],
  after: Room,
  turns: [Booking?],
  seated: Room,
  retold: [Booking?],
) {
  require advanced(after, after.now) == seated
    and after.turns() == turns
    and seated.turns() == retold
  require keeps_promises(before, told, after, turns)

  claim keeps_promises(before, told, seated, retold)

  the_clock_keeps_every_turn(after, after.now, seated, turns, retold)
}

// Whoever was `told` of a turn sits down by then, unless they were shown as put off from it. Then
// they sit down by the time that was shown, if there was one.
pub spec fn puts_off_only(
  shown: [Delay],
  before: Room,
  told: [Booking?],
  after: Room,
  retold: [Booking?],
) -> Bool {
  told.size == before.line.size and every place, waiter in before.line {
    if told[place] is some(turn) {
      is_seated_by(after, retold, waiter.visitor, turn.start) or any it in shown {
        it.waiter.visitor.id == waiter.visitor.id
          and it.from == turn.start
          and if it.to is some(to) { is_seated_by(after, retold, waiter.visitor, to) }
      }
    }
  }
}

// The only new bookings are turns that begin now. Until closing, everyone else stays in the line,
// in order.
pub spec fn just_seats(room: Room, later: Room) -> Bool {
  booked = room.schedule.bookings.size
  if later.schedule.bookings.size < booked { return false }

  seated = later.schedule.bookings[booked..]
  later.schedule.bookings[..booked] == room.schedule.bookings
    and later.requests == room.requests
    and (every it in seated { it.start == room.now and room.turns().has(it) })
    and (room.now >= room.schedule.closing
      or later.line
        == room.line.filter(waiter => not seated.any(it => it.visitor == waiter.visitor)))
}

// Every command ends with this.
pub proof fn seating_takes_no_time(room: Room, later: Room) {
  require advanced(room, room.now) == later

  claim just_seats(room, later)
}

pub fn advanced(room: Room, time: Minute) -> Room {
  var later = copy room
  _ = later.advance(time)
  later
}

// However far the clock moves, whoever is still waiting has the turn that they had.
pub proof fn the_clock_keeps_every_turn(
  room: Room,
  time: Minute,
  later: Room,
  told: [Booking?],
  retold: [Booking?],
) {
  require advanced(room, time) == later and room.turns() == told and later.turns() == retold

  claim every place in 0..room.line.size {
    every new_place in 0..later.line.size {
      if later.line[new_place] == room.line[place] { retold[new_place] == told[place] }
    }
  }

  if not later.line.is_empty() {
    prove is_later(room, told, later)
    keeps_first_turns(room, told, later, retold, later.line.size)
  }
}

// Someone who has a turn stays in the line until it comes, and is then at that computer.
pub proof fn everyone_sits_down_as_told(room: Room, time: Minute, place: Int) {
  require 0 <= place < room.line.size

  claim if room.turns()[place] is some(turn) and advanced(room, time) returns later {
    if later.now < turn.start {
      later.line.has(room.line[place])
    } else {
      not later.line.has(room.line[place])
        and (turn.end <= later.now or later.schedule.bookings.has(turn))
    }
  }
}

// A turn doesn't depend on anyone's count of delay, so what a trial shows is what a grant leaves.
pub proof fn counts_change_no_turn(
  schedule: Schedule,
  line: [Waiter],
  recounted: [Waiter],
  now: Minute,
  told: [Booking?],
  retold: [Booking?],
) {
  require forecast(schedule, line, now) == told and forecast(schedule, recounted, now) == retold
  require recounted.size == line.size and every place in 0..line.size {
    recounted[place].visitor == line[place].visitor
      and recounted[place].minutes == line[place].minutes
  }

  claim retold == told

  has_one_forecast(schedule, line, now, told, retold, line.size)
}

proof fn has_one_forecast(
  schedule: Schedule,
  line: [Waiter],
  now: Minute,
  told: [Booking?],
  retold: [Booking?],
  end: Int,
) {
  require told.size == line.size and retold.size == line.size and 0 <= end <= line.size
  require every place in 0..line.size {
    is_first_turn(schedule, line[place], now, told, place)
      and is_first_turn(schedule, line[place], now, retold, place)
  }

  claim every place in 0..end { retold[place] == told[place] }

  if end > 0 {
    last = end - 1
    has_one_forecast(schedule, line, now, told, retold, last)
  }
}

proof fn keeps_first_turns(
  room: Room,
  told: [Booking?],
  later: Room,
  retold: [Booking?],
  end: Int,
) {
  require is_later(room, told, later) and retold.size == later.line.size and 0 <= end <= retold.size
  require every place in 0..told.size {
    is_first_turn(room.schedule, room.line[place], room.now, told, place)
  }

  require every place in 0..retold.size {
    is_first_turn(later.schedule, later.line[place], later.now, retold, place)
  }

  require are_all_apart(told)

  claim agree_up_to(room, told, later, retold, end)

  if end > 0 {
    keeps_first_turns(room, told, later, retold, end - 1)
    if room.line.find(later.line[end - 1]) is some(place) {
      keeps_next_turn(room, told, later, retold, place, end - 1)
    }
  }
}

// `later` is the room once the turns that begin by its time have been booked.
spec fn is_later(room: Room, told: [Booking?], later: Room) -> Bool {
  told.size == room.line.size
    and later.now >= room.now
    and later.schedule.computers == room.schedule.computers
    and later.schedule.closing == room.schedule.closing
    and (every booking in room.schedule.bookings {
      booking.end <= later.now or later.schedule.bookings.has(booking)
    })
    and (every booking in later.schedule.bookings {
      room.schedule.bookings.has(booking) or (told.has(booking) and booking.start <= later.now)
    })
    and (every waiter in later.line { room.line.has(waiter) })
    and (every place in 0..room.line.size {
      if told[place] is some(turn) and turn.start <= later.now {
        not later.line.has(room.line[place])
          and (turn.end <= later.now or later.schedule.bookings.has(turn))
      } else {
        later.line.has(room.line[place])
      }
    })
    and is_in_order(room.line, later.line)
}

spec fn is_in_order(line: [Waiter], later: [Waiter]) -> Bool {
  every new_second in 0..later.size {
    every new_first in 0..new_second {
      any second in 0..line.size {
        any first in 0..second {
          line[first] == later[new_first] and line[second] == later[new_second]
        }
      }
    }
  }
}

spec fn agree_up_to(
  room: Room,
  told: [Booking?],
  later: Room,
  retold: [Booking?],
  end: Int,
) -> Bool {
  require told.size == room.line.size and retold.size == later.line.size and end <= retold.size

  every new_place in 0..end {
    every place in 0..room.line.size {
      if later.line[new_place] == room.line[place] { retold[new_place] == told[place] }
    }
  }
}

// Nothing has opened up for this waiter, and their own turn is still open.
proof fn keeps_next_turn(
  room: Room,
  told: [Booking?],
  later: Room,
  retold: [Booking?],
  place: Int,
  new_place: Int,
) {
  require is_later(room, told, later) and retold.size == later.line.size
  require 0 <= place < told.size and 0 <= new_place < retold.size
  require later.line[new_place] == room.line[place]
  require agree_up_to(room, told, later, retold, new_place)
  require is_first_turn(room.schedule, room.line[place], room.now, told, place)
  require is_first_turn(later.schedule, room.line[place], later.now, retold, new_place)
  require are_all_apart(told)

  claim retold[new_place] == told[place]

  // Each turn that was ahead of theirs is over, is booked, or is still ahead.
  prove every ahead in 0..place {
    if told[ahead] is some(turn) {
      turn.end <= later.now
        or later.schedule.bookings.has(turn)
        or any new_ahead in 0..new_place { retold[new_ahead] == turn }
    }
  }

  waiter = room.line[place]
  if retold[new_place] is some(turn) {
    prove is_open(room.schedule, waiter, told, place, turn.computer, turn.start)
  }

  if told[place] is some(turn) {
    prove is_open(later.schedule, waiter, retold, new_place, turn.computer, turn.start)
  }
}
