// When and where each person in the waiting line will sit down. People are placed in the order of
// the line, each in the first gap that holds their whole session. So someone can be seated ahead of
// their place, but only at a computer that nobody before them could have had sooner.
import json { Json }
import ./schedule { Booking, Computer, Minute, Schedule, Visitor, are_apart }

// Closing time may cut a session short, but nobody is seated for less than this.
pub const shortest_session = 10
pub const longest_session = 240

pub type SessionMinutes = Int
  where shortest_session <= it <= longest_session, "A session lasts from 10 to 240 minutes."

// `delay` is how many minutes extensions and moves have added to this person's wait so far.
pub data Waiter is Json {
  visitor: Visitor,
  minutes: SessionMinutes,
  joined: Minute,
  delay: Int = 0,
}

// Each waiter's turn, in the order of the line. It's none for someone who won't get one today.
pub fn forecast(schedule: Schedule, line: [Waiter], now: Minute) -> List<Booking?> {
  claim never panics
  claim terminates
  claim result.size == line.size

  // A turn is at a computer that has what its waiter needs, and is clear of every booking.
  claim every place in 0..line.size {
    if result[place] is some(turn) {
      turn.visitor == line[place].visitor and turn.start >= now and schedule.allows(turn)
    }
  }

  // No two waiters are promised the same computer at once.
  claim are_all_apart(result)

  // Each has the first turn that those ahead of them leave open.
  claim every place in 0..line.size { is_first_turn(schedule, line[place], now, result, place) }

  var planned = copy schedule
  var turns = List<Booking?>()
  for place, waiter in line {
    invariant turns.size == place
    invariant every booking in planned.bookings {
      schedule.bookings.has(booking) or turns.has(booking)
    }

    invariant every given in turns {
      if given is some(booking) { planned.bookings.has(booking) }
    }

    prove every computer in 0..schedule.computers.size {
      every start in now..schedule.closing {
        can_start(planned, waiter, computer, start)
          == is_open(schedule, waiter, turns, place, computer, start)
      }
    }

    turn = earliest_turn(planned, waiter, now)
    if turn is some(booking) {
      planned.add(booking) catch _ { panic("a turn is always free") }
    }

    turns.push(turn)
  }

  turns
}

// If several computers come free together, this picks the plainest, which keeps the scanner and the
// adjustable desk for those who need them.
fn earliest_turn(schedule: Schedule, waiter: Waiter, now: Minute) -> Booking? {
  claim if result is some(turn) {
    turn.visitor == waiter.visitor and turn.start >= now and schedule.allows(turn)
  }

  // No computer could have taken them sooner.
  claim every computer in 0..schedule.computers.size {
    every start in now..(result?.start else schedule.closing) {
      not can_start(schedule, waiter, computer, start)
    }
  }

  // It's for their whole session, or until closing, and no computer that's free as soon is plainer.
  claim if result is some(turn) {
    is_turn_for(turn, waiter, schedule.closing)
      and can_start(schedule, waiter, turn.computer, turn.start)
      and every computer in 0..schedule.computers.size {
        if can_start(schedule, waiter, computer, turn.start) {
          is_as_plain(schedule, turn.computer, computer)
        }
      }
  }

  var best: Booking? = none
  for index, computer in schedule.computers {
    if not computer.suits(waiter.visitor.needs) { continue }
    start = first_gap(schedule, index, waiter.minutes, now) else continue
    if best is some(rival) {
      rival_rank = (rival.start, extras(schedule.computers[rival.computer]))
      if rival_rank <= (start, extras(computer)) { continue }
    }

    end = min(start + waiter.minutes, schedule.closing)
    best = Booking { visitor: waiter.visitor, kind: :walk_in, computer: index, start, end }
  }

  best
}

pub fn extras(computer: Computer) -> Int {
  claim result
    == (if computer.equipment.scanner { 1 } else { 0 })
      + (if computer.equipment.adjustable_desk { 1 } else { 0 })

  [computer.equipment.scanner, computer.equipment.adjustable_desk].count(is_there => is_there)
}

// The first time from `now` at which a computer is free for `minutes`, or else until closing.
fn first_gap(schedule: Schedule, computer: Size, minutes: SessionMinutes, now: Minute) -> Minute? {
  claim if result is some(start) { start >= now and is_gap(schedule, computer, minutes, start) }
  claim every start in now..(result else schedule.closing) {
    not is_gap(schedule, computer, minutes, start)
  }

  var start = now
  while start + shortest_session <= schedule.closing {
    end = start + minutes
    in_the_way = schedule.bookings.first_where(booking => {
      booking.computer == computer and booking.start < end and start < booking.end
    })

    start = in_the_way?.end else return start
  }

  none
}

pub spec fn are_all_apart(turns: [Booking?]) -> Bool {
  every later in 0..turns.size {
    every earlier in 0..later {
      if turns[earlier] is some(a) and turns[later] is some(b) { are_apart(a, b) }
    }
  }
}

spec fn is_gap(schedule: Schedule, computer: Int, minutes: Int, start: Int) -> Bool {
  start + shortest_session <= schedule.closing and every booking in schedule.bookings {
    booking.computer != computer or booking.end <= start or start + minutes <= booking.start
  }
}

spec fn can_start(schedule: Schedule, waiter: Waiter, computer: Int, start: Int) -> Bool {
  require 0 <= computer < schedule.computers.size

  schedule.computers[computer].suits(waiter.visitor.needs)
    and is_gap(schedule, computer, waiter.minutes, start)
}

// The waiter can start there and then, given the bookings and the turns of those ahead of `place`.
pub spec fn is_open(
  schedule: Schedule,
  waiter: Waiter,
  turns: [Booking?],
  place: Int,
  computer: Int,
  start: Int,
) -> Bool {
  require 0 <= place <= turns.size

  0 <= computer < schedule.computers.size
    and can_start(schedule, waiter, computer, start)
    and every ahead in 0..place {
      if turns[ahead] is some(turn) {
        turn.computer != computer or turn.end <= start or start + waiter.minutes <= turn.start
      }
    }
}

// The turn at `place` is the soonest that's open, at the plainest computer. It's none only if
// nothing is open.
pub spec fn is_first_turn(
  schedule: Schedule,
  waiter: Waiter,
  now: Minute,
  turns: [Booking?],
  place: Int,
) -> Bool {
  require 0 <= place < turns.size

  (if turns[place] is some(turn) {
    is_turn_for(turn, waiter, schedule.closing)
      and turn.start >= now
      and is_open(schedule, waiter, turns, place, turn.computer, turn.start)
  } else {
    true
  })
    and every computer in 0..schedule.computers.size {
      every start in now..schedule.closing {
        if is_open(schedule, waiter, turns, place, computer, start) {
          turns[place] is some(first)
            and (first.start < start
              or (first.start == start and is_as_plain(schedule, first.computer, computer)))
        }
      }
    }
}

spec fn is_turn_for(turn: Booking, waiter: Waiter, closing: Int) -> Bool {
  turn.visitor == waiter.visitor
    and turn.kind == :walk_in
    and turn.end == min(turn.start + waiter.minutes, closing)
}

// Of two that are equally plain, the one with the lower number goes first.
pub spec fn is_as_plain(schedule: Schedule, chosen: Int, other: Int) -> Bool {
  require 0 <= chosen < schedule.computers.size and 0 <= other < schedule.computers.size

  (mine, theirs) = (extras(schedule.computers[chosen]), extras(schedule.computers[other]))
  mine < theirs or (mine == theirs and chosen <= other)
}
