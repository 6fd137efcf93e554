// What it would do to everyone if a computer were put out of order or back to work, or if someone
// were corrected.
import ./correction { Correction }
import ./delays {
  Delay, Gain, Unshown, check_shown, delays_between, gains_between, names_the_delayed,
  names_the_gainers,
}
import ./rehousing { Outcome }
import ./room { Refusal, Room }
import ./schedule { Booking, Conflict }

// `front_turn` is the turn of someone who's sent to the front of the line.
pub data Impact {
  outcomes: List<Outcome> = [],
  front_turn: Booking? = none,
  gains: List<Gain> = [],
  delays: List<Delay> = [],
}

pub fn of_breakdown(room: Room, computer: Size) -> Impact fails Refusal {
  (after, outcomes) = broken_down(room, computer)
  between(room, after, outcomes)
}

pub fn of_repair(room: Room, computer: Size) -> Impact fails Refusal {
  between(room, repaired(room, computer), [])
}

// This names people as they'd be afterward.
pub fn of_correction(room: Room, correction: Correction) -> Impact fails Conflict {
  claim succeeds == room.stays_equipped(correction)
  claim if succeeds {
    corrected(room, correction) returns after
      and names_the_gainers(result.gains, after.line, room.turns(), after.turns())
      and names_the_delayed(result.delays, after.line, room.turns(), after.turns())
  }

  after = corrected(room, correction)
  (told, retold) = (room.turns(), after.turns())
  Impact {
    gains: gains_between(after.line, told, retold),
    delays: delays_between(after.line, told, retold),
  }
}

pub fn broken_down(room: Room, computer: Size) -> (Room, List<Outcome>) fails Refusal {
  var after = copy room
  outcomes = after.break_down(computer)
  (after, outcomes)
}

pub fn repaired(room: Room, computer: Size) -> Room fails Refusal {
  var after = copy room
  after.repair(computer)
  after
}

pub fn corrected(room: Room, correction: Correction) -> Room fails Conflict {
  var after = copy room
  after.correct(correction)
  after
}

// Anyone who's new to the line is at its front.
pub fn between(before: Room, after: Room, outcomes: [Outcome]) -> Impact {
  proved require after.line.size >= before.line.size
  spec retold = after.turns()[after.line.size - before.line.size..]
  claim result.outcomes == outcomes
  claim names_the_gainers(result.gains, before.line, before.turns(), retold)
  claim names_the_delayed(result.delays, before.line, before.turns(), retold)

  (told, turns) = (before.turns(), after.turns())
  newcomers = turns.size - told.size
  Impact {
    outcomes,
    front_turn: if newcomers > 0 { turns[0] } else { none },
    gains: gains_between(before.line, told, turns[newcomers..]),
    delays: delays_between(before.line, told, turns[newcomers..]),
  }
}

// Fails if it would move, cancel or delay someone in a way that `shown` doesn't have. Its bookings
// are matched whole, names and all, and so its waiters are too.
pub fn Impact.check_against(self, shown: Impact) fails Unshown {
  claim if succeeds {
    (every outcome in @outcomes { shown.outcomes.has(outcome) })
      and every delay in @delays { shown.delays.has(delay) }
  }

  // A form that's up to date is never refused.
  claim if self == shown { succeeds }

  for outcome in @outcomes {
    has_other_turn = outcome.fate is :queued(_, _) and @front_turn != shown.front_turn
    if has_other_turn or not shown.outcomes.has(outcome) {
      fail Unshown { visitor: outcome.booking.visitor }
    }
  }

  check_shown(@delays, shown.delays, :whole_waiter)
}
