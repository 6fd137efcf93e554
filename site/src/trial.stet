// Tries extensions on a copy of the room, to see what they'd do to the people who are waiting.
import ./delays { Delay, delays_between, is_no_later, shows_each_delay }
import ./extension { Extension, Obstacle, can_be_given, extend_all }
import ./forecast { forecast }
import ./room { Room }
import ./schedule { Booking, Schedule }

pub type Verdict = harmless | within_limit | over_limit

// The room as it would be after some extensions.
pub data Trial { schedule: Schedule, turns: List<Booking?>, delays: List<Delay>, verdict: Verdict }

pub fn try_out(room: Room, extensions: [Extension]) -> Trial fails Obstacle {
  claim if extensions is [only] { succeeds == can_be_given(room.schedule, only, room.now) }
  claim (succeeds and result.verdict == :harmless) == delays_nobody(room, extensions)
  claim (succeeds and result.verdict != :over_limit) == keeps_limit(room, extensions)

  // Everyone who would sit down later is among the trial's delays.
  claim if succeeds {
    result.turns == forecast(result.schedule, room.line, room.now)
      and extend_all(room.schedule, extensions, room.now) == result.schedule
      and every place in 0..room.line.size {
        is_no_later(room.turns()[place], result.turns[place])
          or any delay in result.delays { delay.waiter == room.line[place] }
      }
  }

  // Nobody else is, and each delay has the times of that person's turn before and after.
  claim if succeeds {
    every delay in result.delays {
      any place in 0..room.line.size {
        delay.waiter == room.line[place]
          and not is_no_later(room.turns()[place], result.turns[place])
          and delay.from == room.turns()[place]?.start
          and delay.to == result.turns[place]?.start
      }
    }
  }

  schedule = extend_all(room.schedule, extensions, room.now)
  turns = forecast(schedule, room.line, room.now)
  delays = delays_between(room.line, room.turns(), turns)
  Trial { schedule, turns, delays, verdict: judge(delays, room.limit) }
}

// There are none if the extensions can't be given.
pub fn delays_from(room: Room, extensions: [Extension]) -> List<Delay> {
  claim if extend_all(room.schedule, extensions, room.now) returns _ {
    grants_as_shown(room, extensions, result)
  }

  trial = try_out(room, extensions) catch _ { return [] }
  trial.delays
}

fn judge(delays: [Delay], limit: Int) -> Verdict {
  if delays.is_empty() { return :harmless }
  if delays.all(delay => delay.is_within(limit)) { :within_limit } else { :over_limit }
}

// This is none if the extensions can't be given at all.
pub fn verdict_on(room: Room, extensions: [Extension]) -> Verdict? {
  claim if extensions is [only] {
    (result is none) != can_be_given(room.schedule, only, room.now)
  }

  claim (result == :harmless) == delays_nobody(room, extensions)
  claim (result is some(:harmless | :within_limit)) == keeps_limit(room, extensions)

  trial = try_out(room, extensions) catch _ { return none }
  trial.verdict
}

// The extensions can all be given, and then everyone sits down as soon as they would have.
pub spec fn delays_nobody(room: Room, extensions: [Extension]) -> Bool {
  if extend_all(room.schedule, extensions, room.now) returns extended {
    (before, after) = (room.turns(), forecast(extended, room.line, room.now))
    every place in 0..room.line.size { is_no_later(before[place], after[place]) }
  } else {
    false
  }
}

// The extensions can all be given, and then nobody has lost their turn. Anyone who waits longer
// is still within the library's limit, counting the delay that they'd already had.
pub spec fn keeps_limit(room: Room, extensions: [Extension]) -> Bool {
  if extend_all(room.schedule, extensions, room.now) returns extended {
    (before, after) = (room.turns(), forecast(extended, room.line, room.now))
    every place in 0..room.line.size {
      if before[place] is some(was) {
        after[place] is some(turn)
          and (turn.start <= was.start
            or room.line[place].delay + (turn.start - was.start) <= room.limit)
      }
    }
  } else {
    false
  }
}

// The extensions can all be given, and each delay that they cause is among `shown`.
pub spec fn grants_as_shown(room: Room, extensions: [Extension], shown: [Delay]) -> Bool {
  extend_all(room.schedule, extensions, room.now) returns extended
    and shows_each_delay(
      shown,
      :whole_waiter,
      room.line,
      room.turns(),
      forecast(extended, room.line, room.now),
    )
}
