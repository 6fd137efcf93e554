// What each length of extension would do for one request, and whether changing seats would help.
import ./delays { Delay }
import ./extension {
  Extension, ExtraMinutes, Obstacle, Seating, can_be_given, longest_extension, seat_changes,
}
import ./room { Request, Room }
import ./schedule { Visitor }
import ./trial { Verdict, delays_nobody, keeps_limit, try_out, verdict_on }

// Someone whom a longer extension would delay, and the shortest one that does.
pub data AtRisk { visitor: Visitor, minutes: ExtraMinutes }

pub data Outlook {
  // The verdict on each length from one minute up, or none where it can't be given.
  verdicts: List<Verdict?>,
  longest_harmless: Int,
  at_risk: List<AtRisk>,
  // What's in the way of the lengths that can't be given.
  obstacle: Obstacle?,
}

pub fn outlook(room: Room, visitor: Int, seating: Seating) -> Outlook {
  // The longest harmless extension delays nobody, and every longer one delays someone or can't be
  // given. It's zero if even a minute is too much.
  claim 0 <= result.longest_harmless <= longest_extension
  claim result.longest_harmless == 0
    or delays_nobody(room, [Extension { visitor, minutes: result.longest_harmless, seating }])
  claim every minutes in result.longest_harmless + 1..=longest_extension {
    not delays_nobody(room, [Extension { visitor, minutes, seating }])
  }

  // Everyone whom a longer one would delay is named.
  claim every minutes in result.longest_harmless + 1..=longest_extension {
    if try_out(room, [Extension { visitor, minutes, seating }]) returns trial {
      every delay in trial.delays { is_named(result.at_risk, delay.waiter.visitor.id) }
    }
  }

  // Nobody else is named, and each is named once, with the shortest of those that delays them.
  claim every it in result.at_risk {
    it.minutes > result.longest_harmless
      and try_out(room, [Extension { visitor, minutes: it.minutes, seating }]) returns first
      and lists(first.delays, it.visitor)
      and every shorter in result.longest_harmless + 1..it.minutes {
        if try_out(room, [Extension { visitor, minutes: shorter, seating }]) returns tried {
          not lists(tried.delays, it.visitor)
        }
      }
  }

  claim are_named_once(result.at_risk)

  // The ruler has the right verdict on every length.
  claim result.verdicts.size == longest_extension
  claim every minutes in 1..=longest_extension {
    is_verdict(result.verdicts[minutes - 1], room, Extension { visitor, minutes, seating })
  }

  claim every minutes in 1..=longest_extension {
    (result.verdicts[minutes - 1] is none)
      != can_be_given(room.schedule, Extension { visitor, minutes, seating }, room.now)
  }

  // Something is said to be in the way just if some length can't be given.
  claim (result.obstacle is none) == every verdict in result.verdicts { verdict is not none }

  var found = Outlook { verdicts: [], longest_harmless: 0, at_risk: [], obstacle: none }
  for minutes in 1..=longest_extension {
    invariant found.verdicts.size == minutes - 1 and 0 <= found.longest_harmless < minutes
    invariant every shorter in 1..minutes {
      is_verdict(found.verdicts[shorter - 1], room, Extension {
        visitor,
        minutes: shorter,
        seating,
      })
    }

    invariant every shorter in found.longest_harmless + 1..minutes {
      if try_out(room, [Extension { visitor, minutes: shorter, seating }]) returns tried {
        every delay in tried.delays { is_named(found.at_risk, delay.waiter.visitor.id) }
      }
    }

    invariant every it in found.at_risk {
      it.minutes > found.longest_harmless
        and try_out(room, [Extension { visitor, minutes: it.minutes, seating }]) returns first
        and lists(first.delays, it.visitor)
        and every shorter in found.longest_harmless + 1..it.minutes {
          if try_out(room, [Extension { visitor, minutes: shorter, seating }]) returns tried {
            not lists(tried.delays, it.visitor)
          }
        }
    }

    trial = try_out(room, [Extension { visitor, minutes, seating }]) catch obstacle {
      found.verdicts.push(none)
      if found.obstacle is none { found.obstacle = obstacle }
      continue
    }

    found.verdicts.push(trial.verdict)
    if trial.verdict == :harmless {
      found.longest_harmless = minutes
      found.at_risk.clear()
    }

    found.at_risk = with_delayed(found.at_risk, trial.delays, minutes)
  }

  found
}

pub spec fn is_verdict(verdict: Verdict?, room: Room, extension: Extension) -> Bool {
  match verdict {
    none => not can_be_given(room.schedule, extension, room.now)
    some(:harmless) => delays_nobody(room, [extension])
    some(:within_limit) => keeps_limit(room, [extension]) and not delays_nobody(room, [extension])
    some(:over_limit) =>
      can_be_given(room.schedule, extension, room.now) and not keeps_limit(room, [extension])
  }
}

spec fn lists(delays: [Delay], visitor: Visitor) -> Bool {
  any delay in delays { delay.waiter.visitor == visitor }
}

spec fn are_named_once(at_risk: [AtRisk]) -> Bool {
  every later in 0..at_risk.size {
    every earlier in 0..later { at_risk[earlier].visitor.id != at_risk[later].visitor.id }
  }
}

fn with_delayed(known: [AtRisk], delays: [Delay], minutes: ExtraMinutes) -> List<AtRisk> {
  claim every id: Int {
    if is_named(known, id) { is_named(result, id) }
  }

  claim every delay in delays { is_named(result, delay.waiter.visitor.id) }

  claim every it in result {
    known.has(it)
      or (it.minutes == minutes
        and not is_named(known, it.visitor.id)
        and lists(delays, it.visitor))
  }

  claim if are_named_once(known) { are_named_once(result) }

  var at_risk: List<AtRisk> = known
  for delay in delays {
    visitor = delay.waiter.visitor
    if not is_named(at_risk, visitor.id) { at_risk.push(AtRisk { visitor, minutes }) }
  }

  at_risk
}

fn is_named(at_risk: [AtRisk], visitor: Int) -> Bool {
  claim result == any it in at_risk { it.visitor.id == visitor }

  at_risk.any(it => it.visitor.id == visitor)
}

// The longest extension that neither a booking nor closing is in the way of.
pub fn Outlook.longest_possible(self) -> Int {
  @verdicts.find_where(verdict => verdict is none) else @verdicts.size
}

// Every length up to the longest possible can be given, and no longer one.
pub proof fn longest_possible_is_exact(room: Room, extension: Extension) {
  claim can_be_given(room.schedule, extension, room.now)
    == (extension.minutes <= outlook(room, extension.visitor, extension.seating).longest_possible())

  // If a length can be given, so can every shorter one.
  prove every minutes in 1..extension.minutes {
    if can_be_given(room.schedule, extension, room.now) {
      can_be_given(room.schedule, Extension { ..extension, minutes }, room.now)
    }
  }
}

// The seat changes that give a request all of its time and delay nobody.
pub fn solutions(room: Room, request: Request) -> List<Seating> {
  claim every seating in result { delays_nobody(room, [request.in_full(seating)]) }
  claim every seating in seat_changes(room.schedule, request.visitor.id, room.now) {
    if delays_nobody(room, [request.in_full(seating)]) { result.has(seating) }
  }

  seat_changes(room.schedule, request.visitor.id, room.now)
    .filter(seating => verdict_on(room, [request.in_full(seating)]) == :harmless)
}
