// What each length of extension would do for one request, and whether changing seats would help.
import ./delays { Delay }
import ./extension { Extension, ExtraMinutes, Obstacle, Seating, longest_extension, seat_changes }
import ./room { Request, Room }
import ./schedule { Visitor }
import ./trial { Verdict, delays_nobody, try_out, verdict_on }

// Someone whom a longer extension would delay, and the shortest one that does.
pub data AtRisk { visitor: Visitor, minutes: ExtraMinutes }

pub data Outlook {
  // The verdict on each length from one minute up, or none where it can't be given.
  verdicts: List<Verdict?>,
  longest_harmless: Int,
  at_risk: List<AtRisk>,
  // What's in the way of the lengths that can't be given.
  obstacle: Obstacle?,
}

pub fn outlook(room: Room, visitor: Int, seating: Seating) -> Outlook {
  // The longest harmless extension delays nobody, and every longer one delays someone or can't be
  // given. It's zero if even a minute is too much.
  claim 0 <= result.longest_harmless <= longest_extension
  claim result.longest_harmless == 0
    or delays_nobody(room, [Extension { visitor, minutes: result.longest_harmless, seating }])
  claim every minutes in result.longest_harmless + 1..=longest_extension {
    not delays_nobody(room, [Extension { visitor, minutes, seating }])
  }

  // Everyone whom a longer one would delay is named.
  claim every minutes in result.longest_harmless + 1..=longest_extension {
    if try_out(room, [Extension { visitor, minutes, seating }]) returns trial {
      every delay in trial.delays { is_named(result.at_risk, delay.waiter.visitor.id) }
    }
  }

  var found = Outlook { verdicts: [], longest_harmless: 0, at_risk: [], obstacle: none }
  for minutes in 1..=longest_extension {
    trial = try_out(room, [Extension { visitor, minutes, seating }]) catch obstacle {
      found.verdicts.push(none)
      if found.obstacle is none { found.obstacle = obstacle }
      continue
    }

    found.verdicts.push(trial.verdict)
    if trial.verdict == :harmless {
      found.longest_harmless = minutes
      found.at_risk.clear()
    }

    found.at_risk = with_delayed(found.at_risk, trial.delays, minutes)
  }

  found
}

fn with_delayed(known: [AtRisk], delays: [Delay], minutes: ExtraMinutes) -> List<AtRisk> {
  claim every id: Int {
    if is_named(known, id) { is_named(result, id) }
  }

  claim every delay in delays { is_named(result, delay.waiter.visitor.id) }

  var at_risk: List<AtRisk> = known
  for delay in delays {
    visitor = delay.waiter.visitor
    if not is_named(at_risk, visitor.id) { at_risk.push(AtRisk { visitor, minutes }) }
  }

  at_risk
}

fn is_named(at_risk: [AtRisk], visitor: Int) -> Bool { at_risk.any(it => it.visitor.id == visitor) }

// The longest extension that neither a booking nor closing is in the way of.
pub fn Outlook.longest_possible(self) -> Int { @verdicts.count(verdict => verdict is not none) }

// The seat changes that give a request all of its time and delay nobody.
pub fn solutions(room: Room, request: Request) -> List<Seating> {
  claim every seating in result { delays_nobody(room, [request.in_full(seating)]) }
  claim every seating in seat_changes(room.schedule, request.visitor.id, room.now) {
    if delays_nobody(room, [request.in_full(seating)]) { result.has(seating) }
  }

  seat_changes(room.schedule, request.visitor.id, room.now)
    .filter(seating => verdict_on(room, [request.in_full(seating)]) == :harmless)
}
