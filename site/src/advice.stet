// What the page recommends. Requests are taken one at a time, and each gets as much as it can on
// top of what's recommended for those before it, whichever of those the librarian grants.
import ./extension { Extension, ExtraMinutes, Seating, seat_changes }
import ./room { Request, Room }
import ./schedule { Visitor }
import ./trial { keeps_limit, try_out, verdict_on }

// Moving someone is only worth it for all that was asked for, or for a multiple of this.
const worthwhile_minutes = 5

// Leaving one extension out can make the others worse, by sending a waiter to a computer that
// someone behind them needs. So every combination is tried, and each request doubles that work.
const most_advised = 8

// The requests that get advice. Any later ones get theirs as these are answered.
pub fn up_for_advice(room: Room) -> List<Request> {
  claim result == room.requests[..min(room.requests.size, 8)]

  room.requests[..min(room.requests.size, most_advised)]
}

// A request that's up for advice, and has no extension here, should be declined.
pub fn recommend(room: Room) -> List<Extension> {
  // Whichever of the recommendations are granted, together they delay nobody beyond the limit.
  claim is_safe_in_any_part(room, result)

  // In particular, they can be granted all together, and so can any one by itself.
  claim result.is_empty() or keeps_limit(room, result)
  claim every extension in result { keeps_limit(room, [extension]) }

  // Each answers a request, with no more than was asked for, and no request is answered twice.
  claim every extension in result {
    any request in room.requests { answers(extension, request) }
  }

  claim every later in 0..result.size {
    every earlier in 0..later { result[earlier].visitor != result[later].visitor }
  }

  // Each request gets at least as long as its own seat allows, on top of the advice ahead of it.
  claim every request in up_for_advice(room) {
    any ahead in 0..=result.size { is_served(room, result, ahead, request) }
  }

  var chosen = List<Extension>()
  requests = by_priority(room)
  spec var aheads: [Int] = []
  for done, request in requests {
    invariant every extension in chosen {
      any it in requests[..done] { answers(extension, it) }
    }

    invariant aheads.size == done
      and every index in 0..done { is_served(room, chosen, aheads[index], requests[index]) }

    invariant every some_of: List<Extension> {
      part = chosen.filter(it => some_of.has(it))
      part.is_empty() or is_allowed(room, part)
    }

    invariant chosen.is_empty() or verdict_on(room, chosen) is some(:harmless | :within_limit)
    invariant every extension in chosen {
      verdict_on(room, [extension]) is some(:harmless | :within_limit)
    }

    spec aheads += [chosen.size]
    if best_for(room, chosen, request) is some(extension) { chosen.push(extension) }
  }

  prove every request in up_for_advice(room) {
    requests.find(request) is some(index) and is_served(room, chosen, aheads[index], request)
  }

  chosen
}

spec fn is_safe_in_any_part(room: Room, advice: [Extension]) -> Bool {
  every chosen: List<Extension> {
    part = advice.filter(it => chosen.has(it))
    part.is_empty() or keeps_limit(room, part)
  }
}

// If some length can be added at the request's own seat to the first `ahead` pieces of advice, then
// the next piece gives it that much at least.
spec fn is_served(room: Room, advice: [Extension], ahead: Int, request: Request) -> Bool {
  0 <= ahead <= advice.size and every minutes in 1..=request.minutes {
    if can_add(room, advice[..ahead], Extension { visitor: request.visitor.id, minutes }) {
      ahead < advice.size and answers(advice[ahead], request) and advice[ahead].minutes >= minutes
    }
  }
}

spec fn answers(extension: Extension, request: Request) -> Bool {
  extension.visitor == request.visitor.id and extension.minutes <= request.minutes
}

// The people whose requests are up for advice, and get nothing from it.
pub fn to_decline(room: Room, advice: [Extension]) -> List<Visitor> {
  claim every request in room.requests {
    result.has(request.visitor)
      == (up_for_advice(room).has(request)
        and every it in advice { it.visitor != request.visitor.id })
  }

  up_for_advice(room)
    .map(it => it.visitor)
    .filter(visitor => advice.all(it => it.visitor != visitor.id))
}

// Whose advice, alone or with others', kept it from recommending these extensions.
pub fn in_the_way(room: Room, advice: [Extension], passed_over: [Extension]) -> List<Visitor> {
  causes = passed_over.flat_map(extension => advice_against(room, advice, extension))
  room.requests.map(it => it.visitor).filter(visitor => causes.any(it => it.visitor == visitor.id))
}

// The earlier advice that rules an extension out, or else on top of which it would add to the wait.
fn advice_against(room: Room, advice: [Extension], extension: Extension) -> List<Extension> {
  order = by_priority(room).map(request => request.visitor.id)
  ahead = order[..order.find(extension.visitor) else 0]
  earlier = advice.filter(it => ahead.has(it.visitor))
  ruling_out = needed_for(earlier, part => {
    moves_anyone_twice(part, extension) or not is_allowed(room, part + [extension])
  })

  if not ruling_out.is_empty() { return ruling_out }
  needed_for(earlier, part => not adds_no_delay(room, part, extension))
}

// The extensions in each part that has an effect, and has no smaller part that does.
fn needed_for(extensions: [Extension], has_effect: fn([Extension]) -> Bool) -> List<Extension> {
  var least = List<List<Extension>>()
  for part in parts_of(extensions) {
    if least.any(smaller => smaller.all(it => part.has(it))) { continue }
    if has_effect(part) { least.push(part) }
  }

  least.flat_map(part => part)
}

// Requests go in the order that they were made, except that the harmless ones go first. Otherwise
// someone could be put out of their own seat to make room for a request that's hard to fit.
fn by_priority(room: Room) -> List<Request> {
  claim is_permutation(result, up_for_advice(room))

  up_for_advice(room).sorted_by(request => verdict_on(room, [request.in_full(:stay)]) != :harmless)
}

// Any part of what's recommended can be granted, and takes nobody's count of delay past the limit.
pub proof fn following_advice_keeps_the_limit(
  room: Room,
  chosen: List<Extension>,
  granted: [Extension],
) {
  require granted == recommend(room).filter(it => chosen.has(it))

  claim room.may_grant(granted, []) and every place in 0..room.line.size {
    after_granting(room, granted).line[place].delay <= max(room.limit, room.line[place].delay)
  }
}

fn after_granting(room: Room, granted: [Extension]) -> Room {
  var after = copy room
  after.grant(granted)
  after
}

fn best_for(room: Room, earlier: [Extension], request: Request) -> Extension? {
  claim if result is some(extension) {
    extension.visitor == request.visitor.id
      and extension.minutes <= request.minutes
      and can_add(room, earlier, extension)
  }

  // A request is only shortened or declined if nothing longer can be given where the person sits.
  claim every minutes in (result?.minutes else 0) + 1..=request.minutes {
    not can_add(room, earlier, Extension { visitor: request.visitor.id, minutes })
  }

  changes = seat_changes(room.schedule, request.visitor.id, room.now)
    .filter(seating => not moves_anyone_twice(earlier, request.in_full(seating)))
  for minutes in reverse 1..=request.minutes {
    staying = Extension { visitor: request.visitor.id, minutes }
    var choices: List<Extension> = [staying]
    if minutes == request.minutes or minutes % worthwhile_minutes == 0 {
      choices += changes.map(seating => Extension { ..staying, seating })
    }

    if gentlest(room, earlier, choices) is some(extension) { return extension }
  }

  none
}

// The first choice that adds to nobody's wait, or else the first that stays within the limit.
fn gentlest(room: Room, earlier: [Extension], choices: [Extension]) -> Extension? {
  claim if result is some(chosen) { choices.has(chosen) and can_add(room, earlier, chosen) }
  claim if result is none {
    every choice in choices { not can_add(room, earlier, choice) }
  }

  var fallback: Extension? = none
  for choice in choices {
    // can_add is the costly test, so a choice that can't beat the fallback is spared it.
    if fallback is not none and not adds_no_delay(room, earlier, choice) { continue }
    if not can_add(room, earlier, choice) { continue }
    if adds_no_delay(room, earlier, choice) { return choice }
    fallback = choice
  }

  fallback
}

// The extension keeps the limit by itself, after all the earlier ones, and after any of them.
fn can_add(room: Room, earlier: [Extension], extension: Extension) -> Bool {
  claim result
    == (keeps_limit(room, [extension])
      and keeps_limit(room, earlier + [extension])
      and every part in parts_of(earlier) { keeps_limit(room, part + [extension]) })

  claim if result {
    every chosen: List<Extension> {
      is_allowed(room, earlier.filter(it => chosen.has(it)) + [extension])
    }
  }

  // Most choices fail one of the first two, which saves trying the rest.
  is_allowed(room, [extension])
    and is_allowed(room, earlier + [extension])
    and parts_of(earlier).all(part => is_allowed(room, part + [extension]))
}

fn is_allowed(room: Room, extensions: [Extension]) -> Bool {
  claim result == keeps_limit(room, extensions)

  verdict_on(room, extensions) is some(:harmless | :within_limit)
}

// Every way to choose some of the extensions, in their order. Each comes after its own parts.
fn parts_of(extensions: [Extension]) -> List<List<Extension>> {
  claim every chosen: List<Extension> { result.has(extensions.filter(it => chosen.has(it))) }
  claim every part in result {
    part.size <= extensions.size and every it in part { extensions.has(it) }
  }

  var parts: List<List<Extension>> = [[]]
  for extension in extensions { parts += parts.map(part => part + [extension]) }

  parts
}

fn adds_no_delay(room: Room, earlier: [Extension], extension: Extension) -> Bool {
  verdict_on(room, [extension]) == :harmless
    and is_allowed(room, earlier + [extension])
    and total_delay(room, earlier + [extension]) <= total_delay(room, earlier)
}

fn total_delay(room: Room, extensions: [Extension]) -> Int {
  trial = try_out(room, extensions) catch _ { panic("these have been tried already") }
  trial.delays.sum(delay => delay.minutes(room.schedule.closing))
}

// One person's seat is changed by one recommendation at most, or the second's words would be wrong
// as soon as the first was followed.
fn moves_anyone_twice(earlier: [Extension], extension: Extension) -> Bool {
  moved = earlier.flat_map(people_moved)
  people_moved(extension).any(visitor => moved.has(visitor))
}

fn people_moved(extension: Extension) -> List<Int> {
  match extension.seating {
    :stay => []
    :move_reservation(other, _) => [other]
    :continue_on(_) => [extension.visitor]
    :swap_with(other) => [extension.visitor, other]
  }
}
