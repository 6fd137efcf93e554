// When each command is allowed, and what it does, for the claims on `Day.apply`. The specs that
// span the commands come first, and the rest are in the order of `Command`.
import ./advice { recommend, to_decline }
import ./commands { Command }
import ./correction { Correction }
import ./delays { Delay, shows_each_delay }
import ./extension { Extension, extend_all }
import ./forecast { forecast }
import ./impact { Impact, broken_down, corrected, repaired }
import ./moves { Move, moved }
import ./promises { just_seats }
import ./quotes { booked }
import ./rehousing { is_in_place_of }
import ./room { Room, changes_just_its_person }
import ./schedule { Minute, Schedule, Visitor }
import ./settings { Revision }
import ./trial { delays_from, grants_as_shown }

// Each delay that the command causes is one that it says was shown.
pub spec fn was_shown(room: Room, command: Command) -> Bool {
  match command {
    :book(name, needs, computer, start, minutes, shown) => Minute.of(start + minutes) is some(end)
      and booked(room, name, needs, computer, start, end) returns after
      and shows_each_delay(shown, :by_id, room.line, room.turns(), after.turns())
    :answer(granted, _, shown) => grants_as_shown(room, granted, shown)
    :grant_anyway(extension, shown) => grants_as_shown(room, [extension], shown)
    :move(move, shown) | :move_anyway(move, shown) => moves_as_shown(room, move, shown)
    :break_down(computer, shown) =>
      broken_down(room, computer) returns (after, _) and impact_as_shown(room, after, shown)
    :repair(computer, shown) =>
      repaired(room, computer) returns after and impact_as_shown(room, after, shown)
    :correct(correction, shown) => may_correct(room, correction, shown)
    :rearrange(revision, shown) => may_rearrange(room, revision, shown)

    // These carry no `shown`. Someone's leaving can put another off all the same.
    :join(_, _, _) | :ask(_, _, _) | :remove(_) => true
  }
}

// The room with the new name and needs, if the command is a correction, and otherwise as it is.
pub spec fn with_any_correction(room: Room, command: Command) -> Room {
  if command is :correct(correction, _) and corrected(room, correction) returns after {
    after
  } else {
    room
  }
}

pub spec fn is_anyway(command: Command) -> Bool {
  command is :grant_anyway(_, _) | :move_anyway(_, _)
}

// Someone who's new to the line has a count of 0. Nobody else's goes down, or up past the limit.
pub spec fn keeps_counts(before: Room, after: Room, may_pass_limit: Bool) -> Bool {
  every waiter in after.line {
    is_new = waiter.visitor.id == before.next_id
      or any booking in before.schedule.bookings { booking.visitor == waiter.visitor }
    (is_new and waiter.delay == 0) or any was in before.line {
      was.visitor == waiter.visitor
        and was.delay <= waiter.delay
        and (may_pass_limit or waiter.delay <= max(before.limit, was.delay))
    }
  }
}

pub spec fn leaver(command: Command) -> Int? {
  if command is :remove(visitor) { visitor.id } else { none }
}

// Each booking has the same person and start, and ends no sooner.
pub spec fn keeps_bookings(before: Room, after: Room, leaver: Int?) -> Bool {
  every booking in before.schedule.bookings {
    booking.visitor.id == leaver or any kept in after.schedule.bookings {
      kept.visitor == booking.visitor and kept.start == booking.start and kept.end >= booking.end
    }
  }
}

// Each is still in the line, or has sat down.
pub spec fn keeps_waiters(before: Room, after: Room, leaver: Int?) -> Bool {
  every waiter in before.line {
    waiter.visitor.id == leaver
      or (any it in after.line { it.visitor == waiter.visitor })
      or any booking in after.schedule.bookings { booking.visitor == waiter.visitor }
  }
}

// The grants are allowed and do what was shown, and each person who's declined has a request that
// nothing else answers.
pub spec fn may_answer(
  room: Room,
  granted: [Extension],
  declined: [Visitor],
  shown: [Delay],
  accepted: [Delay],
) -> Bool {
  room.may_grant(granted, accepted)
    and grants_as_shown(room, granted, shown)
    and every index, visitor in declined {
      (any request in room.requests { request.visitor.id == visitor.id })
        and (every it in granted { it.visitor != visitor.id })
        and every earlier in 0..index { declined[earlier].id != visitor.id }
    }
}

// The extensions are in the schedule, and just the requests that were answered have left the queue.
pub spec fn is_answered(
  before: Room,
  granted: [Extension],
  declined: [Visitor],
  after: Room,
) -> Bool {
  extend_all(before.schedule, granted, before.now) returns extended
    and (every booking in extended.bookings { after.schedule.bookings.has(booking) })
    and (every request in after.requests { before.requests.has(request) })
    and every request in before.requests {
      after.requests.has(request)
        == ((every it in granted { it.visitor != request.visitor.id })
          and every it in declined { it.id != request.visitor.id })
    }
}

// While the room stays as it is, the advice is never refused, all at once or from any one card.
pub proof fn advice_is_accepted(room: Room, advice: [Extension]) {
  require advice == recommend(room)

  claim may_answer(room, advice, to_decline(room, advice), delays_from(room, advice), [])
  claim every extension in advice {
    may_answer(room, [extension], [], delays_from(room, [extension]), [])
  }
}

pub spec fn may_move(room: Room, move: Move, shown: [Delay], accepted: [Delay]) -> Bool {
  moves_as_shown(room, move, shown)
    and moved(room.schedule, move, room.now) returns rearranged
    and room.allows_delays(rearranged, accepted)
}

spec fn moves_as_shown(room: Room, move: Move, shown: [Delay]) -> Bool {
  moved(room.schedule, move, room.now) returns rearranged
    and shows_each_delay(
      shown,
      :whole_waiter,
      room.line,
      room.turns(),
      forecast(rearranged, room.line, room.now),
    )
}

pub spec fn is_moved(before: Room, move: Move, after: Room) -> Bool {
  moved(before.schedule, move, before.now) returns rearranged
    and (every booking in rearranged.bookings { after.schedule.bookings.has(booking) })
    and after.requests == before.requests
}

// Each booking is as it was, or its fate was shown. Its minutes are still booked, or its person
// went to the line, or it was shown as canceled.
pub spec fn is_rehoused(before: Room, after: Room, shown: Impact) -> Bool {
  every booking in before.schedule.bookings {
    (after.schedule.bookings.has(booking) or any it in shown.outcomes { it.booking == booking })
      and ((any kept in after.schedule.bookings { is_in_place_of(kept, booking, before.now) })
        or was_queued(booking.visitor, after, shown)
        or any it in shown.outcomes {
          it.fate == :canceled and is_in_place_of(it.booking, booking, before.now)
        })
  }
}

// They were shown as going to the line, and are in it, or have sat down from it at once.
spec fn was_queued(visitor: Visitor, after: Room, shown: Impact) -> Bool {
  (any it in shown.outcomes { it.booking.visitor == visitor and it.fate is :queued(_, _) })
    and ((any waiter in after.line { waiter.visitor == visitor })
      or any booking in after.schedule.bookings { booking.visitor == visitor })
}

// A breakdown may put newcomers at the front of the line. This is about those who were in it.
pub spec fn impact_as_shown(before: Room, after: Room, shown: Impact) -> Bool {
  newcomers = after.line.size - before.line.size
  newcomers >= 0
    and shows_each_delay(
      shown.delays,
      :whole_waiter,
      before.line,
      before.turns(),
      after.turns()[newcomers..],
    )
}

pub spec fn may_correct(room: Room, correction: Correction, shown: [Delay]) -> Bool {
  room.visitor(correction.was.id) is not none
    and corrected(room, correction) returns after
    and shows_each_delay(shown, :by_id, room.line, room.turns(), after.turns())
}

// Everyone keeps their bookings, their request, their place and their count, and only the name and
// needs of the one person change. Then those whose turn is now sit down.
pub spec fn is_corrected(before: Room, correction: Correction, after: Room) -> Bool {
  corrected(before, correction) returns changed
    and changes_just_its_person(before, correction, changed)
    and just_seats(changed, after)
}

pub spec fn may_rearrange(room: Room, revision: Revision, shown: [Delay]) -> Bool {
  revision.applied_to(settings.of(room)) is some(saved)
    and Schedule(saved.computers, saved.closing, room.schedule.bookings) returns rearranged
    and shows_each_delay(
      shown,
      :by_id,
      room.line,
      room.turns(),
      forecast(rearranged, room.line, room.now),
    )
}
