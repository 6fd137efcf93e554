// Where a booking goes when its computer breaks.
import ./forecast { SessionMinutes, extras, is_as_plain, longest_session, shortest_session }
import ./schedule { Booking, Minute, Schedule, are_apart, is_equipped }

// Extra time is `folded_in` to the minutes that its person is `queued` for.
pub type Fate =
  | rehoused(Booking)
  | queued(minutes: SessionMinutes, had_request: Bool)
  | folded_in
  | canceled

pub data Outcome { booking: Booking, fate: Fate }

// It keeps its times if it can. Only a reservation may begin later, and then as soon as it can.
pub fn new_place(schedule: Schedule, booking: Booking, now: Minute) -> Booking? {
  proved require schedule.bookings.has(booking)
  claim if result is some(place) {
    is_in_place_of(place, booking, now)
      and (place.start == booking.start or may_be_postponed(schedule, booking, now))
      and place.computer != booking.computer
      and schedule.allows(place)
  }

  // No other place that it could have had is sooner, or as soon and plainer, or has a lower number.
  claim every other: Booking {
    if is_in_place_of(other, booking, now)
        and (other.start == booking.start or may_be_postponed(schedule, booking, now))
        and other.computer != booking.computer
        and schedule.allows(other) {
      result is some(place)
        and (place.start < other.start
          or (place.start == other.start and is_as_plain(schedule, place.computer, other.computer)))
    }
  }

  length = booking.end - booking.start
  latest = if may_be_postponed(schedule, booking, now) {
    schedule.closing - length
  } else {
    booking.start
  }

  for start in booking.start..=latest {
    invariant every other: Booking {
      if is_in_place_of(other, booking, now) and other.start < start {
        other.computer == booking.computer or not schedule.allows(other)
      }
    }

    if elsewhere(schedule, Booking { ..booking, start, end: start + length }) is some(found) {
      return found
    }
  }

  none
}

// It's for the same person and as long. It's at the same times too, unless it's a reservation
// that's yet to begin.
pub spec fn is_in_place_of(place: Booking, booking: Booking, now: Minute) -> Bool {
  place.visitor == booking.visitor
    and place.kind == booking.kind
    and place.end - place.start == booking.end - booking.start
    and (place.start == booking.start
      or (booking.kind == :reservation and now < booking.start < place.start))
}

// A reservation that's yet to begin is its person's only booking, so it can't pass another of
// theirs.
fn may_be_postponed(schedule: Schedule, booking: Booking, now: Minute) -> Bool {
  booking.kind == :reservation
    and now < booking.start
    and schedule.bookings.all(it => it == booking or it.visitor.id != booking.visitor.id)
}

// The booking at the plainest other computer that suits it and is free, lowest number first.
fn elsewhere(schedule: Schedule, booking: Booking) -> Booking? {
  proved require booking.end <= schedule.closing
  claim if result is some(place) {
    place == Booking { ..booking, computer: place.computer }
      and place.computer != booking.computer
      and schedule.allows(place)
  }

  claim every computer in 0..schedule.computers.size {
    if computer != booking.computer and schedule.allows(Booking { ..booking, computer }) {
      result is some(place) and is_as_plain(schedule, place.computer, computer)
    }
  }

  var best: Booking? = none
  for index, computer in schedule.computers {
    there = Booking { ..booking, computer: index }
    if index == booking.computer or not is_equipped(schedule.computers, there) { continue }
    if best is some(rival) and extras(schedule.computers[rival.computer]) <= extras(computer) {
      continue
    }

    if schedule.bookings.all(other => are_apart(other, there)) { best = there }
  }

  best
}

// How long someone waits in the line for, in place of these bookings.
pub fn minutes_owed(bookings: [Booking], now: Minute) -> SessionMinutes {
  bookings.sum(it => Int(it.end) - max(it.start, now)).clamp(shortest_session, longest_session)
}
