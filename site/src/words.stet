// How the page puts things into words: times and computers, what a change would do, every sentence
// of the log, and why something was refused.
import time
import ./delays { Delay, Gain }
import ./extension { Extension, Obstacle, last_booking }
import ./impact { Impact }
import ./moves { Move }
import ./rehousing { Outcome }
import ./room { Happening, Refusal, Room }
import ./schedule { Booking, Conflict, Equipment, Schedule, Visitor }
import ./steps { TooLate }

pub fn clock(minute: Int) -> Text { "{(minute / 60 + 11) % 12 + 1}:{(minute % 60).zero_pad(2)}" }

pub fn full_clock(minute: Int) -> Text {
  "{clock(minute)} {if minute / 60 % 24 < 12 { "am" } else { "pm" }}"
}

pub fn full_date(date: time.Date) -> Text {
  "{time.month_names[date.month - 1]} {date.day}, {date.year}"
}

pub fn span(minutes: Int) -> Text {
  if minutes <= 60 { return "{minutes} min" }
  if minutes % 60 == 0 { "{minutes / 60} h" } else { "{minutes / 60} h {minutes % 60} min" }
}

pub fn pc(computer: Int) -> Text { "PC {computer + 1}" }

pub table equipment_name(scanner: Bool, adjustable_desk: Bool) -> Str {
  true  | true  => "the scanner and the adjustable desk"
  true  | false => "the scanner"
  false | true  => "the adjustable desk"
  false | false => "a computer"
}

pub fn needed(needs: Equipment) -> Str { equipment_name(needs.scanner, needs.adjustable_desk) }

// What someone has to do about an extension's seating, in the schedule as it is before it.
pub fn seating(schedule: Schedule, extension: Extension) -> Text {
  own = booking_of(schedule, extension.visitor) else return ""
  name = own.visitor.name
  match extension.seating {
    :continue_on(computer) if computer != own.computer =>
      "{name} moves to {pc(computer)} at {clock(own.end)}"
    :stay | :continue_on(_) => "{name} stays at {pc(own.computer)}"
    :move_reservation(visitor, computer) => {
      other = booking_of(schedule, visitor) else return ""
      "{other.visitor.name}’s reservation moves to {pc(computer)}"
    }
    :swap_with(visitor) => {
      other = booking_of(schedule, visitor) else return ""
      "{name} swaps seats with {other.visitor.name} at {pc(other.computer)}"
    }
  }
}

pub fn booking_of(schedule: Schedule, visitor: Int) -> Booking? {
  schedule.bookings[try last_booking(schedule.bookings, visitor)]
}

// Where someone is now, and each computer that they're still to move to.
pub fn whereabouts(schedule: Schedule, visitor: Int) -> Text {
  theirs = schedule.bookings.filter(it => it.visitor.id == visitor)
  var stays = List<Text>()
  for index, it in theirs {
    if theirs.get(index + 1)?.computer == it.computer { continue }
    stays.push("{pc(it.computer)} until {clock(it.end)}")
  }

  stays.join(", then ")
}

pub fn booking(what: Booking, now: Int) -> Text {
  (place, end) = (pc(what.computer), clock(what.end))
  if what.start <= now { return "{what.visitor.name} has {place} until {end}." }
  "{possessive(what)} is at {place}, from {clock(what.start)} to {end}."
}

pub fn gain(what: Gain) -> Text {
  name = what.waiter.visitor.name
  from = what.from else return "{name} has no turn today, and gets one at {clock(what.to)}."
  "{name} sits down {span(from - what.to)} sooner: {clock(from)} → {clock(what.to)}."
}

pub fn delay(what: Delay) -> Text {
  name = what.waiter.visitor.name
  to = what.to else return "{name} loses the turn at {clock(what.from)}, and gets none today."
  added = to - what.from
  in_all = if what.waiter.delay > 0 { " ({added + what.waiter.delay} in all)" } else { "" }
  "{name} waits {span(added)} longer{in_all}: {clock(what.from)} → {clock(to)}."
}

// This says nothing of anyone's count of delay, and nor does the log.
pub fn would_be_put_off(what: Delay) -> Text {
  (name, from) = (what.waiter.visitor.name, clock(what.from))
  to = what.to else return "{name} would lose the turn at {from}, and get none today."
  "{name}’s turn would be put off from {from} to {clock(to)}."
}

pub fn move(what: Move) -> Text {
  (booking, to) = (what.booking(), pc(what.destination()))
  match what {
    :session(_, _) => "{booking.visitor.name} moves to {to}"
    :pending(_, _) => "{possessive(booking)} at {clock(booking.start)} moves to {to}"
    :swap(_, partner) => "{booking.visitor.name} swaps seats with {partner.visitor.name} at {to}"
  }
}

// The log's sentences begin here, with what the clock does.
pub fn happening(what: Happening) -> Text {
  match what {
    :began(booking) =>
      "{booking.visitor.name} has {pc(booking.computer)} until {clock(booking.end)}."
    :ended(booking) => "{booking.visitor.name}’s time at {pc(booking.computer)} ended."
    :lapsed(request) => "{request.visitor.name}’s request lapsed without an answer."
    :turned_away(waiter) => "{waiter.visitor.name} was still waiting at closing."
  }
}

pub fn joined(name: Str, needs: Equipment) -> Text { "{name} joined the line for {needed(needs)}." }

pub fn booked(name: Str, computer: Int, start: Int, end: Int, now: Int) -> Text {
  verb = if start == now { "has" } else { "reserved" }
  "{name} {verb} {pc(computer)} from {clock(start)} to {clock(end)}."
}

pub fn asked(name: Str, minutes: Int) -> Text { "{name} asked for {span(minutes)} more." }

pub fn was_given(name: Str, extension: Extension, before: Schedule) -> List<Text> {
  given = "{name} was given {span(extension.minutes)} more."
  if extension.seating == :stay { [given] } else { [given, "{seating(before, extension)}."] }
}

pub fn was_declined(name: Str) -> Text { "{name}’s request was declined." }

// The room is as it was before they left.
pub fn departure(room: Room, visitor: Visitor) -> Text {
  is_waiting = room.line.any(waiter => waiter.visitor == visitor)
  if is_waiting or room.session_of(visitor.id) is not none { return "{visitor.name} left." }
  "{visitor.name}’s reservation was canceled."
}

pub fn out_of_order(computer: Int) -> Text { "{pc(computer)} is out of order." }

pub fn working_again(computer: Int) -> Text { "{pc(computer)} is working again." }

pub const settings_changed = "The room’s settings were changed."

pub fn was_put_off(what: Delay) -> Text {
  (name, from) = (what.waiter.visitor.name, clock(what.from))
  to = what.to else return "{name} lost the turn at {from}, and gets none today."
  "{name}’s turn was put off from {from} to {clock(to)}."
}

fn was_brought_forward(what: Gain) -> Text {
  (name, to) = (what.waiter.visitor.name, clock(what.to))
  from = what.from else return "{name} had no turn today, and now has one at {to}."
  "{name}’s turn was brought forward from {clock(from)} to {to}."
}

pub fn turns_that_changed(gains: [Gain], delays: [Delay]) -> List<Text> {
  gains.map(was_brought_forward) + delays.map(was_put_off)
}

// A move has its people as they were drawn, so their names are taken from the room.
pub fn was_moved(room: Room, move: Move) -> Text {
  booking = Booking { ..move.booking(), visitor: person_in(room, move.booking()) }
  (from, to) = (pc(booking.computer), pc(move.destination()))
  name = booking.visitor.name
  match move {
    :session(_, _) => "{name} moved from {from} to {to}."
    :pending(_, _) => "{possessive(booking)} at {clock(booking.start)} moved from {from} to {to}."
    :swap(_, partner) => {
      other = person_in(room, partner).name
      "{name} and {other} swapped seats, so {name} has {to} and {other} has {from}."
    }
  }
}

fn person_in(room: Room, booking: Booking) -> Visitor {
  room.visitor(booking.visitor.id) else panic("they have just been moved")
}

pub fn was_corrected(was: Visitor, now: Visitor) -> List<Text> {
  var sentences = List<Text>()
  if now.name != was.name {
    sentences.push("{was.name}’s name was changed to {now.name}.")
  }

  if now.needs != was.needs {
    (from, to) = (needs_or_nothing(was.needs), needs_or_nothing(now.needs))
    sentences.push("{now.name}’s needs were changed from {from} to {to}.")
  }

  sentences
}

fn needs_or_nothing(needs: Equipment) -> Str {
  if needs == Equipment {} { "nothing" } else { needed(needs) }
}

// A form says what would happen, and the log what did.
pub type Tense = would | did

fn Tense.verb(self, plain: Str, past: Str) -> Text {
  if self == :would { "would {plain}" } else { past }
}

pub fn outcomes(impact: Impact, tense: Tense) -> List<Text> {
  impact.outcomes.map(it => outcome(it, impact.front_turn, tense))
}

fn outcome(what: Outcome, front_turn: Booking?, tense: Tense) -> Text {
  (was, name) = (what.booking, what.booking.visitor.name)
  whole = "{possessive(was)} at {pc(was.computer)} {times(was)}"
  match what.fate {
    :rehoused(now) if now.start == was.start =>
      "{whole} {tense.verb("move", "moved")} to {pc(now.computer)}."
    :rehoused(now) => "{name} {tense.verb("get", "got")} {pc(now.computer)} {times(now)}, in place of the reservation at {clock(was.start)}."
    :queued(minutes, had_request) => {
      turn = front_turn.map(it => "a turn at {clock(it.start)} at {pc(it.computer)}")
        else "no turn today"
      lapse = if had_request { " {name}’s request {tense.verb("lapse", "lapsed")}." } else { "" }
      "{name} {tense.verb("go", "went")} to the front of the line for {span(minutes)}, with {turn}.{lapse}"
    }
    :folded_in => "That {tense.verb("take", "took")} the place of {whole}."
    :canceled => "{whole} {tense.verb("be", "was")} canceled."
  }
}

fn times(booking: Booking) -> Text { "from {clock(booking.start)} to {clock(booking.end)}" }

// This finishes a sentence such as "A longer one would…".
pub fn obstacle(what: Obstacle, closing: Int) -> Text {
  match what {
    :closing => "run past closing at {full_clock(closing)}"
    :booked(booking) => "run into {possessive(booking)} at {clock(booking.start)}"
    :unsuited => "leave someone without the equipment that they need"
    :outdated => "involve someone who has since moved or left"
  }
}

pub fn not_possible(what: Obstacle, closing: Int) -> Text {
  "That would {obstacle(what, closing)}."
}

pub const past_midnight = "That would run past midnight."

fn possessive(booking: Booking) -> Text {
  noun = match booking.kind {
    :walk_in => "session"
    :reservation => "reservation"
    :continuation => "extra time"
  }

  "{booking.visitor.name}’s {noun}"
}

pub fn conflict(what: Conflict) -> Text {
  match what {
    :past_closing(booking) =>
      "{possessive(booking)} runs until {full_clock(booking.end)}, which is past closing."
    :unsuited(booking) if booking.visitor.needs == Equipment {} =>
      "{booking.visitor.name} is booked at {pc(booking.computer)}, so it has to stay in use."
    :unsuited(booking) => "{booking.visitor.name} needs {needed(booking.visitor.needs)}, and {pc(booking.computer)} can’t offer that."
    :clash(first, _) => "{first.visitor.name} has {pc(first.computer)} from {full_clock(first.start)} to {full_clock(first.end)}."
  }
}

// Room settings move nobody, so this points to what does.
pub fn stranded(what: Booking) -> Text {
  "{conflict(:unsuited(what))} In the room, click {what.visitor.name} and choose “Move…”, or click {pc(what.computer)} and choose “Out of order…”."
}

pub const other_computers = "Another tab has added or removed a computer since this form was opened. Nothing was changed. To change the computers, cancel and open Room settings again."

// Nor does a correction move anyone. The booking has the needs that it would have afterward.
pub fn not_corrected(what: Conflict, schedule: Schedule) -> Text {
  (:unsuited(booking)) = what else panic("a correction changes no times")
  needs = booking.visitor.needs
  reason = "{possessive(booking)} is at {pc(booking.computer)}, which can’t offer {needed(needs)}."
  if not schedule.computers.any(it => it.suits(needs)) {
    return "{reason} Nor can any other working computer."
  }

  "{reason} Leave the new need off until you’ve used “Move…” on that booking."
}

pub fn gone(name: Str) -> Text { "{name} has already gone." }

// The page offers nothing that it expects to be refused, so what it showed was out of date.
fn overtaken(harm: Str) -> Text { "The room has just changed, and that would now {harm}." }

pub fn not_granted(harm: Str) -> Text { "{overtaken(harm)} Nothing was granted." }

pub fn not_moved(harm: Str) -> Text { "{overtaken(harm)} Nobody was moved." }

pub fn surprised(name: Str) -> Text {
  "{overtaken("affect {name} in a way that wasn’t shown")} Nothing was changed."
}

pub fn beyond_limit(what: Delay) -> Text { "delay {what.waiter.visitor.name} beyond the limit" }

pub fn unshown(name: Str) -> Text { "delay {name} in a way that wasn’t shown" }

pub fn too_late(verb: Str, why: TooLate) -> Text {
  (name, place, at) = (why.name, pc(why.deed.computer), clock(why.deed.at))
  reason = match (why.deed.act, why.is_done) {
    (_, true) if why.carries_on => "{name} carried on at {place} at {at}"
    (_, false) if why.carries_on => "{name} would have carried on at {place} at {at}"
    (:seating, true) => "{name} was seated at {place} at {at}"
    (:seating, false) => "{name} would have been seated at {place} at {at}"
    (:ending, true) => "{name}’s time at {place} ended at {at}"
    (:ending, false) => "{name}’s time at {place} would have ended at {at}"
  }

  "It’s too late to {verb} that, since {reason}. Nothing was changed."
}

pub table refusal(what: Refusal) -> Str {
  :in_the_past       => "That time has already passed."
  :not_at_a_computer => "That person isn’t at a computer now."
  :already_asked     => "That person already has a request in the queue."
  :not_asked         => "That request is no longer in the queue."
  :closed            => "The room has closed for today."
  :not_working       => "That computer is already out of order, or has been removed."
  :not_broken        => "That computer is already working, or has been removed."
}

expect [0, 5, 720, 785, 1440].map(full_clock)
  == ["12:00 am", "12:05 am", "12:00 pm", "1:05 pm", "12:00 am"]

expect [5, 60, 61, 120].map(span) == ["5 min", "60 min", "1 h 1 min", "2 h"]
