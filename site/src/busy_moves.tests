// Moves, breakdowns and corrections in crowded rooms that are built from a seed, against slow
// models of README.md's rules for them.
import json
import random
import ./busy_rooms { model_starts, some_equipment }
import ./chart
import ./correction { Correction }
import ./day { Day }
import ./delays { Delay, Gain }
import ./extension { Extension, Seating }
import ./forecast { Waiter }
import ./impact
import ./offers { offers_for }
import ./room { Room }
import ./schedule { Booking, Computer, Schedule, Visitor }
import ./steps { Step }
import ./suggestion { suggest }
import ./timeline { summary }
import ./trial { delays_from }
import ./words { clock, pc }

// Times are multiples of 5, so that there are ties. Some people have extra time to come at other
// computers, and some have counts of delay.
fn lived_in_room(seed: u32) -> Room {
  var rng = random.new(seed)
  var computers = List<Computer>()
  for _ in 0..2 + rng.below(4) {
    is_in_service = rng.below(10) > 0
    computers.push(Computer { equipment: some_equipment(edit rng, 3), is_in_service })
  }

  var room = Room(computers, 70 + 5 * rng.below(16), rng.below(20), 0)
  for index in 0..3 * computers.size {
    start = if index < computers.size { 0 } else { 5 * rng.below(20) }
    (needs, end) = (some_equipment(edit rng, 8), start + 10 + 5 * rng.below(8))
    room.book("Booked {index}", needs, index % computers.size, start, end) catch _ {}
  }

  for place in 0..rng.below(5) {
    room.join_line("Waiting {place}", some_equipment(edit rng, 4), 10 + 5 * rng.below(6))
  }

  for _ in 0..12 {
    visitor = 1 + rng.below(computers.size)
    room.ask(visitor, 10, "") catch _ {}
    seating = Seating.continue_on(rng.below(computers.size))
    granted = [Extension { visitor, minutes: 5 + 5 * rng.below(3), seating }]
    room.grant(granted, accepted: delays_from(room, granted)) catch _ {}
  }

  _ = room.advance(5 * rng.below(3))
  room
}

// Checks a minute at a time that it works, suits the person, and has nobody else from now on.
fn model_fits(room: Room, others: [Booking], booking: Booking) -> Bool {
  (computer, needs) = (room.schedule.computers[booking.computer], booking.visitor.needs)
  has = computer.equipment
  if needs.scanner > has.scanner or needs.adjustable_desk > has.adjustable_desk { return false }
  for minute in max(room.now, booking.start)..booking.end {
    if others.any(it => it.computer == booking.computer and it.start <= minute < it.end) {
      return false
    }
  }

  computer.is_in_service
}

fn model_extras(room: Room, computer: Size) -> Int {
  has = room.schedule.computers[computer].equipment
  [has.scanner, has.adjustable_desk].count(it => it)
}

data ModelMove { to: Size, unseated: Int, schedule: Schedule }

fn model_moves(room: Room, own: Size) -> List<ModelMove> {
  (bookings, mine) = (room.schedule.bookings, room.schedule.bookings[own])
  var moves = List<ModelMove>()
  for is_swap in [false, true] {
    for to in 0..room.schedule.computers.size {
      var after = copy bookings, changed: List<Size> = [own]
      after[own].computer = to
      if is_swap {
        other = bookings.find_where(it => it.computer == to and it.start <= room.now) else continue
        after[other].computer = mine.computer
        changed.push(other)
      }

      others = bookings.filter(it => changed.all(index => bookings[index] != it))
      if to == mine.computer or (is_swap and mine.start > room.now) { continue }
      if not changed.all(index => model_fits(room, others, after[index])) { continue }
      schedule = Schedule(room.schedule.computers, room.schedule.closing, after)
      unseated = changed.count(index => bookings[index].start <= room.now)
      moves.push(ModelMove { to, unseated, schedule })
    }
  }

  moves
}

// The name and both times of everyone whose turn differs.
fn model_changes(room: Room, was: [Int?], starts: [Int?]) -> List<(Text, Int?, Int?)> {
  List
    .filled_by(was.size, place => (room.line[place].visitor.name, was[place], starts[place]))
    .filter(((_, from, to)) => from != to)
}

fn named(gains: [Gain], put_off: [Delay]) -> List<(Text, Int?, Int?)> {
  var all = List<(Text, Int?, Int?)>()
  for it in gains {
    all.push((it.waiter.visitor.name, it.from.map(n => Int(n)), it.to))
  }

  for it in put_off {
    all.push((it.waiter.visitor.name, it.from, it.to.map(n => Int(n))))
  }

  all.sorted_by(it => it.0)
}

test "each booking is offered the model's moves, and each does what it says" (seed: u32) {
  room = lived_in_room(seed)
  was = model_starts(room, room.schedule)
  for own, booking in room.schedule.bookings {
    offers = offers_for(room, booking)
    expect offers.map(it => it.schedule) == model_moves(room, own).map(it => it.schedule)
    for offer in offers {
      starts = model_starts(room, offer.schedule)
      expect named(offer.gains, offer.delays) == model_changes(room, was, starts)

      var expected = copy room.line, is_over = false
      for place, start in starts {
        lost = (start else room.schedule.closing) - (was[place] else room.schedule.closing)
        expected[place].delay += max(0, lost)
        if lost > 0 and (start is none or expected[place].delay > room.limit) { is_over = true }
      }

      var day = Day { room }
      expect offer.needs_anyway(room.limit) == is_over
      if is_over {
        expect day.apply(:move(offer.move, offer.delays)) fails _
        _ = day.apply(:move_anyway(offer.move, offer.delays))
      } else {
        _ = day.apply(:move(offer.move, offer.delays))
      }

      still_waiting = expected.filter(it => day.room.session_of(it.visitor.id) is none)
      expect day.room.line == still_waiting and day.room.requests == room.requests
      expect day.room.schedule.bookings[..room.schedule.bookings.size] == offer.schedule.bookings
    }
  }
}

fn model_suggestion(room: Room) -> Schedule? {
  closing = Int(room.schedule.closing)
  was = model_starts(room, room.schedule).map(it => it else closing)
  var ranked = List<(List<Int>, Schedule)>()
  for own, booking in room.schedule.bookings {
    for move in model_moves(room, own) {
      starts = model_starts(room, move.schedule).map(it => it else closing)
      saved = List.filled_by(was.size, place => was[place] - starts[place])
      if saved.any(it => it < 0) or saved.sum() < 10 { continue }
      plainness = model_extras(room, move.to)
      rank: List<Int> = [
        -saved.sum(),
        move.unseated,
        plainness,
        move.to,
        booking.computer,
        booking.start,
      ]
      ranked.push((rank, move.schedule))
    }
  }

  ranked.min_by(it => it.0)?.1
}

// Most rooms have nothing to suggest, so each run tries several.
test "the suggestion is the model's" (seed: u32) {
  var rng = random.new(seed)
  for _ in 0..5 {
    room = lived_in_room(u32(rng.below(1 << 32)))
    expect suggest(room)?.schedule == model_suggestion(room)
  }
}

// The bookings that are left, and anyone who's sent to the line.
fn model_breakdown(room: Room, broken: Size) -> (List<Booking>, List<Waiter>) {
  var kept = room.schedule.bookings.filter(it => it.computer != broken)
  var homeless = room.schedule.bookings.filter(it => it.computer == broken)
  var sent = List<Waiter>()
  homeless.sort_by(it => it.start)
  while not homeless.is_empty() {
    next = homeless.remove(0)
    is_seated = next.start <= room.now
    slack = if next.kind == :reservation and not is_seated {
      room.schedule.closing - next.end
    } else {
      0
    }

    var places = List<Booking>()
    for later in 0..=slack {
      for computer in 0..room.schedule.computers.size {
        place = Booking { ..next, computer, start: next.start + later, end: next.end + later }
        if computer != broken and model_fits(room, kept, place) { places.push(place) }
      }
    }

    if places.min_by(it => (it.start, model_extras(room, it.computer), it.computer))
        is some(place) {
      kept.push(place)
      continue
    }

    theirs = (kept + homeless + [next]).filter(it => it.visitor == next.visitor)
    left = Int(theirs.map(it => it.end).max() else 0) - room.now
    if is_seated {
      sent.push(Waiter {
        visitor: next.visitor,
        minutes: min(max(left, 10), 240),
        joined: room.now,
      })
    }

    kept.retain(it => it.visitor != next.visitor or it.start < next.start)
    homeless.retain(it => it.visitor != next.visitor)
  }

  (kept, sent)
}

test "a breakdown does what the model does, and says all of it beforehand" (seed: u32) {
  room = lived_in_room(seed)
  for broken, computer in room.schedule.computers {
    if not computer.is_in_service { continue }
    shown = impact.of_breakdown(room, broken)
    (kept, sent) = model_breakdown(room, broken)
    var after = copy room
    _ = after.break_down(broken)
    expect after.schedule.bookings.sorted_by(it => (it.computer, it.start))
      == kept.sorted_by(it => (it.computer, it.start))
    expect after.line == sent + room.line
    expect after.requests
      == room.requests.filter(it => sent.all(gone => gone.visitor != it.visitor))

    for booking in room.schedule.bookings {
      expect shown.outcomes.count(it => it.booking == booking)
        == if kept.has(booking) { 0 } else { 1 }
    }

    for outcome in shown.outcomes {
      is_sent = sent.any(it => it.visitor == outcome.booking.visitor)
      expect match outcome.fate {
        :rehoused(place) => kept.has(place) and place.visitor == outcome.booking.visitor
        :queued(minutes, _) => is_sent and sent[0].minutes == minutes
        :folded_in => is_sent
        :canceled => not is_sent
      }
    }

    (was, starts) = (model_starts(room, room.schedule), model_starts(after, after.schedule))
    expect named(shown.gains, shown.delays) == model_changes(room, was, starts[sent.size..])
    expect sent.is_empty() or shown.front_turn.map(it => Int(it.start)) == starts[0]

    var day = Day { room }
    _ = day.apply(:break_down(broken, shown))
    _ = after.advance(after.now)
    expect day.room == after
  }
}

// Replaces the person wherever the saved room has them. It's none if that room can't be read, which
// is when it breaks a rule.
fn model_correction(room: Room, was: Visitor, now: Visitor) -> Room? {
  json.try_decode<Room>(json.encode(room).replace(json.encode(was), json.encode(now)))
}

test "a correction does what the model does, and says whose turn changes beforehand" (seed: u32) {
  var rng = random.new(seed)
  room = lived_in_room(seed)
  for was in room.schedule.bookings.map(it => it.visitor) + room.line.map(it => it.visitor) {
    name = if rng.below(2) == 0 { was.name } else { "{was.name} again" }
    needs = some_equipment(edit rng, 3)
    correction = Correction { was, name, needs }
    var day = Day { room }
    corrected = model_correction(room, was, Visitor { id: was.id, name, needs }) else {
      expect day.apply(:correct(correction, [])) fails _
      continue
    }

    shown = impact.of_correction(room, correction)
    (told, starts) = (model_starts(room, room.schedule), model_starts(corrected, room.schedule))
    expect named(shown.gains, shown.delays) == model_changes(corrected, told, starts)
    for left_out in shown.delays {
      expect day.apply(:correct(correction, shown.delays.filter(it => it != left_out))) fails _
    }

    _ = day.apply(:correct(correction, shown.delays))
    var after = copy corrected
    _ = after.advance(after.now)
    expect day.room == after and day.log.is_empty() == (corrected == room)
    expect day.log.count(it => it.text.contains(" turn ")) == shown.gains.size + shown.delays.size
  }
}

fn model_seat(room: Room, visitor: Visitor, minute: Int) -> Size? {
  room.schedule.bookings.first_where(
    it => it.visitor == visitor and it.start <= minute < it.end
  )?.computer
}

// Watches those who were booked a minute at a time, and notes who gets up from where, and when.
fn model_leavings(room: Room) -> List<(Text, Size, Int)> {
  var leavings = List<(Text, Size, Int)>()
  visitors = Set.of(room.schedule.bookings.map(it => it.visitor))
  for visitor in visitors.keys().filter(it => it.name.starts_with("Booked")) {
    for minute in room.now + 1..=room.schedule.closing {
      was = model_seat(room, visitor, minute - 1) else continue
      if model_seat(room, visitor, minute) != was { leavings.push((visitor.name, was, minute)) }
    }
  }

  leavings
}

test "after any move, people are said to move or to finish just when they get up" (seed: u32) {
  var rng = random.new(seed)
  before = Day { room: lived_in_room(seed) }
  offers = before.room.schedule.bookings.flat_map(it => offers_for(before.room, it))
  if offers.is_empty() { return }
  offer = offers[rng.below(offers.size)]
  var day = copy before
  _ = day.apply(:move_anyway(offer.move, offer.delays))
  leavings = model_leavings(day.room)

  for block in chart.blocks(day.room) + chart.moved_blocks(before.room, offer) {
    gets_up = leavings.any(((name, _, at)) => name == block.visitor.name and at == block.start)
    expect summary(block).contains(" moves to ") == gets_up
  }

  (Step { from: day, to: before }).check_in_time(rng.below(60)) catch why {
    said = words.too_late("undo", why)
    if said.contains("Booked") and said.contains("ended") {
      expect (if why.is_done { leavings } else { model_leavings(before.room) }).has(
        (why.name, why.deed.computer, why.deed.at)
      )
    }
  }

  while not day.room.is_closed() { day.advance(day.room.now + 1 + rng.below(20)) }
  endings = day.log.filter(it => it.text.starts_with("Booked") and it.text.ends_with("ended."))
  expect endings.map(it => "{clock(it.at)} {it.text}").sorted()
    == leavings
      .map(((name, computer, at)) => "{clock(at)} {name}’s time at {pc(computer)} ended.")
      .sorted()
}
