// Tests on crowded rooms that are built from a seed, against a slow model of the waiting line.
import json
import random
import ./advice { recommend, to_decline }
import ./briefing { briefings }
import ./commands { Command, Problem }
import ./correction { Correction }
import ./day { Day }
import ./extension { Extension, Seating }
import ./forecast { SessionMinutes }
import ./helpers/device { at }
import ./impact
import ./offers { offers_for }
import ./outlook { outlook }
import ./quotes { delays_from_settings, openings }
import ./room { Room }
import ./schedule { Booking, Computer, Equipment, Minute, Schedule }
import ./settings { Revision, Settings }
import ./steps { Step }
import ./today { SavedDay }
import ./trial { Verdict, delays_from, try_out }
import ./words { clock }

pub fn some_equipment(edit rng: random.Rng, one_in: Int) -> Equipment {
  Equipment { scanner: rng.below(one_in) == 0, adjustable_desk: rng.below(one_in) == 0 }
}

fn busy_room(seed: u32) -> Room {
  var rng = random.new(seed)
  var computers = List<Computer>()
  for _ in 0..2 + rng.below(3) {
    computers.push(Computer { equipment: some_equipment(edit rng, 2) })
  }

  var room = Room(computers, 60 + rng.below(140), rng.below(20), 0)
  for index, computer in computers {
    needs = if rng.below(3) == 0 { computer.equipment } else { Equipment {} }
    room.book("Seated", needs, index, 0, 1 + rng.below(30))
  }

  for index in 0..computers.size {
    start = 30 + rng.below(15)
    if rng.below(3) == 0 {
      room.book("Reserved", Equipment {}, index, start, start + 15)
    }
  }

  for _ in 0..rng.below(6) {
    room.join_line("Waiting", some_equipment(edit rng, 4), 10 + rng.below(30))
  }

  var askers = List.filled_by(computers.size, index => index + 1)
  rng.shuffle(edit askers)
  for visitor in askers { room.ask(visitor, 1 + rng.below(25), "") }
  room
}

// Marks every minute of every computer that's taken, and tries each minute in turn for each waiter.
pub fn model_starts(room: Room, schedule: Schedule) -> List<Int?> {
  var is_taken = List.filled(schedule.computers.size, List.filled(schedule.closing, false))
  for booking in schedule.bookings {
    for minute in booking.start..booking.end { is_taken[booking.computer][minute] = true }
  }

  var starts = List<Int?>()
  for waiter in room.line {
    needs = waiter.visitor.needs
    var gaps = List<(Int, Int, Int, Int)>()
    for index, computer in schedule.computers {
      has = computer.equipment
      if not computer.is_in_service { continue }
      if needs.scanner > has.scanner or needs.adjustable_desk > has.adjustable_desk { continue }
      for start in room.now..=schedule.closing - 10 {
        end = min(start + waiter.minutes, schedule.closing)
        extras = [has.scanner, has.adjustable_desk].count(it => it)
        if not is_taken[index][start..end].has(true) { gaps.push((start, extras, index, end)) }
      }
    }

    starts.push(gaps.min()?.0)
    (start, _, index, end) = gaps.min() else continue
    for minute in start..end { is_taken[index][minute] = true }
  }

  starts
}

// How much later each waiter starts than in `room`, where a lost turn counts as a whole day.
fn model_delays(room: Room, after: Room) -> List<Int> {
  (was, starts) = (model_starts(room, room.schedule), model_starts(room, after.schedule))
  List.filled_by(was.size, place => max(0, (starts[place] else 1440) - (was[place] else 1440)))
}

test "the forecast matches the model" (seed: u32) {
  room = busy_room(seed)
  expect room.turns().map(turn => turn.map(it => Int(it.start)))
    == model_starts(room, room.schedule)
}

test "everyone sits down when and where they were told" (seed: u32) {
  var room = busy_room(seed)
  told = room.turns().filter_map(turn => turn)
  var seated = List<Booking>()
  for minute in 0..=room.schedule.closing {
    for (_, happening) in room.advance(minute) {
      if happening is :began(booking) and booking.kind == :walk_in { seated.push(booking) }
    }
  }

  expect seated.sorted_by(it => it.visitor.id) == told
}

test "the clock can jump or tick, to the same effect" (seed: u32, minutes: u8) {
  var jumped = busy_room(seed), ticked = busy_room(seed)
  _ = jumped.advance(minutes)
  for minute in 0..=Int(minutes) { _ = ticked.advance(minute) }
  expect jumped.schedule.bookings.sorted_by(it => it.visitor.id)
    == ticked.schedule.bookings.sorted_by(it => it.visitor.id)
  expect jumped.line == ticked.line and jumped.requests == ticked.requests
}

test "the people at risk are those whom the model delays" (seed: u32) {
  room = busy_room(seed)
  found = outlook(room, 1, :stay)
  for at_risk in found.at_risk {
    var after = copy room
    longer = [Extension { visitor: 1, minutes: at_risk.minutes }]
    after.grant(longer, accepted: try_out(room, longer).delays)
    place = room.line.find_where(it => it.visitor == at_risk.visitor) else panic("not in the line")
    expect at_risk.minutes > found.longest_harmless and model_delays(room, after)[place] > 0
  }
}

test "by the model, all the advice together delays nobody beyond the limit" (seed: u32) {
  room = busy_room(seed)
  var after = copy room
  after.grant(recommend(room))
  expect model_delays(room, after).all(delay => delay <= room.limit)
}

// Such rooms are rare among the small ones, so each run tries several.
test "nor does any part of it, in any order" (seed: u32) {
  var rng = random.new(seed)
  for _ in 0..8 {
    room = busy_room(u32(rng.below(1 << 32)))
    var advice = recommend(room)
    rng.shuffle(edit advice)
    for left_out in advice {
      var after = copy room
      after.grant(advice.filter(it => it != left_out and rng.below(4) > 0))
      expect model_delays(room, after).all(delay => delay <= room.limit)
    }
  }
}

test "nor does following it one request at a time, from the back" (seed: u32) {
  var room = busy_room(seed)
  told = room.turns().filter_map(turn => turn)
  while recommend(room).last() is some(extension) { room.grant([extension]) }
  for turn in told {
    now_told = room.turns().filter_map(it => it).first_where(it => it.visitor == turn.visitor)
    expect now_told is some(later) and later.start - turn.start <= room.limit
  }
}

// The verdict on visitor 1 staying longer at the first computer, where they have the first booking.
fn model_verdict(room: Room, minutes: Size) -> Verdict? {
  var bookings = copy room.schedule.bookings
  end = bookings[0].end + minutes
  if end > room.schedule.closing { return none }
  if bookings[1..].any(it => it.computer == 0 and it.start < end) { return none }

  bookings[0].end = end
  extended = Schedule(room.schedule.computers, room.schedule.closing, bookings)
  (was, starts) = (model_starts(room, room.schedule), model_starts(room, extended))
  worst = List
      .filled_by(was.size, place => (starts[place] else 1440) - (was[place] else 1440))
      .max()
    else 0
  if worst <= 0 { :harmless } else if worst <= room.limit { :within_limit } else { :over_limit }
}

test "the ruler has the model's verdict on every length" (seed: u32) {
  room = busy_room(seed)
  expect outlook(room, 1, :stay).verdicts == List.filled_by(60, it => model_verdict(room, it + 1))
}

// How many minutes of waiting an extension adds by itself, or none if it can't be given.
fn model_cost(room: Room, extension: Extension) -> Int? {
  var after = copy room
  after.grant([extension], accepted: delays_from(room, [extension])) catch _ { return none }
  model_delays(room, after).sum()
}

test "what a card says of changing seats is so, and agrees with its advice" (seed: u32) {
  // With nobody to be delayed at all and a computer to spare, more of the advice is to move.
  var room = busy_room(seed)
  room.rearrange(room.schedule.computers + [Computer {}], room.schedule.closing, 0)
  for card in briefings(room, recommend(room)) {
    said = card.seats_words(room)
    is_harmless = model_cost(room, card.request.in_full(:stay)) == 0
    is_solved = card.solutions.any(it => model_cost(room, card.request.in_full(it)) == 0)
    expect said.starts_with("Solves it") == (is_solved and not is_harmless)

    if card.advised is some(advised) and advised.seating != :stay {
      expect said != "Not needed." and said != "Wouldn’t solve it."
      if said.starts_with("Helps") {
        staying = model_cost(room, Extension { ..advised, seating: :stay })
        expect staying != 0 and not is_solved
      }

      if said.contains(" room for ") { expect room.requests.size > 1 }
    } else if not is_solved or is_harmless {
      expect said == if is_harmless { "Not needed." } else { "Wouldn’t solve it." }
    }
  }
}

test "a card says whose advice is in the way just if its solution is passed over" (seed: u32) {
  var room = busy_room(seed)
  room.rearrange(room.schedule.computers + [Computer {}], room.schedule.closing, seed % 2 * 10)
  advice = recommend(room)
  for card in briefings(room, advice) {
    said = "{card.seats_words(room)} {card.advice_words(room)}"
    expect said.contains(" room for Seated’s") != card.yields_to.is_empty()
    expect not card.yields_to.has(card.request.visitor)
    expect card.yields_to.all(visitor => advice.any(it => it.visitor == visitor.id))

    seatings: List<Seating> = [:stay] + card.solutions
    solution =
      seatings.map(it => card.request.in_full(it)).first_where(it => model_cost(room, it) == 0)
    if solution is some(it) { expect card.yields_to.is_empty() == (card.advised == it) }
  }
}

// Two librarians each look at the advice now and then, and click cards that may be minutes old.
test "whichever old cards are clicked, nobody sits down more than the limit late" (seed: u32) {
  var rng = random.new(seed), day = Day { room: busy_room(seed) }
  var cards = List.filled(2, recommend(day.room))
  var told = day.room.turns().filter_map(turn => turn)
  for minute in 0..=day.room.schedule.closing {
    day.advance(minute)
    act_at_random(edit day, edit cards[rng.below(2)], edit rng)
    for turn in day.room.turns().filter_map(it => it) {
      if not told.any(it => it.visitor == turn.visitor) { told.push(turn) }
    }

    for turn in copy told {
      is_seated = day.room.session_of(turn.visitor.id) is not none
      expect is_seated or minute < turn.start + day.room.limit
      if is_seated { told.retain(it => it != turn) }
    }
  }

  expect told.is_empty() and json.try_decode<Day>(json.encode(day)) == day
}

// Only an old card may be refused.
fn act_at_random(edit day: Day, edit cards: List<Extension>, edit rng: random.Rng) {
  if day.room.is_closed() { return }
  sessions = day.room.sessions_that_may_ask()
  match rng.below(12) {
    0 if day.room.line.size < 5 =>
      _ = day.apply(:join("Late", some_equipment(edit rng, 4), 10 + rng.below(30)))
    1..=4 if not sessions.is_empty() =>
      _ = day.apply(:ask(sessions[rng.below(sessions.size)].visitor.id, 1 + rng.below(25), ""))
    5..=6 => cards = recommend(day.room)
    7..=10 if not cards.is_empty() => {
      // This says that its delays were shown, so that only the limit can stop it.
      granted = [cards[rng.below(cards.size)]]
      _ = day.apply(:answer(granted, [], delays_from(day.room, granted))) catch _ { "" }
    }
    11 => {
      advice = recommend(day.room)
      _ = day.apply(:answer(advice, to_decline(day.room, advice), delays_from(day.room, advice)))
      expect day.room.requests.is_empty()
    }
    else => {}
  }
}

fn new_settings(room: Room, computers: [Computer], closing: Minute) -> Command {
  typed = Settings { computers, closing, limit: room.limit }
  :rearrange(
    Revision { was: settings.of(room), typed },
    delays_from_settings(room, computers, closing),
  )
}

fn new_reservation(room: Room, computer: Size, start: Minute, minutes: SessionMinutes) -> Command {
  opening =
    openings(room, Equipment {}, start, start + minutes).first_where(it => it.computer == computer)
  :book("Late", Equipment {}, computer, start, minutes, opening?.delays else [])
}

// Any command that a librarian might give in this room. It may be refused.
fn some_command(room: Room, edit rng: random.Rng) -> Command {
  visitors = room.schedule.bookings.map(it => it.visitor) + room.line.map(it => it.visitor)
  advice = recommend(room)
  computer = rng.below(room.schedule.computers.size)
  offers = room.schedule.bookings.flat_map(booking => offers_for(room, booking))
  match rng.below(11) {
    0 => new_reservation(room, computer, room.now + rng.below(40), 10 + rng.below(10))
    1 if not visitors.is_empty() => :remove(visitors[rng.below(visitors.size)])
    2 => new_settings(room, room.schedule.computers + [Computer {}], 60 + rng.below(140))
    3..=4 if not advice.is_empty() => {
      granted = [advice[rng.below(advice.size)]]
      :answer(granted, [], delays_from(room, granted))
    }
    6..=7 if not offers.is_empty() => {
      offer = offers[rng.below(offers.size)]
      :move_anyway(offer.move, offer.delays)
    }
    8 if room.schedule.computers[computer].is_in_service =>
      :break_down(computer, impact.of_breakdown(room, computer))
    8 => :repair(computer, impact.of_repair(room, computer))
    9..=10 if not visitors.is_empty() => {
      was = visitors[rng.below(visitors.size)]
      correction = Correction { was, name: "Corrected", needs: some_equipment(edit rng, 4) }
      :correct(correction, impact.of_correction(room, correction).delays catch _ { [] })
    }
    else => :join("Late", some_equipment(edit rng, 4), 10 + rng.below(30))
  }
}

// Watches the room a minute at a time, and notes each person who sits down at a computer or gets
// up.
fn model_comings_and_goings(start: Room, until: Int) -> List<Text> {
  var room = copy start, moves = List<Text>()
  for minute in start.now + 1..=until {
    before = room.schedule.bookings.filter(it => it.start < minute)
    _ = room.advance(minute)
    after = room.schedule.bookings.filter(it => it.start <= minute)
    for it in before.filter(it => not after.has(it)) {
      moves.push("{minute}: {it.visitor.id} gets up from {it.computer}")
    }

    for it in after.filter(it => not before.has(it)) {
      moves.push("{minute}: {it.visitor.id} sits down at {it.computer}")
    }
  }

  moves.sorted()
}

// Someone is at a computer just after a command, who was at none just before it.
fn model_has_seated(before: Room, after: Room) -> Bool {
  model_at_computers(after).any(id => not model_at_computers(before).has(id))
}

fn model_at_computers(room: Room) -> List<Int> {
  room.schedule.bookings.filter(it => it.start <= room.now < it.end).map(it => it.visitor.id)
}

test "a step can be undone or redone just if the same people sat down and got up, and nobody waited on it" (
  seed: u32,
) {
  var rng = random.new(seed)
  var saved = SavedDay { date: at(0, 0).date, day: Day { room: busy_room(seed) } }
  taken = at(0, rng.below(10))
  (before, _) = saved.apply(taken, some_command(saved.as_of(taken).room, edit rng)) catch _ {
    return
  }

  has_seated = model_has_seated(before.room, saved.day.room)
  var step = Step { from: saved.day, to: before }
  var minute = taken.minute
  for _ in 0..4 {
    minute += if rng.below(4) == 0 { 0 } else { rng.below(15) }
    was = copy saved
    is_done = {
      saved.retrace(at(0, minute), step)
      true
    } catch _ {
      false
    }

    has_waited = step.undone_at is some(undone) and undone < minute and has_seated
    expect is_done
      == (model_comings_and_goings(step.from.room, minute)
          == model_comings_and_goings(step.to.room, minute)
        and not has_waited)
    if not is_done {
      expect saved == was
      continue
    }

    var restored = copy step.to
    restored.advance(minute)
    expect saved.day.log == restored.log and saved.day.room.schedule == restored.room.schedule
    expect saved.day.room.line == restored.room.line
    undone_at: Minute? = if step.undone_at is none { minute } else { none }
    step = Step { ..step.reversed(), undone_at }
  }
}

test "however far the device's clock is set back, the day carries on as if it hadn't been" (
  seed: u32,
) {
  var rng = random.new(seed)
  var saved = SavedDay { date: at(0, 0).date, day: Day { room: busy_room(seed) } }
  minute = 1 + rng.below(40)
  saved.catch_up(at(0, minute))
  var steady = copy saved
  for _ in 0..4 {
    wrong = if rng.below(2) == 0 {
      at(0, rng.below(minute))
    } else {
      at(0, rng.below(1440), days: -1 - rng.below(800))
    }

    command = some_command(steady.day.room, edit rng)
    expect (saved.apply(wrong, command).1 catch refused { refused.message })
      == (steady.apply(at(0, minute), command).1 catch refused { refused.message })
    expect saved == steady
  }
}

// Each form is drawn for the room as it is, or before the last in the line came.
test "settings and reservations are refused just if the model puts off someone unseen" (seed: u32) {
  var rng = random.new(seed), room = busy_room(seed)
  room.join_line("Last", Equipment {}, 10 + rng.below(30))
  var drawn = copy room
  if rng.below(2) == 0 { drawn.remove(room.next_id - 1) }

  computers = room.schedule.computers
  (computer, start, closing) = (rng.below(computers.size), rng.below(45), 40 + rng.below(40))
  var after = copy room
  command = if rng.below(2) == 0 {
    after.book("Late", Equipment {}, computer, start, start + 20) catch _ { return }
    new_reservation(drawn, computer, start, 20)
  } else {
    after.rearrange(computers, closing, room.limit) catch _ { return }
    new_settings(drawn, computers, closing)
  }

  is_put_off = model_delays(room, after)[room.line.size - 1] > 0
  var day = Day { room }
  if is_put_off and drawn != room {
    expect day.apply(command) fails Problem { message: words.surprised("Last") }
  } else {
    _ = day.apply(command)
    expect day.room.line.all(it => it.delay == 0)
  }
}

test "new settings name just those whom the model puts off, and count no delay" (seed: u32) {
  var rng = random.new(seed), day = Day { room: busy_room(seed) }
  before = copy day.room
  var computers = copy before.schedule.computers
  if rng.below(3) == 0 { computers.push(Computer {}) }
  computers[rng.below(computers.size)].equipment = some_equipment(edit rng, 2)
  closing = 40 + rng.below(100)
  _ = day.apply(new_settings(before, computers, closing)) catch _ { return }

  was = model_starts(before, before.schedule)
  starts = model_starts(before, Schedule(computers, closing, before.schedule.bookings))
  var expected = List<Text>()
  for place, start in starts {
    from = was[place] else continue
    match start {
      none => expected.push("Waiting lost the turn at {clock(from)}, and gets none today.")
      some(to) if to > from =>
        expected.push("Waiting’s turn was put off from {clock(from)} to {clock(to)}.")
      some(_) => {}
    }
  }

  expect day.log.map(it => it.text).filter(it => it.contains(" turn ")) == expected
  expect day.room.line.all(it => it.delay == 0)
}
