// Tests on crowded rooms that are built from a seed, against a slow model of the waiting line.
import random
import ./advice { recommend }
import ./extension { Extension }
import ./outlook { outlook }
import ./room { Room }
import ./schedule { Booking, Computer, Equipment, Schedule }
import ./trial { try_out }

fn some_equipment(edit rng: random.Rng, one_in: Int) -> Equipment {
  Equipment { scanner: rng.below(one_in) == 0, adjustable_desk: rng.below(one_in) == 0 }
}

fn busy_room(seed: u32) -> Room {
  var rng = random.new(seed)
  var computers = List<Computer>()
  for _ in 0..2 + rng.below(3) {
    computers.push(Computer { equipment: some_equipment(edit rng, 2) })
  }

  var room = Room(computers, 60 + rng.below(140), rng.below(20), 0)
  for index, computer in computers {
    needs = if rng.below(3) == 0 { computer.equipment } else { Equipment {} }
    room.book("Seated", needs, index, 0, 1 + rng.below(30))
  }

  for index in 0..computers.size {
    start = 30 + rng.below(15)
    if rng.below(3) == 0 {
      room.book("Reserved", Equipment {}, index, start, start + 15)
    }
  }

  for _ in 0..rng.below(6) {
    room.join_line("Waiting", some_equipment(edit rng, 4), 10 + rng.below(30))
  }

  var askers = List.filled_by(computers.size, index => index + 1)
  rng.shuffle(edit askers)
  for visitor in askers { room.ask(visitor, 1 + rng.below(25), "") }
  room
}

// Marks every minute of every computer that's taken, and tries each minute in turn for each waiter.
fn model_starts(room: Room, schedule: Schedule) -> List<Int?> {
  var is_taken = List.filled(schedule.computers.size, List.filled(schedule.closing, false))
  for booking in schedule.bookings {
    for minute in booking.start..booking.end { is_taken[booking.computer][minute] = true }
  }

  var starts = List<Int?>()
  for waiter in room.line {
    needs = waiter.visitor.needs
    var gaps = List<(Int, Int, Int, Int)>()
    for index, computer in schedule.computers {
      has = computer.equipment
      if needs.scanner > has.scanner or needs.adjustable_desk > has.adjustable_desk { continue }
      for start in room.now..=schedule.closing - 10 {
        end = min(start + waiter.minutes, schedule.closing)
        extras = [has.scanner, has.adjustable_desk].count(it => it)
        if not is_taken[index][start..end].has(true) { gaps.push((start, extras, index, end)) }
      }
    }

    starts.push(gaps.min()?.0)
    (start, _, index, end) = gaps.min() else continue
    for minute in start..end { is_taken[index][minute] = true }
  }

  starts
}

// How much later each waiter starts than in `room`, where a lost turn counts as a whole day.
fn model_delays(room: Room, after: Room) -> List<Int> {
  (was, starts) = (model_starts(room, room.schedule), model_starts(room, after.schedule))
  List.filled_by(was.size, place => max(0, (starts[place] else 1440) - (was[place] else 1440)))
}

test "the forecast matches the model" (seed: u32) {
  room = busy_room(seed)
  expect room.turns().map(turn => turn.map(it => Int(it.start)))
    == model_starts(room, room.schedule)
}

test "everyone sits down when and where they were told" (seed: u32) {
  var room = busy_room(seed)
  told = room.turns().filter_map(turn => turn)
  var seated = List<Booking>()
  for minute in 0..=room.schedule.closing {
    for (_, happening) in room.advance(minute) {
      if happening is :began(booking) and booking.kind == :walk_in { seated.push(booking) }
    }
  }

  expect seated.sorted_by(it => it.visitor.id) == told
}

test "the clock can jump or tick, to the same effect" (seed: u32, minutes: u8) {
  var jumped = busy_room(seed), ticked = busy_room(seed)
  _ = jumped.advance(minutes)
  for minute in 0..=Int(minutes) { _ = ticked.advance(minute) }
  expect jumped.schedule.bookings.sorted_by(it => it.visitor.id)
    == ticked.schedule.bookings.sorted_by(it => it.visitor.id)
  expect jumped.line == ticked.line and jumped.requests == ticked.requests
}

test "the people at risk are those whom the model delays" (seed: u32) {
  room = busy_room(seed)
  found = outlook(room, 1, :stay)
  for at_risk in found.at_risk {
    var after = copy room
    longer = [Extension { visitor: 1, minutes: at_risk.minutes }]
    after.grant(longer, accepted: try_out(room, longer).delays)
    place = room.line.find_where(it => it.visitor == at_risk.visitor) else panic("not in the line")
    expect at_risk.minutes > found.longest_harmless and model_delays(room, after)[place] > 0
  }
}

test "by the model, all the advice together delays nobody beyond the limit" (seed: u32) {
  room = busy_room(seed)
  var after = copy room
  after.grant(recommend(room))
  expect model_delays(room, after).all(delay => delay <= room.limit)
}

test "nor does following it one request at a time, from the back" (seed: u32) {
  var room = busy_room(seed)
  told = room.turns().filter_map(turn => turn)
  while recommend(room).last() is some(extension) { room.grant([extension]) }
  for turn in told {
    now_told = room.turns().filter_map(it => it).first_where(it => it.visitor == turn.visitor)
    expect now_told is some(later) and later.start - turn.start <= room.limit
  }
}
