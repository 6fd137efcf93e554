import ./commands { Command }
import ./day { Day }
import ./helpers/mornings {
  am, ask, bo_waits_for_ann, bookings_of, give_time_at, join, morning, places, refusal, reserve,
  seat,
}
import ./helpers/samples { scanner }
import ./offers { try_move }

fn swap_ann_and_cy(day: Day) -> Move {
  :swap(bookings_of(day, "Ann")[0], bookings_of(day, "Cy")[0])
}

test "a move changes just that booking's computer, and its person keeps their request" {
  var day = morning()
  seat(edit day, "Ann", 1, am(9, 30))
  give_time_at(edit day, "Ann", 10, 4)
  ask(edit day, "Ann", 5)
  join(edit day, "Bo", 30, needs: scanner)
  expect day.apply(:move(:session(bookings_of(day, "Ann")[0], 2), []))
    == "Ann moved from PC 1 to PC 3. Bo’s turn was brought forward from 9:30 to 9:00. Bo has PC 1 until 9:30."
  expect places(day, "Ann") == ["PC 3 9:00–9:30", "PC 4 9:30–9:40"]
  expect day.apply(:move(:pending(bookings_of(day, "Ann")[1], 5), []))
    == "Ann’s extra time at 9:30 moved from PC 4 to PC 6."
  expect places(day, "Ann") == ["PC 3 9:00–9:30", "PC 6 9:30–9:40"] and day.room.requests.size == 1
}

test "someone with extra time still to come can swap the seat that they have now" {
  var day = morning()
  seat(edit day, "Ann", 1, am(9, 30))
  seat(edit day, "Cy", 3, am(9, 20))
  give_time_at(edit day, "Ann", 10, 4)
  expect day.apply(:move(swap_ann_and_cy(day), []))
    == "Ann and Cy swapped seats, so Ann has PC 3 and Cy has PC 1."
  expect places(day, "Ann") == ["PC 3 9:00–9:30", "PC 4 9:30–9:40"]
}

test "a move's delay has to be shown, and counts toward the limit with earlier ones" {
  var day = bo_waits_for_ann(am(9, 30), am(9, 36))
  join(edit day, "Di", 60)
  expect refusal(day, :move(swap_ann_and_cy(day), []))
    == "The room has just changed, and that would now delay Bo in a way that wasn’t shown. Nobody was moved."

  for counts in [[6, 0], [6, 6]] {
    _ = day.apply(:move(swap_ann_and_cy(day), try_move(day.room, swap_ann_and_cy(day)).delays))
    expect day.room.line.map(it => it.delay) == counts
  }

  (swap, shown) = (swap_ann_and_cy(day), try_move(day.room, swap_ann_and_cy(day)).delays)
  expect refusal(day, :move(swap, shown))
    == "The room has just changed, and that would now delay Bo beyond the limit. Nobody was moved."
  _ = day.apply(:move_anyway(swap, shown))
  expect day.room.line.map(it => it.delay) == [12, 6]
}

test "a move that costs a turn needs “anyway”, and counts until closing" {
  var day = morning()
  seat(edit day, "Ann", 1, am(19, 48))
  reserve(edit day, "Gus", 3, am(19, 50), am(20, 0))
  join(edit day, "Bo", 30, needs: scanner)
  day.room.rearrange(day.room.schedule.computers, am(20, 0), 120)
  move = Move.pending(bookings_of(day, "Gus")[0], 0)
  shown = try_move(day.room, move).delays
  expect refusal(day, :move(move, shown)).contains("delay Bo beyond the limit")
  expect day.apply(:move_anyway(move, shown))
    .ends_with("Bo lost the turn at 7:48, and gets none today.")
  expect day.room.line[0].delay == 12
  expect day.apply(:move(:pending(bookings_of(day, "Gus")[0], 2), []))
    .ends_with("Bo had no turn today, and now has one at 7:48.")
}

test "an old move is judged on the room as it is" {
  var day = morning()
  reserve(edit day, "Gus", 3, am(9, 5), am(9, 35))
  gus = bookings_of(day, "Gus")[0]
  to_pc_4 = Command.move(:pending(gus, 3), [])
  var taken = copy day, elsewhere = copy day, begun = copy day
  reserve(edit taken, "Ivy", 4, am(9, 34), am(10, 0))
  expect refusal(taken, to_pc_4)
    == "The room has just changed, and that would now run into Ivy’s reservation at 9:34. Nobody was moved."

  _ = elsewhere.apply(:move(:pending(gus, 4), []))
  begun.advance(am(9, 5))
  for overtaken in [elsewhere, begun] {
    expect refusal(overtaken, to_pc_4).contains("someone who has since moved or left")
  }

  day.advance(am(9, 4))
  _ = day.apply(to_pc_4)
  expect places(day, "Gus") == ["PC 4 9:05–9:35"]
}
