import ./day { Day }
import ./helpers/mornings { am, bo_waits_for_ann, join, morning, reserve, seat }
import ./helpers/samples { desk, scanner }
import ./words

fn suggested(day: Day) -> Text {
  suggest(day.room).map(it => words.was_moved(day.room, it.move)) else ""
}

test "a swap is suggested just if it saves 10 minutes, and delays nobody" {
  swap = "Ann and Cy swapped seats, so Ann has PC 3 and Cy has PC 1."
  for (minute, expected) in [(10, swap), (50, swap), (51, "")] {
    expect suggested(bo_waits_for_ann(am(10, 0), am(9, minute))) == expected
  }

  var day = bo_waits_for_ann(am(10, 0), am(9, 10))
  join(edit day, "Di", 30)
  expect suggested(day) == ""
}

test "small gains add up" {
  var day = bo_waits_for_ann(am(10, 0), am(9, 55))
  expect suggested(day) == ""
  join(edit day, "Di", 30, needs: scanner)
  expect suggest(day.room)?.minutes_saved() == 10
}

test "having no turn counts as waiting until closing" {
  var day = morning()
  seat(edit day, "Ann", 1, am(20, 0))
  join(edit day, "Bo", 30, needs: scanner)
  expect suggest(day.room)?.minutes_saved() == 11 * 60
}

test "a tie goes to the plainest computer, and then to the lowest number" {
  var day = morning()
  seat(edit day, "Ann", 2, am(10, 0))
  seat(edit day, "Cy", 3, am(11, 0))
  join(edit day, "Bo", 30, needs: desk)
  expect suggested(day) == "Ann moved from PC 2 to PC 4."
}

test "but first to the fewest people leaving their seats" {
  // Bo can have a scanner now if Ann gets up, or if Gus's reservation goes to the adjustable desk.
  var day = morning()
  var computers = copy day.room.schedule.computers
  computers[5].equipment = scanner
  day.room.rearrange(computers, am(20, 0), 10)
  seat(edit day, "Ann", 1, am(10, 0))
  reserve(edit day, "Gus", 6, am(9, 20), am(11, 0))
  for number in 3..=5 { reserve(edit day, "Ivy", number, am(10, 0), am(11, 0)) }
  join(edit day, "Bo", 30, needs: scanner)
  expect suggested(day) == "Gus’s reservation at 9:20 moved from PC 6 to PC 2."
}
