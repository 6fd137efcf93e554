import ./commands { Problem }
import ./day { Day }
import ./extension { Extension }
import ./helpers/mornings {
  am, ask, bo_waits_for_ann, give_time_at, join, morning, places, reserve, seat, take_the_rest,
}
import ./helpers/samples { scanner }
import ./impact { Impact }
import ./words

// Puts a computer out of order, and returns what that adds to the log after saying so.
fn break_down(edit day: Day, number: Int) -> List<Text> {
  logged = day.log.size
  _ = day.apply(:break_down(number - 1, impact.of_breakdown(day.room, number - 1)))
  expect day.log[logged].text == "PC {number} is out of order."
  day.log[logged + 1..].map(it => it.text)
}

test "each booking keeps its times at the plainest computer that's free, lowest number first" {
  var day = morning()
  reserve(edit day, "Gus", 3, am(10, 0), am(11, 0))
  reserve(edit day, "Ivy", 4, am(10, 30), am(11, 0))
  seat(edit day, "Cy", 3, am(9, 30))
  ask(edit day, "Cy", 10)
  expect break_down(edit day, 3) == [
    "Cy’s session at PC 3 from 9:00 to 9:30 moved to PC 4.",
    "Gus’s reservation at PC 3 from 10:00 to 11:00 moved to PC 5.",
  ]
  expect ["Cy", "Gus", "Ivy"].flat_map(name => places(day, name))
    == ["PC 4 9:00–9:30", "PC 5 10:00–11:00", "PC 4 10:30–11:00"]
  expect day.room.requests.size == 1 and not day.room.schedule.computers[2].is_in_service
}

test "someone seated waits for all the minutes that they had left, but from 10 to 240" {
  (until, minutes) =
    each((am(9, 6), 10), (am(9, 9), 10), (am(9, 11), 11), (am(12, 59), 239), (am(13, 1), 240))
  var day = morning()
  seat(edit day, "Ann", 1, until, needs: scanner)
  day.advance(am(9, 5))
  day.room.ask(1, 5, "")
  var computers = copy day.room.schedule.computers
  computers[2].equipment = scanner
  day.room.rearrange(computers, am(20, 0), 10)
  reserve(edit day, "Gus", 3, am(9, 5), until)
  day.room.grant([Extension { visitor: 1, minutes: 5, seating: :continue_on(2) }])
  expect break_down(edit day, 1)[1].starts_with("That took the place of Ann’s extra time at PC 3")
  expect day.room.line.map(it => Int(it.minutes)) == [minutes] and places(day, "Ann").is_empty()
}

test "extra time with nowhere to go is canceled from that point on, and its request stays" {
  var day = morning()
  seat(edit day, "Ann", 1, am(9, 30))
  give_time_at(edit day, "Ann", 10, 3)
  give_time_at(edit day, "Ann", 10, 1)
  ask(edit day, "Ann", 5)
  reserve(edit day, "Gus", 1, am(9, 30), am(9, 40))
  take_the_rest(edit day)
  expect break_down(edit day, 3) == [
    "Ann’s extra time at PC 3 from 9:30 to 9:40 was canceled.",
    "Ann’s extra time at PC 1 from 9:40 to 9:50 was canceled.",
  ]
  expect places(day, "Ann") == ["PC 1 9:00–9:30"] and day.room.requests.size == 1
}

test "a reservation is put off only as far as its whole length fits before closing" {
  (busy_until, expected) = each((am(19, 30), "PC 4 7:30–8:00"), (am(19, 31), ""))
  var day = morning()
  for number in [1, 2, 4, 5, 6] { seat(edit day, "User", number, busy_until) }
  reserve(edit day, "Gus", 3, am(10, 0), am(10, 30))
  _ = break_down(edit day, 3)
  expect places(day, "Gus").join("") == expected
}

test "a breakdown is refused if it would now do anything to anyone that wasn't shown" {
  shown_on = bo_waits_for_ann(am(10, 0), am(9, 25))
  shown = impact.of_breakdown(shown_on.room, 2)
  var booked = copy shown_on, joined = copy shown_on, asked = copy shown_on, later = copy shown_on
  reserve(edit booked, "Gus", 3, am(15, 0), am(16, 0))
  join(edit joined, "Di", 30)
  ask(edit asked, "Cy", 5)
  reserve(edit later, "Ivy", 1, am(10, 10), am(10, 15))
  for (changed, name) in [(booked, "Gus"), (joined, "Di"), (asked, "Cy"), (later, "Cy")] {
    var day = copy changed
    expect day.apply(:break_down(2, shown)) fails Problem { message: words.surprised(name) }
    expect day == changed
  }

  var day = copy shown_on
  reserve(edit day, "Ivy", 4, am(15, 0), am(16, 0))
  _ = day.apply(:break_down(2, shown))
  expect day.apply(:break_down(2, shown)) fails Problem { message: words.refusal(:not_working) }
  _ = day.apply(:repair(2, Impact {}))
  expect day.apply(:repair(2, Impact {})) fails Problem { message: words.refusal(:not_broken) }
}
