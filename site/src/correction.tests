import ./commands { Command }
import ./day { Day }
import ./helpers/mornings {
  am, ask, bo_waits_for_ann, bookings_of, correct, give_time_at, join, morning, person, places,
  refusal, reserve, seat,
}
import ./helpers/samples { desk, scanner }
import ./impact

const both = Equipment { scanner: true, adjustable_desk: true }

fn needing(day: Day, name: Str, needs: Equipment) -> Correction {
  Correction { was: person(day, name), name, needs }
}

test "each of a person's bookings and their request are corrected, and a namesake isn't" {
  var day = morning()
  seat(edit day, "Anm", 1, am(9, 30), needs: scanner)
  ask(edit day, "Anm", 10)
  reserve(edit day, "Anm", 4, am(10, 0), am(10, 30))
  expect correct(edit day, "Anm", to: "Ann", needs: Equipment {})
    == "Anm’s name was changed to Ann. Ann’s needs were changed from the scanner to nothing."
  expect places(day, "Ann") == ["PC 1 9:00–9:30"] and places(day, "Anm") == ["PC 4 10:00–10:30"]
  expect day.room.requests.map(it => (it.visitor, it.minutes)) == [(person(day, "Ann"), 10)]
}

test "a count of delay is kept, and isn't added to" {
  var day = bo_waits_for_ann(am(9, 30), am(9, 10))
  _ = correct(edit day, "Bo", needs: Equipment {})
  give_time_at(edit day, "Cy", 4, 3)
  expect day.room.line.map(it => it.delay) == [4]
  expect correct(edit day, "Bo", to: "Beau", needs: desk)
    .ends_with("Beau’s turn was put off from 9:14 to 10:30.")
  expect day.room.line.map(it => it.delay) == [4]
}

test "nobody is given a need that one of their computers lacks" {
  var day = morning()
  seat(edit day, "Ann", 1, am(9, 30))
  give_time_at(edit day, "Ann", 10, 4)
  reserve(edit day, "Gus", 2, am(10, 0), am(10, 30), needs: desk)
  expect refusal(day, :correct(needing(day, "Ann", scanner), []))
    == "Ann’s extra time is at PC 4, which can’t offer the scanner. Leave the new need off until you’ve used “Move…” on that booking."
  expect refusal(day, :correct(needing(day, "Gus", both), []))
    == "Gus’s reservation is at PC 2, which can’t offer the scanner and the adjustable desk. Nor can any other working computer."
}

test "a delay has to have been shown with those very times, under whatever name" {
  var day = bo_waits_for_ann(am(9, 30), am(9, 10))
  _ = correct(edit day, "Bo", needs: Equipment {})
  correction = needing(day, "Bo", scanner)
  command = Command.correct(correction, impact.of_correction(day.room, correction).delays)

  var extended = copy day
  give_time_at(edit extended, "Ann", 5, 1)
  expect refusal(extended, command)
    == "The room has just changed, and that would now affect Bo in a way that wasn’t shown. Nothing was changed."

  _ = correct(edit day, "Bo", to: "Beau")
  expect day.apply(command)
    == "Beau’s needs were changed from nothing to the scanner. Beau’s turn was put off from 9:10 to 9:30."
}

test "someone who has gone can't be corrected" {
  var day = morning()
  join(edit day, "Ann", 10)
  correction = Correction { was: person(day, "Ann"), name: "Anne", needs: Equipment {} }
  day.advance(am(9, 10))
  expect refusal(day, :correct(correction, [])) == "Ann has already gone."
}

test "an old click still removes or moves someone who's been corrected, under their new name" {
  var day = bo_waits_for_ann(am(9, 30), am(9, 30))
  (ann, cy, bo) = (bookings_of(day, "Ann")[0], bookings_of(day, "Cy")[0], person(day, "Bo"))
  for (name, to) in [("Ann", "Anne"), ("Cy", "Cyd"), ("Bo", "Beau")] {
    _ = correct(edit day, name, to: to)
  }

  expect day.apply(:remove(bo)) == "Beau left."
  var needy = copy day
  expect day.apply(:move(:swap(ann, cy), []))
    == "Anne and Cyd swapped seats, so Anne has PC 3 and Cyd has PC 1."

  _ = correct(edit needy, "Anne", needs: scanner)
  expect refusal(needy, :move(:swap(ann, cy), [])).contains("without the equipment that they need")
}

test "two forms that each change one need both have their way" {
  var day = bo_waits_for_ann(am(9, 30), am(9, 30))
  (first, second) = (needing(day, "Bo", Equipment {}), needing(day, "Bo", both))
  for correction in each([first, second], [second, first]) {
    _ = day.apply(:correct(correction, impact.of_correction(day.room, correction).delays))
  }

  expect person(day, "Bo").needs == desk
}
