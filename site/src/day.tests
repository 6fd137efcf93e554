import ./extension { Extension }
import ./helpers/mornings { refusal }
import ./helpers/samples { nothing, plain_pc, scanner }
import ./words { clock }

// It's 2:00 pm, and Ann (1) has the only computer until 2:30.
fn afternoon() -> Day {
  var day = Day { room: Room([plain_pc], 1080, 10, 840) }
  _ = day.apply(:join("Ann", nothing, 30))
  day
}

test "a command says what it did, and who could sit down because of it" {
  var day = afternoon()
  expect day.apply(:join("Bo", nothing, 20)) == "Bo joined the line for a computer."
  expect day.apply(:remove(day.room.schedule.bookings[0].visitor))
    == "Ann left. Bo has PC 1 until 2:20."
}

test "the log has each thing at the time that it happened" {
  var day = afternoon()
  _ = day.apply(:ask(1, 15, ""))
  _ = day.apply(:answer([Extension { visitor: 1, minutes: 5 }], [], []))
  day.advance(900)
  expect day.log.map(entry => "{clock(entry.at)} {entry.text}") == [
    "2:00 Ann joined the line for a computer.",
    "2:00 Ann has PC 1 until 2:30.",
    "2:00 Ann asked for 15 min more.",
    "2:00 Ann was given 5 min more.",
    "2:35 Ann’s time at PC 1 ended.",
  ]
}

test "a refusal says what's in the way" {
  expect refusal(afternoon(), :book("Bo", nothing, 0, 860, 30, []))
    == "Ann has PC 1 from 2:00 pm to 2:30 pm."
  expect refusal(afternoon(), :book("Bo", scanner, 0, 900, 30, []))
    == "Bo needs the scanner, and PC 1 can’t offer that."
  expect refusal(afternoon(), :book("Bo", nothing, 0, 1060, 30, []))
    == "Bo’s reservation runs until 6:10 pm, which is past closing."
  expect refusal(afternoon(), :book("Bo", nothing, 0, 1430, 30, []))
    == "That would run past midnight."
  expect refusal(afternoon(), :remove(Visitor { id: 7, name: "Bo" })) == "Bo has already gone."
  expect refusal(afternoon(), :answer([Extension { visitor: 1, minutes: 5 }], [], []))
    == "That request is no longer in the queue."
}

test "no run of commands panics, and the day can always be saved" (steps: List<(Command, u8)>) {
  var day = afternoon()
  for (command, minutes) in steps {
    _ = day.apply(command) catch _ { "" }
    day.advance(min(day.room.now + minutes % 20, 1440))
    expect json.try_decode<Day>(json.encode(day)) == day
  }
}
