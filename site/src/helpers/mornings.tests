// Builds a morning on a new Today desk at 9:00, where PC 1 has the scanner, PC 2 has the adjustable
// desk, and the limit is 10. Computers go by the numbers that the page shows.
import json
import ../commands { Command }
import ../correction { Correction }
import ../day { Day }
import ../extension { Extension, ExtraMinutes, Seating }
import ../forecast { SessionMinutes }
import ../impact
import ../schedule { Booking, Equipment, Minute, Visitor }
import ../today { SavedDay }
import ../trial { delays_from }
import ../words { clock, pc }
import ./device { at }
import ./samples { scanner }

pub fn am(hour: Int, minute: Int) -> Minute { hour * 60 + minute }

pub fn morning() -> Day { today.unused().as_of(at(9, 0)) }

pub fn seat(edit day: Day, name: Str, number: Int, until: Minute, needs: Equipment = Equipment {}) {
  reserve(edit day, name, number, day.room.now, until, needs: needs)
}

pub fn reserve(
  edit day: Day,
  name: Str,
  number: Int,
  from: Minute,
  to: Minute,
  needs: Equipment = Equipment {},
) {
  day.room.book(name, needs, number - 1, from, to)
}

pub fn take_the_rest(edit day: Day) {
  for number in [2, 4, 5, 6] { seat(edit day, "User {number}", number, am(10, 30)) }
}

pub fn join(edit day: Day, name: Str, minutes: SessionMinutes, needs: Equipment = Equipment {}) {
  _ = day.apply(:join(name, needs, minutes))
}

pub fn ask(edit day: Day, name: Str, minutes: ExtraMinutes) {
  _ = day.apply(:ask(bookings_of(day, name)[0].visitor.id, minutes, ""))
}

pub fn give_time_at(edit day: Day, name: Str, minutes: ExtraMinutes, number: Int) {
  ask(edit day, name, minutes)
  visitor = bookings_of(day, name)[0].visitor.id
  extension = Extension { visitor, minutes, seating: Seating.continue_on(number - 1) }
  _ = day.apply(:grant_anyway(extension, delays_from(day.room, [extension])))
}

pub fn person(day: Day, name: Str) -> Visitor {
  everyone = day.room.schedule.bookings.map(it => it.visitor) + day.room.line.map(it => it.visitor)
  everyone.first_where(it => it.name == name) else panic("nobody has that name")
}

// Returns what the log says.
pub fn correct(edit day: Day, name: Str, to: Text? = none, needs: Equipment? = none) -> Text {
  was = person(day, name)
  correction = Correction { was, name: to else was.name, needs: needs else was.needs }
  day.apply(:correct(correction, impact.of_correction(day.room, correction).delays))
}

// Why the command is refused. This also expects that it changes nothing.
pub fn refusal(day: Day, command: Command) -> Text {
  var tried = copy day
  message = tried.apply(command) catch problem { problem.message }
  expect tried == day
  message
}

// Ann needs the scanner and has PC 1 until 10:00, and Bo waits for 30 minutes with it.
pub fn bo_waits_for_the_scanner() -> Day {
  var day = morning()
  seat(edit day, "Ann", 1, am(10, 0), needs: scanner)
  join(edit day, "Bo", 30, needs: scanner)
  day
}

// Ann has PC 1, Cy has PC 3, the rest are taken, and Bo waits for 30 minutes with the scanner.
pub fn bo_waits_for_ann(ann_until: Minute, cy_until: Minute) -> Day {
  var day = morning()
  seat(edit day, "Ann", 1, ann_until)
  seat(edit day, "Cy", 3, cy_until)
  take_the_rest(edit day)
  join(edit day, "Bo", 30, needs: scanner)
  day
}

pub fn bookings_of(day: Day, name: Str) -> List<Booking> {
  day.room.schedule.bookings.filter(it => it.visitor.name == name)
}

// Where and when this person is booked.
pub fn places(day: Day, name: Str) -> List<Text> {
  bookings_of(day, name).map(it => "{pc(it.computer)} {clock(it.start)}–{clock(it.end)}")
}

pub fn saved(day: Day) -> Text { json.encode(SavedDay { date: at(9, 0).date, day }) }
