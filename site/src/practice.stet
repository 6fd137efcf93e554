// A made-up afternoon to practice on. It opens with three requests, and more people come as its
// clock is moved on.
import ./commands { Command, Problem }
import ./day { Day }
import ./extension { Extension, ExtraMinutes }
import ./forecast { SessionMinutes }
import ./room { Room }
import ./schedule { Computer, Equipment, Minute }
import ./trial { delays_from }

const any_computer = Equipment {}
const scanner = Equipment { scanner: true }
const desk = Equipment { adjustable_desk: true }

type Scene =
  | books(name: Text, needs: Equipment, computer: Size, start: Minute, minutes: SessionMinutes)
  | arrives(name: Text, needs: Equipment, minutes: SessionMinutes)
  | asks(name: Text, minutes: ExtraMinutes, reason: Text)
  | is_given(name: Text, minutes: ExtraMinutes)

fn pm(hour: Int, minute: Int) -> Minute { (hour + 12) * 60 + minute }

const script: List<(Minute, Scene)> = [
  (pm(2, 25), :books("Maya", any_computer, 0, pm(2, 25), 60)),
  (pm(2, 25), :books("Grace", any_computer, 2, pm(3, 40), 60)),
  (pm(2, 25), :books("Omar", any_computer, 3, pm(3, 50), 45)),
  (pm(2, 25), :books("Ingrid", scanner, 0, pm(4, 10), 30)),
  (pm(2, 28), :books("Priya", any_computer, 1, pm(2, 28), 60)),
  (pm(2, 30), :books("Walter", any_computer, 2, pm(2, 30), 60)),
  (pm(2, 40), :books("Dev", any_computer, 3, pm(2, 40), 45)),
  (pm(2, 45), :books("Harold", desk, 4, pm(2, 45), 60)),
  (pm(2, 55), :books("Jun", any_computer, 5, pm(2, 55), 60)),
  (pm(3, 2), :arrives("Tom", scanner, 30)),
  (pm(3, 6), :arrives("Luis", any_computer, 45)),
  (pm(3, 9), :asks("Priya", 4, "Printing a boarding pass")),
  (pm(3, 10), :is_given("Priya", 4)),
  (pm(3, 12), :arrives("Edith", desk, 30)),
  (pm(3, 15), :arrives("Noor", any_computer, 30)),
  (pm(3, 17), :asks("Maya", 20, "Halfway through a job application")),
  (pm(3, 18), :asks("Walter", 15, "Benefits form keeps timing out")),
  (pm(3, 19), :asks("Priya", 20, "Now the visa form too")),
  (pm(3, 30), :arrives("Sam", any_computer, 30)),
  (pm(3, 35), :asks("Harold", 10, "Writing to his granddaughter")),
  (pm(3, 45), :asks("Jun", 25, "Essay is due at five")),
  (pm(3, 50), :asks("Tom", 10, "Six more pages to scan")),
  (pm(4, 0), :arrives("Beatriz", scanner, 20)),
  (pm(4, 10), :asks("Luis", 30, "Video interview is running late")),
  (pm(4, 25), :asks("Omar", 20, "Housing application")),
  (pm(4, 30), :asks("Grace", 30, "Tax return")),
  (pm(4, 50), :arrives("Felix", any_computer, 60)),
  (pm(5, 40), :asks("Felix", 20, "Nearly finished his CV")),
]

pub fn afternoon() -> Day {
  equipment = [scanner, any_computer, any_computer, any_computer, desk, any_computer]
  computers = equipment.map(it => Computer { equipment: it })
  var day = Day { room: Room(computers, pm(6, 0), 10, pm(2, 0)) }
  play(edit day, pm(3, 20))
  day
}

pub fn play(edit day: Day, until: Minute) {
  from = day.room.now
  for (at, scene) in script {
    if not (from < at <= until) { continue }
    day.advance(at)

    // The librarian may have changed the room so that a scene can't happen, and then it's skipped.
    command = command_for(day, scene) else continue
    _ = day.apply(command) catch _ { continue }
  }

  day.advance(until)
}

// The script knows people by the names that they came with, so this notes those.
pub fn apply(edit day: Day, command: Command) -> Text fails Problem {
  was = if command is :correct(correction, _) { day.room.visitor(correction.was.id) } else { none }
  news = day.apply(command)
  if was is some(visitor) { day.originals.push(visitor) }
  news
}

// When someone is next due to ask for more time.
pub fn next_request(now: Minute) -> Minute? {
  script.first_where(((at, scene)) => at > now and scene is :asks(_, _, _))?.0
}

fn command_for(day: Day, scene: Scene) -> Command? {
  match scene {
    :books(name, needs, computer, start, minutes) =>
      :book(name, needs, computer, start, minutes, [])
    :arrives(name, needs, minutes) => :join(name, needs, minutes)
    :asks(name, minutes, reason) => :ask(try id_of(day, name), minutes, reason)
    :is_given(name, minutes) => {
      granted = [Extension { visitor: try id_of(day, name), minutes }]
      :answer(granted, [], delays_from(day.room, granted))
    }
  }
}

fn id_of(day: Day, name: Str) -> Int? {
  day.room.schedule.bookings
    .map(
      booking => day.originals.first_where(it => it.id == booking.visitor.id) else booking.visitor
    )
    .first_where(visitor => visitor.name == name)?.id
}
