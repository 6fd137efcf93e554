import ./helpers/samples { nothing, plain_pc, scanner, scanner_pc }

// Ann has the plain computer until 20, and Bo has the scanner until 40.
fn full_room() -> Room {
  var room = Room([plain_pc, scanner_pc], 100, 15, 0)
  room.book("Ann", nothing, 0, 0, 20)
  room.book("Bo", scanner, 1, 0, 40)
  room
}

fn told(happenings: [(Minute, Happening)]) -> List<Text> {
  happenings.map(((at, happening)) => match happening {
    :began(booking) => "{at} {booking.visitor.name} began at {booking.computer}"
    :ended(booking) => "{at} {booking.visitor.name} ended"
    :lapsed(request) => "{at} {request.visitor.name} lapsed"
    :turned_away(waiter) => "{at} {waiter.visitor.name} turned away"
  })
}

test "as time passes, sessions end and the line is seated" {
  var room = full_room()
  room.join_line("Cy", scanner, 30)
  room.join_line("Di", nothing, 15)
  room.book("Ed", nothing, 0, 35, 60)
  expect room.advance(19).is_empty()
  expect told(room.advance(39))
    == ["20 Ann ended", "20 Di began at 0", "35 Di ended", "35 Ed began at 0"]
  expect room.line.map(waiter => waiter.visitor.name) == ["Cy"]
}

test "a request lapses with its session" {
  var room = full_room()
  room.ask(1, 10, "")
  room.ask(2, 10, "")
  expect told(room.advance(25)) == ["20 Ann ended", "20 Ann lapsed"]
  expect room.requests.map(request => request.visitor.name) == ["Bo"]
}

test "only someone at a computer can ask, and only once at a time" {
  var room = full_room()
  room.book("Ed", nothing, 0, 35, 60)
  expect room.ask(3, 10, "") fails Refusal.not_at_a_computer
  room.ask(1, 10, "")
  expect room.ask(1, 5, "") fails Refusal.already_asked
  room.remove(1)
  expect room.requests.is_empty() and room.session_of(1) is none
}

test "whoever is still waiting at closing is turned away, and nobody else can join" {
  var room = full_room()
  room.join_line("Cy", Equipment { adjustable_desk: true }, 30)
  expect told(room.advance(120)).last() == "100 Cy turned away"
  expect room.join_line("Di", nothing, 30) fails Refusal.closed
}

test "time never goes back, and the past can't be booked" {
  var room = full_room()
  _ = room.advance(30)
  _ = room.advance(10)
  expect room.now == 30
  expect room.book("Ed", nothing, 0, 29, 60) fails Refusal.in_the_past
}

test "the room can't be rearranged from under someone" {
  var room = full_room()
  expect room.rearrange([plain_pc, plain_pc], 100, 5) fails
  expect room.rearrange([plain_pc, scanner_pc], 39, 5) fails
  expect room == full_room()
}

// Ann (1) and Bo (2) have both asked, Cy (3) and Di (4) are waiting, and Ed (5) has a reservation.
fn crowded_room() -> Room {
  var room = Room([plain_pc, plain_pc], 100, 15, 0)
  room.book("Ann", nothing, 0, 0, 20)
  room.book("Bo", nothing, 1, 0, 40)
  room.join_line("Cy", nothing, 30)
  room.join_line("Di", nothing, 30)
  room.book("Ed", nothing, 0, 30, 60)
  room.ask(1, 10, "")
  room.ask(2, 10, "")
  room
}

fn is_read_with(from: Str, to: Str) -> Bool {
  saved = json.encode(crowded_room())
  if not saved.contains(from) { panic("the saved room has no {from}") }
  json.try_decode<Room>(saved.replace(from, to)) is not none
}

test "a saved room that muddles its people isn't read" {
  (ann, bo, ed) = (`"id":1,"name":"Ann"`, `"id":2,"name":"Bo"`, `"id":5,"name":"Ed"`)

  // The booking at 30 could be Ann's, but Bo is still at the other computer then.
  expect is_read_with(ed, ann) and not is_read_with(ed, bo)

  // Di has Cy's id, and then Ann's, and then the next newcomer's.
  for id in [3, 1, 6] { expect not is_read_with(`"id":4,`, "\"id\":{id},") }

  // Someone who isn't at a computer has asked, and then Bo has asked twice.
  asker = `"requests":[{"visitor":{`
  expect not is_read_with(asker + ann, asker + ed) and not is_read_with(asker + ann, asker + bo)

  // A count in credit would let the advice go over the limit.
  expect not is_read_with(`"delay":0`, `"delay":-1`)
}

test "when someone leaves, everyone else keeps their booking, place and request" {
  var room = crowded_room()
  room.remove(1)
  room.remove(3)
  expect room.schedule.bookings.map(it => it.visitor.name) == ["Bo", "Ed"]
  expect room.line.map(it => it.visitor.name) == ["Di"]
  expect room.requests.map(it => it.visitor.name) == ["Bo"]
}
