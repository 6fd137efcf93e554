import ./helpers/samples { nothing, plain_pc, scanner, scanner_pc }

// Ann (1) has the scanner until 20, though she doesn't need it, and Bo (2) is next to her until 26.
fn two_computers() -> Room {
  var room = Room([scanner_pc, plain_pc], 200, 10, 0)
  room.book("Ann", nothing, 0, 0, 20)
  room.book("Bo", nothing, 1, 0, 26)
  room.ask(1, 15, "")
  room
}

fn at_risk(room: Room) -> List<(Text, Int)> {
  outlook(room, 1, :stay).at_risk.map(it => (it.visitor.name, it.minutes))
}

test "with nobody waiting, the whole hour is harmless" {
  found = outlook(two_computers(), 1, :stay)
  expect found.longest_harmless == 60 and found.at_risk.is_empty() and found.obstacle is none
}

test "a reservation ends the harmless stretch without delaying anyone" {
  var room = two_computers()
  room.book("Cy", nothing, 0, 28, 60)
  found = outlook(room, 1, :stay)
  expect (found.longest_harmless, found.longest_possible()) == (8, 8)
  expect found.obstacle is some(:booked(_)) and found.at_risk.is_empty()
  expect solutions(room, room.requests[0]) == [:move_reservation(3, 1), :swap_with(2)]
}

test "each person is listed with the shortest extension that delays them" {
  var room = two_computers()
  room.join_line("Cy", nothing, 30)
  room.join_line("Di", nothing, 30)
  room.join_line("Ed", nothing, 30)

  // From 7 minutes on, Cy takes Bo's computer at 26, and Di waits for Ann's instead.
  expect at_risk(room) == [("Cy", 1), ("Ed", 1), ("Di", 7)]
  expect outlook(room, 1, :stay).longest_harmless == 0
  expect solutions(room, room.requests[0]).is_empty()
}

test "moving off the scanner solves it for someone who's waiting to scan" {
  var room = two_computers()
  room.join_line("Cy", scanner, 30)
  room.remove(2)
  verdicts = outlook(room, 1, :stay).verdicts
  expect (verdicts[9], verdicts[10]) == (:within_limit, :over_limit)
  expect solutions(room, room.requests[0]) == [:continue_on(1)]
  expect outlook(room, 1, :continue_on(1)).longest_harmless == 60
}
