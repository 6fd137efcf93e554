import ./helpers/samples { desk, desk_pc, nothing, plain_pc, scanner, scanner_pc, tangled_room }
import ./room { OverLimit }

fn advised(room: Room) -> List<(Int, Int, Seating)> {
  recommend(room).map(it => (it.visitor, it.minutes, it.seating))
}

// Ann (1) and Bo (2) both finish at 20, and Cy is waiting for either computer.
fn both_finishing() -> Room {
  var room = Room([plain_pc, plain_pc], 200, 10, 0)
  room.book("Ann", nothing, 0, 0, 20)
  room.book("Bo", nothing, 1, 0, 20)
  room.join_line("Cy", nothing, 30)
  room
}

test "two extensions that are each harmless aren't both recommended in full" {
  var room = both_finishing()
  room.ask(2, 30, "")
  room.ask(1, 30, "")
  expect room.requests.all(it => verdict_on(room, [it.in_full(:stay)]) == :harmless)
  expect advised(room) == [(2, 30, :stay), (1, 10, :stay)]
}

test "asking again and again doesn't get around the limit" {
  var room = both_finishing()
  room.ask(2, 60, "")
  room.grant(recommend(room))
  var granted = List<Int>()
  for _ in 0..4 {
    room.ask(1, 4, "")
    granted.push(recommend(room).sum(it => it.minutes))
    room.grant(recommend(room))
    room.withdraw_request(1)
  }

  expect granted == [4, 4, 2, 0]
  expect room.line[0].delay == 10
}

test "a seat change that delays nobody beats a delay that's within the limit" {
  var room = Room([scanner_pc, plain_pc], 200, 10, 0)
  room.book("Ann", nothing, 0, 0, 20)
  room.ask(1, 10, "")
  expect advised(room) == [(1, 10, :stay)]
  room.join_line("Bo", scanner, 30)
  expect advised(room) == [(1, 10, :continue_on(1))]
}

test "a shorter time elsewhere beats declining" {
  var room = Room([plain_pc, plain_pc], 200, 10, 0)
  room.book("Ann", nothing, 0, 0, 20)
  room.book("Bo", nothing, 0, 20, 60)
  room.book("Cy", nothing, 1, 32, 60)
  room.ask(1, 30, "")
  expect advised(room) == [(1, 10, :continue_on(1))]
}

test "someone who's already over the limit blocks only what would delay them more" {
  var room = Room([scanner_pc, plain_pc], 200, 10, 0)
  room.book("Ann", scanner, 0, 0, 20)
  room.book("Bo", nothing, 1, 0, 20)
  room.join_line("Cy", scanner, 30)
  room.ask(1, 25, "")
  in_full = [room.requests[0].in_full(:stay)]
  room.grant(in_full, accepted: try_out(room, in_full).delays)
  room.ask(1, 5, "")
  room.ask(2, 5, "")
  expect advised(room) == [(2, 5, :stay)]
}

test "a harmless request doesn't lose its seat to an earlier one that has to move" {
  var room = Room([plain_pc, plain_pc], 200, 10, 0)
  room.book("Ann", nothing, 0, 0, 20)
  room.book("Bo", nothing, 1, 0, 20)
  room.book("Cy", nothing, 0, 20, 60)
  room.book("Di", nothing, 1, 35, 60)
  room.ask(1, 15, "")
  expect advised(room) == [(1, 15, :continue_on(1))]
  room.ask(2, 10, "")
  expect advised(room) == [(2, 10, :stay)]
}

test "extensions that keep the limit only if all are granted aren't recommended" {
  var room = tangled_room()
  expect verdict_on(room, room.requests.map(it => it.in_full(:stay))) == :within_limit
  expect advised(room) == [(5, 30, :stay), (7, 30, :stay), (3, 10, :stay), (2, 4, :stay)]

  (third, second) = (Extension { visitor: 3, minutes: 10 }, Extension { visitor: 2, minutes: 10 })
  expect try_out(room, [third, second]).delays.last().map(it => it.minutes(570)) == 45
  expect room.grant([third, second]) fails OverLimit { .. }
  room.grant([third])
  expect room.grant([second]) fails OverLimit { .. }
  expect advised(room).has((2, 4, :stay))
}

test "two recommendations keep the limit when the one between them is declined" {
  var room = Room([plain_pc, desk_pc, desk_pc], 200, 10, 0)
  room.book("Ann", nothing, 0, 0, 20)
  room.book("Bo", nothing, 1, 0, 20)
  room.book("Cy", nothing, 2, 0, 25)
  room.join_line("Di", nothing, 30)
  room.join_line("Ed", desk, 30)
  for visitor in [3, 2, 1] { room.ask(visitor, 10, "") }

  // If Ann stays on and Bo doesn't, Di takes Bo's desk, and Ed has to wait for Cy's.
  without_bo = recommend(room).filter(it => it.visitor != 2)
  expect try_out(room, without_bo).delays.all(it => it.minutes(200) <= 10)
}
