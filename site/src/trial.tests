import ./extension { ExtraMinutes }
import ./helpers/samples { plain_pc }
import ./room { OverLimit, Refusal }
import ./schedule { Equipment, Minute }

// Ann (1) has the only computer until 20, and has asked for more. Bo and then Cy are waiting.
fn one_computer(closing: Minute = 200) -> Room {
  var room = Room([plain_pc], closing, 10, 0)
  room.book("Ann", Equipment {}, 0, 0, 20)
  room.join_line("Bo", Equipment {}, 30)
  room.join_line("Cy", Equipment {}, 30)
  room.ask(1, 20, "")
  room
}

fn for_ann(minutes: ExtraMinutes) -> List<Extension> { [Extension { visitor: 1, minutes }] }

fn delayed(room: Room, minutes: ExtraMinutes) -> List<(Text, Int, Int?)> {
  try_out(room, for_ann(minutes)).delays.map(it => (it.waiter.visitor.name, it.from, it.to))
}

test "a delay is passed down the line" {
  expect delayed(one_computer(), 7) == [("Bo", 20, 27), ("Cy", 50, 57)]
}

test "a delay may reach the limit, but not pass it" {
  expect verdict_on(one_computer(), for_ann(10)) == :within_limit
  expect verdict_on(one_computer(), for_ann(11)) == :over_limit
}

test "earlier extensions count toward the limit" {
  var room = one_computer()
  room.grant(for_ann(6))
  expect room.line.map(waiter => waiter.delay) == [6, 6]
  expect verdict_on(room, for_ann(4)) == :within_limit
  expect verdict_on(room, for_ann(5)) == :over_limit
}

test "losing a turn is over the limit, however short the extension" {
  var room = one_computer(closing: 60)
  expect delayed(room, 1) == [("Bo", 20, 21), ("Cy", 50, none)]
  expect verdict_on(room, for_ann(1)) == :over_limit
  expect room.grant(for_ann(1)) fails OverLimit { .. }
  room.grant(for_ann(1), accepted: try_out(room, for_ann(1)).delays)
  expect room.line.map(waiter => waiter.delay) == [1, 10]
}

test "going over the limit takes the librarian's word for that very delay" {
  var room = one_computer()
  shown = try_out(room, for_ann(11)).delays
  expect room.grant(for_ann(11)) fails OverLimit { .. }
  expect room.grant(for_ann(11), accepted: shown[..1]) fails OverLimit { .. }
  expect room.grant(for_ann(12), accepted: shown) fails OverLimit { .. }
  expect room == one_computer()
  room.grant(for_ann(11), accepted: shown)
  expect room.line.map(waiter => waiter.delay) == [11, 11]
}

test "a request is granted only once" {
  var room = one_computer()
  room.grant(for_ann(5))
  expect room.grant(for_ann(5)) fails Refusal.not_asked
  expect room.session_of(1)?.end == 25
}
