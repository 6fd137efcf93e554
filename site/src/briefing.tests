import ./advice { recommend }
import ./extension { ExtraMinutes }
import ./helpers/samples { nothing, plain_pc, scanner, scanner_pc }
import ./room { Limit }
import ./schedule { Equipment, Minute }

// What Ann's card says is harmless, what a longer extension does, and the advice.
fn card(room: Room) -> List<Text> {
  briefing = briefings(room, recommend(room))[0]
  [briefing.harmless_words(room), briefing.longer_words(room), briefing.advice_words(room)]
}

fn ann_asks_for_an_hour(computers: Size, closing: Minute) -> Room {
  var room = Room(List.filled(computers, plain_pc), closing, 0, 0)
  room.book("Ann", nothing, 0, 0, 20)
  room.ask(1, 60, "")
  room
}

test "a card says from which minute someone is delayed" {
  for spare in 1..60 {
    // Past the spare minutes, Bo takes Al's computer, and it's Cy who waits for Ann's.
    var room = ann_asks_for_an_hour(2, 300)
    room.book("Al", nothing, 1, 0, 20 + spare)
    room.join_line("Bo", nothing, 240)
    room.join_line("Cy", nothing, 30)
    expect card(room)[1] == "Would delay Bo (from 1 min), Cy (from {spare + 1} min)."
  }
}

test "a card gives every minute up to a reservation, and no more" {
  for spare in 1..60 {
    var room = ann_asks_for_an_hour(1, 300)
    room.book("Bo", nothing, 0, 20 + spare, 200)
    expect card(room) == [
      "{spare} min at PC 1",
      "Would run into Bo’s reservation at {words.clock(20 + spare)}.",
      "Shorten to {spare} min, since the computer is booked.",
    ]
  }
}

test "a card gives every minute up to closing, and no more" {
  for spare in 1..60 {
    expect card(ann_asks_for_an_hour(1, 20 + spare)) == [
      "{spare} min at PC 1",
      "Would run past closing at {words.full_clock(20 + spare)}.",
      "Shorten to {spare} min, since the room is closing.",
    ]
  }
}

// Ann and Bo have the two scanners until 20, and Cy is waiting for either. Ann is advised to stay
// on, so Bo is advised to move. This gives what Bo's card says of seats, and its advice.
fn bo_asks_second(minutes: ExtraMinutes) -> List<Text> {
  var room = Room([scanner_pc, scanner_pc, plain_pc], 300, 0, 0)
  room.book("Ann", nothing, 0, 0, 20)
  room.book("Bo", nothing, 1, 0, 20)
  for pc in 0..2 { room.book("Di", scanner, pc, 45, 100) }
  room.book("Ed", nothing, 2, 30, 100)
  room.join_line("Cy", scanner, 15)
  room.ask(1, 25, "")
  room.ask(2, minutes, "")
  briefing = briefings(room, recommend(room))[1]
  [briefing.seats_words(room), briefing.advice_words(room)]
}

test "a move that's advised isn't said to be needless" {
  expect bo_asks_second(10)
    == ["Only to leave room for Ann’s request.", "Grant all 10 min, if Bo moves to PC 3 at 12:20."]
}

test "a move isn't said to help someone who could have longer where they are" {
  expect bo_asks_second(30) == [
    "Wouldn’t solve it, but leaves room for Ann’s request.",
    "Shorten to 10 min, if Bo moves to PC 3 at 12:20.",
  ]
}

// Ann, Bo and Cy each want 10 minutes more, and have someone waiting for their scanner. This gives
// the advice for each, with that many computers to spare.
fn three_ask(spare: Size, limit: Limit) -> List<Text> {
  var room = Room(List.filled(3, scanner_pc) + List.filled(spare, plain_pc), 300, limit, 0)
  for pc, name in ["Ann", "Bo", "Cy"] {
    room.book(name, nothing, pc, 0, 20)
    room.ask(pc + 1, 10, "")
  }

  for _ in 0..3 { room.join_line("Di", scanner, 30) }
  briefings(room, recommend(room)).map(it => it.advice_words(room))
}

test "whatever is advised in place of a solution, the card says whose request has that" {
  expect three_ask(1, 10) == [
    "Grant all 10 min, if Ann moves to PC 4 at 12:20.",
    "Grant all 10 min without changing seats, to leave room for Ann’s request.",
    "Grant all 10 min without changing seats, to leave room for Ann’s request.",
  ]
  expect three_ask(1, 4)[1] == "Shorten to 4 min, to leave room for Ann’s request."
  expect three_ask(2, 0)[1..] == [
    "Grant all 10 min, if Bo moves to PC 5 at 12:20, to leave room for Ann’s request.",
    "Decline, to leave room for Ann’s and Bo’s requests.",
  ]
}

test "requests that are only in the way together are all named, and no other is" {
  // Di can have any one of the three scanners.
  var room = Room([plain_pc] + List.filled(3, scanner_pc), 300, 0, 0)
  for pc, name in ["Al", "Ann", "Bo", "Cy"] {
    room.book(name, if pc == 0 { nothing } else { scanner }, pc, 0, 20)
    room.ask(pc + 1, 10, "")
  }

  room.join_line("Di", scanner, 30)
  expect briefings(room, recommend(room))[3].advice_words(room)
    == "Decline, to leave room for Ann’s and Bo’s requests."
}
