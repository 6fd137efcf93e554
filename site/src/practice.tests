import ./advice { recommend }
import ./words

test "the afternoon opens with a seat change, a reservation and a waiter who's near the limit" {
  room = afternoon().room
  advised = recommend(room).map(it => "{it.minutes}: {words.seating(room.schedule, it)}")
  expect advised
    == ["20: Maya moves to PC 4 at 3:25", "10: Walter stays at PC 3", "6: Priya stays at PC 2"]
  expect room.line.map(it => (it.visitor.name, it.delay))
    == [("Tom", 0), ("Luis", 4), ("Edith", 0), ("Noor", 0)]
}

test "following the advice until closing keeps everyone within the limit" {
  var day = afternoon()
  for minute in day.room.now..=pm(6, 0) {
    play(edit day, minute)
    advice = recommend(day.room)
    _ = day.apply(:answer(advice, [], delays_from(day.room, advice)))
    expect day.room.line.all(waiter => waiter.delay <= 10)
  }

  expect day.room.schedule.bookings.is_empty() and day.room.requests.is_empty()
}
