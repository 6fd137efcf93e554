// The largest room that the settings allow, with a long line and many requests.
import json
import test_tabs { css, open_tab }
import ./day { Day }
import ./helpers/clicking { choose_for_computer }
import ./helpers/device { FakeDevice, at }
import ./helpers/reading { askers, facts, turns }
import ./room { Room }
import ./schedule { Computer, Equipment }
import ./today { SavedDay }
import ./wall_clock { DeviceClock }

fn equipment(number: Int) -> Equipment {
  Equipment { scanner: number % 8 == 0, adjustable_desk: number % 8 == 3 }
}

fn large_room() -> Room {
  var room = Room(List.filled_by(24, it => Computer { equipment: equipment(it) }), 1200, 10, 900)
  for pc in 0..24 {
    room.book("Seated {pc}", Equipment {}, pc, 900, 905 + pc * 7 % 50)
  }

  for pc in 0..24 by 2 {
    room.book("Reserved {pc}", Equipment {}, pc, 960 + pc * 3, 1080)
  }

  for place in 0..30 {
    room.join_line("Waiting {place}", equipment(place), 30 + place % 3 * 15)
  }

  for visitor in 1..=8 { room.ask(visitor, 30, "") }
  room
}

test "a large, crowded room is drawn in full, and its advice keeps the limit" with test_tabs {
  set_time_limit(120s)
  tab = open_tab("/")
  tab.store(:local, "practice", json.encode(Day { room: large_room() }))
  expect tab.count(css(".request")) == 8 and tab.count(css(".block")) == 24 + 12 + 30
  tab.type("Minutes for Seated 1", "25")
  tab.click("Answer all 8 as advised")
  expect tab.count(css(".request")) == 0 and tab.count(css(".allowance.over")) == 0
}

test "it has a suggestion, and anyone in it can be moved or rehoused" with test_tabs {
  set_time_limit(120s)
  tab = open_tab("/")
  tab.store(:local, "practice", json.encode(Day { room: large_room() }))
  tab.hover(css(".suggestion"))
  tab.click("Make this move")
  expect tab.count(css(".request")) == 8 and tab.count(css(".block")) == 24 + 12 + 30
  expect tab.texts(css(".allowance")).all(it => it == "0 of 10 min")
  tab.click("Undo")

  tab.click("Seated 0 is at PC 1, to 3:05")
  tab.click("Move…")
  expect tab.count(css(".choice")) == 23
  tab.click("Cancel")
  choose_for_computer(tab, 1, "Out of order…")
  tab.click("Put out of order")
  expect tab.texts(css(".who b"))[0] == "Seated 0" and tab.count(css(".block")) == 24 + 12 + 30
}

test "anyone in it can be corrected, however many turns that changes" with test_tabs {
  set_time_limit(120s)
  tab = open_tab("/")
  tab.store(:local, "practice", json.encode(Day { room: large_room() }))
  was = turns(tab)
  tab.click("Edit Waiting 1…")
  tab.type("Name", "Corrected")
  tab.click("The scanner")
  tab.click("The adjustable desk")
  named = tab.count(css(".impact .gain, .impact .delay"))
  tab.click("Save")
  now = turns(tab)
  expect named > 10 and tab.texts(css(".who b"))[1] == "Corrected" and now[1] == "No turn today"
  expect named == List.filled_by(30, it => was[it][..4] != now[it][..4]).count(it => it)
  expect tab.count(css(".request")) == 8
  expect tab.texts(css(".allowance")).all(it => it == "0 of 10 min")
}

test "on the real desk, its settings name the whole line, and can be undone until it's too late"
    with test_tabs, DeviceClock = FakeDevice() {
  set_time_limit(120s)
  DeviceClock.set(at(15, 0))
  var room = Room(List.filled(24, Computer {}), 1200, 10, 900)
  for pc in 0..24 { room.book("Seated {pc}", Equipment {}, pc, 900, 930) }
  for place in 0..30 { room.join_line("Waiting {place}", Equipment {}, 30) }
  tab = open_tab("/")
  tab.store(:local, "today", json.encode(SavedDay { date: at(15, 0).date, day: Day { room } }))
  tab.click("Today")
  tab.click("Room settings")
  tab.type("Closing time", "15:35")
  expect tab.count(css("dialog .alert li")) == 30
  tab.click("Save")
  expect tab.count(css(".turn.danger")) == 30
  DeviceClock.set(at(15, 29))
  tab.click("Undo")
  expect tab.count(css(".turn.danger")) == 0
  DeviceClock.set(at(15, 30))
  tab.click("Redo")
  expect tab.count(css(".turn")) == 6 and tab.count(css(".turn.danger")) == 0
}

test "a ninth request waits for its advice, and isn't declined with the first eight"
    with test_tabs {
  var room = Room(List.filled(9, Computer {}), 1200, 10, 900)
  for pc in 0..9 {
    room.book("Seated {pc}", Equipment {}, pc, 900, 930)
    room.ask(pc + 1, 5, "")
  }

  tab = open_tab("/")
  tab.store(:local, "practice", json.encode(Day { room }))
  expect facts(tab, "Seated 7")[3] == "Grant all 5 min."
  expect facts(tab, "Seated 8")[3] == "None yet. It comes as the requests above are answered."
  expect tab.count(css("[aria-label='Seated 8’s request'] .primary")) == 0
  tab.click("Answer the first 8 as advised")
  expect askers(tab) == ["Seated 8"] and facts(tab, "Seated 8")[3] == "Grant all 5 min."
}
