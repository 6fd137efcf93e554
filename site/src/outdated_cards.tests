// A card can be out of date when it's clicked, if another tab or the clock has changed the room.
import json
import test_tabs { BrowserTab, css, open_tab }
import time
import ./commands { Problem }
import ./day { Day }
import ./extension { Extension }
import ./helpers/clicking { open_on_today }
import ./helpers/device { FakeDevice }
import ./helpers/mornings { ask, bo_waits_for_the_scanner, correct }
import ./helpers/other_tab { pass_day_on, pass_on, two_tabs }
import ./helpers/reading { askers, facts, turns }
import ./helpers/samples { both_asking, tangled_room }
import ./room { Room }
import ./schedule { Equipment }
import ./today { SavedDay, WallTime }
import ./trial { delays_from }
import ./wall_clock { DeviceClock }

fn two_tabs_in(room: Room) -> (BrowserTab, BrowserTab) {
  (tab, other) = two_tabs(desk: :practice)
  for each_tab in [tab, other] {
    each_tab.store(:local, "practice", json.encode(Day { room }))
  }

  (tab, other)
}

fn beyond_the_limit(name: Str) -> Text {
  "The room has just changed, and that would now delay {name} beyond the limit. Nothing was granted."
}

test "the advice is worked out again after each answer" with test_tabs {
  tab = open_tab("/")
  tab.store(:local, "practice", json.encode(Day { room: tangled_room() }))
  expect tab.texts(css(".advice"))[..3]
    == ["Grant all 30 min.", "Grant all 30 min.", "Grant all 10 min."]
  expect tab.value("Minutes for Visitor 2") == "4"
  tab.click("Decline Visitor 7’s request")
  tab.click("Decline Visitor 3’s request")
  expect facts(tab, "Visitor 2")[3] == "Grant all 10 min."
  tab.click("Undo")
  tab.click("Grant 10 min to Visitor 3")
  expect facts(tab, "Visitor 2")[3] == "Shorten to 4 min, to keep everyone within the limit."
}

test "a card that another tab's grant has overtaken can't go over the limit" with test_tabs {
  (tab, other) = two_tabs_in(tangled_room())
  tab.type("Minutes for Visitor 2", "10")
  other.click("Grant 10 min to Visitor 3")
  pass_on(other, tab, desk: :practice, is_heard: false)
  tab.click("Grant 10 min to Visitor 2")
  expect tab.is_visible(beyond_the_limit("Visitor 13")) and tab.count(css(".allowance.over")) == 0
  expect facts(tab, "Visitor 2")[3] == "Shorten to 4 min, to keep everyone within the limit."
}

test "nor can all of the advice, once another tab has lowered the limit" with test_tabs {
  (tab, other) = two_tabs(desk: :practice)
  other.click("Room settings")
  other.type("Delay limit", "9")
  other.click("Save")
  pass_on(other, tab, desk: :practice, is_heard: false)
  tab.click("Answer all 3 as advised")
  expect tab.is_visible(beyond_the_limit("Luis")) and askers(tab) == ["Maya", "Walter", "Priya"]
}

test "granting anyway allows only the delays that the card showed" with test_tabs {
  (tab, other) = two_tabs(desk: :practice)
  tab.type("Minutes for Priya", "20")
  other.click("Take Luis out of the line")
  pass_on(other, tab, desk: :practice, is_heard: false)
  tab.click("Grant 20 min anyway to Priya")
  expect tab.is_visible(beyond_the_limit("Noor")) and askers(tab) == ["Maya", "Walter", "Priya"]
  tab.click("Grant 20 min anyway to Priya")
  expect tab.texts(css(".allowance.over")) == ["20 of 10 min"]
}

test "an old card that says it delays nobody can't delay anyone" with test_tabs {
  (tab, other) = two_tabs_in(both_asking())
  other.click("Grant 10 min to Ann")
  pass_on(other, tab, desk: :practice, is_heard: false)
  expect tab.texts(css(".request .consequences")) == List.filled(2, "10 min delays nobody.")
  tab.click("Grant 10 min to Bo")
  expect tab.is_visible(
    "The room has just changed, and that would now delay Cy in a way that wasn’t shown. Nothing was granted."
  )
  expect askers(tab) == ["Bo"] and tab.texts(css(".allowance")) == ["0 of 10 min"]
  expect tab.is_visible("Cy waits 10 min longer: 8:20 → 8:30.")
  tab.click("Grant 10 min to Bo")
  expect tab.texts(css(".allowance")) == ["10 of 10 min"]
}

test "a grant is refused once if someone whom it delays has been renamed since"
    with test_tabs, DeviceClock = FakeDevice() {
  var day = bo_waits_for_the_scanner()
  ask(edit day, "Ann", 10)
  tab = open_on_today(day)
  _ = correct(edit day, "Bo", to: "Beau")
  pass_day_on(day, tab, is_heard: false)
  tab.click("Grant 10 min to Ann")
  expect tab.is_visible(
    "The room has just changed, and that would now delay Beau in a way that wasn’t shown. Nothing was granted."
  )
  expect askers(tab) == ["Ann"] and turns(tab) == ["10:00 at PC 1"]
  tab.click("Grant 10 min to Ann")
  expect tab.texts(css(".who b")) == ["Beau"]
  expect turns(tab) == ["10:10 at PC 1"] and tab.texts(css(".allowance")) == ["10 of 10 min"]
}

test "on the real desk, a grant is judged at the time of the click" {
  date = time.Date.parse("2027-03-01") else panic("it's a date")
  var saved = SavedDay { date, day: Day { room: tangled_room() } }
  (third, second) = (Extension { visitor: 3, minutes: 10 }, Extension { visitor: 2, minutes: 10 })

  shown = delays_from(tangled_room(), [third])

  // Visitor 3's session ends at 8:04.
  var late = copy saved
  expect late.apply(WallTime { date, minute: 484 }, :answer([third], [], shown)) fails Problem {
    message: "That request is no longer in the queue.",
  }

  (before, news) = saved.apply(WallTime { date, minute: 483 }, :answer([third], [], shown))
  expect before.room.now == 483 and news == "Visitor 3 was given 10 min more."
  expect saved.apply(WallTime { date, minute: 485 }, :answer([second], [], [])) fails Problem {
    message: beyond_the_limit("Visitor 13"),
  }
}

test "yesterday's card doesn't answer for someone who has come today" {
  (yesterday, date) = (time.Date.parse("2027-03-01"), time.Date.parse("2027-03-02"))
  var saved = SavedDay { date: yesterday, day: Day { room: both_asking() } }
  now = WallTime { date: date else panic("it's a date"), minute: 480 }
  _ = saved.apply(now, :join("Di", Equipment {}, 20))
  _ = saved.apply(now, :ask(saved.day.room.schedule.bookings[0].visitor.id, 5, ""))
  expect saved.apply(now, :answer([Extension { visitor: 1, minutes: 10 }], [], [])) fails Problem {
    message: "That request is no longer in the queue.",
  }
}
