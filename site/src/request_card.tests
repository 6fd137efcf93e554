import json
import test_tabs { css, open_tab }
import ./day { Day }
import ./helpers/reading { askers, facts, has_block }
import ./helpers/samples { both_asking, plain_pc }
import ./room { Room }
import ./schedule { Equipment }

with test_tabs

test "each request shows what's harmless, who'd be delayed, and whether seats solve it" {
  tab = open_tab("/")
  expect askers(tab) == ["Maya", "Walter", "Priya"]
  expect tab.texts(css(".where"))[0] == "PC 1 until 3:25 · 5 min left"

  expect facts(tab, "Maya") == [
    "None at PC 1",
    "Would delay Tom (from 1 min). Over 45 min would run into Ingrid’s reservation at 4:10.",
    "Solves it: Maya moves to PC 4 at 3:25.",
    "Grant all 20 min, if Maya moves to PC 4 at 3:25.",
  ]
  expect facts(tab, "Walter") == [
    "10 min at PC 3",
    "Would run into Grace’s reservation at 3:40.",
    "Solves it: Walter moves to PC 4 at 3:30.",
    "Shorten to 10 min, to leave room for Maya’s request.",
  ]

  // From 14 minutes on, Luis takes the adjustable desk at 3:45, which Edith is waiting for.
  expect facts(tab, "Priya") == [
    "None at PC 2",
    "Would delay Luis (from 1 min), Edith (from 14 min).",
    "Wouldn’t solve it.",
    "Shorten to 6 min, to keep everyone within the limit.",
  ]
}

test "granting one request changes the seats, and what's said of the others" {
  tab = open_tab("/")
  tab.click("Grant 20 min to Maya")
  expect tab.is_visible("Maya was given 20 min more. Maya moves to PC 4 at 3:25.")
  expect has_block(tab, "Maya moves to PC 4, 3:25–3:45")
  expect facts(tab, "Walter")[2..]
    == ["Wouldn’t solve it.", "Shorten to 10 min, since the computer is booked."]
}

test "declining leaves the session as it was" {
  tab = open_tab("/")
  tab.click("Decline Walter’s request")
  expect askers(tab) == ["Maya", "Priya"] and has_block(tab, "Walter is at PC 3, to 3:30")
}

test "all the advice can be followed at once" {
  tab = open_tab("/")
  tab.click("Answer all 3 as advised")
  expect tab.is_visible("Nobody is asking for more time.")
  expect has_block(tab, "Walter is at PC 3, to 3:40")
    and has_block(tab, "Priya is at PC 2, to 3:38")
  expect has_block(tab, "Luis is expected at PC 2, 3:38–4:23")
}

test "a request that isn't answered in time lapses" {
  tab = open_tab("/")
  tab.click("+5 min")
  expect askers(tab) == ["Walter", "Priya"]
}

test "the button for all of the advice names someone whom no one card would delay" {
  tab = open_tab("/")
  tab.store(:local, "practice", json.encode(Day { room: both_asking() }))
  expect tab.texts(css(".request .consequences")) == List.filled(2, "10 min delays nobody.")
  expect tab.has_text(css(".all"), "Cy waits 10 min longer: 8:20 → 8:30.")
  tab.click("Answer all 2 as advised")
  expect tab.texts(css(".allowance")) == ["10 of 10 min"]
}

test "the heading has where someone is now, and where they're still to move to" {
  tab = open_tab("/")
  tab.click("Grant 20 min to Maya")
  tab.click("New request")
  tab.type("Who", "Maya, at PC 1 until 3:25")
  tab.click("Add to the queue")
  heading = css("[aria-label='Maya’s request'] .where")
  expect tab.texts(heading) == ["PC 1 until 3:25, then PC 4 until 3:45 · 25 min left"]

  // If she takes that seat now, there's no move to come.
  tab.click("Maya is at PC 1, to 3:25")
  tab.click("Move…")
  tab.click("Swap with Dev at PC 4")
  tab.click("Move")
  expect tab.texts(heading) == ["PC 4 until 3:45 · 25 min left"]
  tab.click("Undo")
  tab.click("+5 min")
  expect tab.texts(heading) == ["PC 4 until 3:45 · 20 min left"]
}

// Ann's computer is the first to come free, and another does every two minutes. Each person in the
// line is delayed two minutes after the one ahead.
fn ann_delays(count: Size) -> Day {
  var room = Room(List.filled(count, plain_pc), 1200, 10, 480)
  for pc in 0..count {
    room.book(if pc == 0 { "Ann" } else { "Al" }, Equipment {}, pc, 480, 500 + 2 * pc)
  }

  for place in 1..=count { room.join_line("W{place}", Equipment {}, 240) }
  room.ask(1, 30, "")
  Day { room }
}

test "“Any longer” names the five who'd be delayed soonest, and opens the rest" {
  five = "Would delay W1 (from 1 min), W2 (from 3 min), W3 (from 5 min), W4 (from 7 min), W5 (from 9 min)"
  tab = open_tab("/")
  tab.store(:local, "practice", json.encode(ann_delays(5)))
  expect facts(tab, "Ann")[1] == "{five}."
  tab.store(:local, "practice", json.encode(ann_delays(7)))
  expect facts(tab, "Ann")[1] == "{five} and 2 more. Show all 7"
  tab.click("Show all 7")
  expect facts(tab, "Ann")[1] == "{five}, W6 (from 11 min), W7 (from 13 min). Show fewer"
  tab.click("Show fewer")
  expect facts(tab, "Ann")[1] == "{five} and 2 more. Show all 7"
}
