import test_tabs { css, open_tab }
import ./helpers/reading { askers, facts, has_block, turns }

with test_tabs

test "the page opens on the practice afternoon" {
  tab = open_tab("/")
  expect tab.is_visible("3:20 pm") and tab.is_visible("Closing at 6:00 pm")
}

test "the example in README.md runs as shown" {
  tab = open_tab("/")
  if each(false, true) {
    for label in ["Answer all 3 as advised", "+15 min", "Start over"] { tab.click(label) }
  }

  expect has_block(tab, "Priya is at PC 2, to 3:32")
    and tab.texts(css(".allowance"))[1] == "4 of 10 min"
  expect facts(tab, "Priya") == [
    "None at PC 2",
    "Would delay Luis (from 1 min), Edith (from 14 min).",
    "Wouldn’t solve it.",
    "Shorten to 6 min, to keep everyone within the limit.",
  ]

  tab.type("Minutes for Priya", "10")
  expect tab.is_visible("Grant 10 min anyway") and tab.is_visible("10 min goes over the limit.")
  expect tab.is_visible("Luis waits 10 min longer (14 in all): 3:32 → 3:42.")

  tab.click("Use the advice")
  tab.click("Grant 6 min to Priya")
  expect has_block(tab, "Priya is at PC 2, to 3:38") and turns(tab)[1] == "3:38 at PC 2"
  expect tab.texts(css(".allowance"))[1] == "10 of 10 min"

  tab.click("Undo")
  expect askers(tab) == ["Maya", "Walter", "Priya"]
}

test "with the queue empty, practice can skip to the next request" {
  tab = open_tab("/")
  tab.click("Answer all 3 as advised")
  tab.click("Skip ahead to 3:35")
  expect tab.is_visible("3:35 pm") and askers(tab) == ["Harold"]
}

test "the shortcuts work, but not from inside a form" {
  tab = open_tab("/")
  tab.click("Decline Maya’s request")
  tab.press("a")
  expect tab.is_focused("Name") and tab.value("Name") == ""
  tab.press_in("Cancel", "ctrl+z")
  tab.press("escape")
  expect askers(tab) == ["Walter", "Priya"]
  tab.press("ctrl+z")
  expect askers(tab) == ["Maya", "Walter", "Priya"]
  tab.press("?")
  expect tab.texts(css("dialog h2")) == ["How it works"]
}

test "the page fits a phone" {
  tab = open_tab("/")
  tab.resize(360, 740)
  expect not tab.overflows_horizontally(css("html"))
  tab.click("Room settings")
  expect not tab.overflows_horizontally(css("dialog"))
}

test "no way of clicking around breaks the page" {
  set_time_limit(120s)
  tab = open_tab("/")
  tab.run_random_steps(100)
}

test "the help explains moves, the suggestion, breakdowns and corrections" {
  tab = open_tab("/")
  tab.resize(1366, 600)
  tab.click("How it works")
  expect tab.bounding_box(css("dialog h2")).y > 0.0
  expect tab.texts(css("dialog summary")) == [
    "Moving someone",
    "The suggested move",
    "When a computer breaks",
    "Correcting a name or needs",
  ]
  tab.click("When a computer breaks")
  expect tab.has_text(css("dialog"), "“Working again”, which moves nobody back.")
  tab.click("Correcting a name or needs")
  expect tab.has_text(css("dialog"), "A correction moves nobody.")
}
