import test_tabs { css, open_tab }
import ./helpers/other_tab { pass_on, two_tabs }
import ./helpers/reading { askers, has_block }

with test_tabs

test "undoing a grant brings back the request, the seats and the delay count" {
  tab = open_tab("/")
  expect tab.is_disabled("Undo")
  tab.click("Grant 6 min to Priya")
  tab.click("Undo")
  expect askers(tab) == ["Maya", "Walter", "Priya"] and has_block(tab, "Priya is at PC 2, to 3:32")
  expect tab.texts(css(".allowance"))[1] == "4 of 10 min"
  tab.click("Redo")
  tab.reload()
  expect askers(tab) == ["Maya", "Walter"] and tab.texts(css(".allowance"))[1] == "10 of 10 min"
}

test "moving the practice clock, and starting over, can be undone" {
  tab = open_tab("/")
  tab.click("+15 min")
  tab.click("Start over")
  tab.click("Undo")
  expect tab.is_visible("3:35 pm")
  tab.click("Undo")
  expect tab.is_visible("3:20 pm") and tab.is_disabled("Undo")
}

test "Undo goes back 50 steps, and no further" {
  set_time_limit(120s)
  tab = open_tab("/")
  for _ in 0..52 { tab.click("+1 min") }
  expect tab.is_visible("4:12 pm")
  for _ in 0..50 { tab.click("Undo") }
  expect tab.is_visible("3:22 pm") and tab.is_disabled("Undo")
}

test "two tabs share the desk, and neither can undo the other's work" {
  (tab, other) = (open_tab("/"), open_tab("/"))
  tab.click("Grant 20 min to Maya")
  other.click("Decline Walter’s request")
  expect askers(tab) == ["Priya"] and askers(other) == ["Priya"] and tab.is_disabled("Undo")
}

test "a request that another tab has just granted isn't granted twice" {
  (tab, other) = two_tabs(desk: :practice)
  other.click("Grant 6 min to Priya")
  pass_on(other, tab, desk: :practice, is_heard: false)
  tab.click("Grant 6 min to Priya")
  expect tab.is_visible("That request is no longer in the queue.")
  tab.reload()
  expect has_block(tab, "Priya is at PC 2, to 3:38")
}

test "Undo doesn't erase another tab's work that this one missed" {
  (tab, other) = two_tabs(desk: :practice)
  tab.click("Decline Maya’s request")
  pass_on(tab, other, desk: :practice)
  other.click("Grant 6 min to Priya")
  pass_on(other, tab, desk: :practice, is_heard: false)
  tab.click("Undo")
  expect askers(tab) == ["Walter"] and has_block(tab, "Priya is at PC 2, to 3:38")
}

test "practicing in another tab doesn't take Undo away from the real desk" {
  (tab, other) = (open_tab("/"), open_tab("/"))
  tab.click("Today")
  tab.click("Room settings")
  tab.click("Add a computer")
  tab.click("Save")
  other.click("+1 min")
  expect tab.is_enabled("Undo")
}

test "while nothing can be saved, Undo still takes back one step only" {
  tab = open_tab("/")
  tab.click("+1 min")
  tab.set_storage_full(true)
  tab.click("Decline Maya’s request")
  tab.click("Grant 6 min to Priya")
  expect tab.is_visible("Your changes couldn't be saved on this device.")
  tab.click("Undo")
  expect askers(tab) == ["Walter", "Priya"]
}

test "the log has the latest first" {
  tab = open_tab("/")
  tab.click("Decline Maya’s request")
  tab.click("+5 min")
  expect tab.texts(css(".log li")) == [
    "3:25 Tom has PC 1 until 3:55.",
    "3:25 Dev’s time at PC 4 ended.",
    "3:25 Maya’s time at PC 1 ended.",
    "3:20 Maya’s request was declined.",
    "3:19 Priya asked for 20 min more.",
  ]
  tab.click("Show all 22")
  expect tab.texts(css(".log li")).last() == "2:25 Maya has PC 1 from 2:25 to 3:25."
}

test "saved data that can't be read doesn't stop the page" {
  tab = open_tab("/")
  tab.store(:local, "practice", `{"room":3}`)
  tab.reload()
  expect askers(tab) == ["Maya", "Walter", "Priya"]
}
