import test_tabs { css, open_tab }
import ./helpers/reading { askers, facts }

with test_tabs

test "a new request joins the back of the queue" {
  tab = open_tab("/")
  tab.click("New request")
  expect tab.is_disabled("Add to the queue")
  expect tab.texts(css("dialog option"))[1..]
    == ["Dev, at PC 4 until 3:25", "Harold, at PC 5 until 3:45", "Jun, at PC 6 until 3:55"]
  tab.type("Who", "Harold, at PC 5 until 3:45")
  tab.type("Reason (optional)", "A long letter")
  tab.click("Add to the queue")
  expect askers(tab) == ["Maya", "Walter", "Priya", "Harold"] and tab.is_visible("A long letter")
  expect facts(tab, "Harold") == [
    "None at PC 5",
    "Would delay Edith (from 1 min).",
    "Wouldn’t solve it.",
    "Grant all 10 min.",
  ]
}

test "a request can be made from the timeline, for an hour at most" {
  tab = open_tab("/")
  tab.click("Jun is at PC 6, to 3:55")
  tab.click("Jun asks for more time…")
  tab.type("Minutes", "61")
  expect tab.is_disabled("Add to the queue")
  tab.type("Minutes", "60")
  tab.press_in("Minutes", "enter")
  expect tab.is_visible("Jun asked for 60 min more.")
}

test "nobody is advised more once a waiter's limit is used up" {
  tab = open_tab("/")
  tab.click("Grant 6 min to Priya")
  tab.click("New request")
  tab.type("Who", "Priya, at PC 2 until 3:38")
  tab.click("Add to the queue")

  // She could move to PC 4, but Maya asked first.
  expect facts(tab, "Priya").last() == "Decline, to leave room for Maya’s request."
  tab.click("Grant 20 min to Maya")
  expect facts(tab, "Priya").last() == "Decline, to keep everyone within the limit."
}

test "the form notices that another tab has ended the session" {
  (tab, other) = (open_tab("/"), open_tab("/"))
  tab.click("New request")
  tab.type("Who", "Dev, at PC 4 until 3:25")
  other.click("+5 min")
  expect tab.value("Who") == "" and tab.is_disabled("Add to the queue")
}

test "answering all as advised declines those that there's no room for" {
  tab = open_tab("/")
  tab.click("Grant 6 min to Priya")
  tab.click("New request")
  tab.type("Who", "Priya, at PC 2 until 3:38")
  tab.click("Add to the queue")
  tab.click("Answer all 3 as advised")
  expect askers(tab).is_empty()
  expect tab.texts(css(".log li")).first() == "3:20 Priya’s request was declined."
}
