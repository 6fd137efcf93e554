import test_tabs { BrowserTab, css, open_blank_tab, open_tab, wait }
import ./helpers/clicking { add, open_today }
import ./helpers/reading { askers, facts, has_block }

with test_tabs

test "the real desk follows the clock, and seats the line by itself" {
  tab = open_today()
  add(tab, "Ann", "10", needs: "The scanner")
  add(tab, "Bo", "15", needs: "The scanner")
  expect has_block(tab, "Ann is at PC 1, to 9:10") and tab.texts(css(".wait")) == ["10 min"]
  wait(9m)
  expect tab.is_visible("9:09 am") and tab.texts(css(".wait")) == ["1 min"]
  wait(1m)
  expect has_block(tab, "Bo is at PC 1, to 9:25") and tab.is_visible("Nobody is waiting.")
  expect tab.is_visible("Ann’s time at PC 1 ended. Bo has PC 1 until 9:25.")
}

test "it catches up with what happened while the page was closed" {
  tab = open_today()
  add(tab, "Ann", "10", needs: "The scanner")
  add(tab, "Bo", "15", needs: "The scanner")
  tab.close()
  wait(12m)
  again = open_tab("/")
  expect again.texts(css(".log li"))[..2]
    == ["9:10 Bo has PC 1 until 9:25.", "9:10 Ann’s time at PC 1 ended."]
}

test "in a quiet room the whole hour is harmless, and Undo doesn't turn the clock back" {
  tab = open_today()
  add(tab, "Ann", "30")
  tab.click("Ann is at PC 3, to 9:30")
  tab.click("Ann asks for more time…")
  tab.click("Add to the queue")
  expect facts(tab, "Ann")
    == ["60 min at PC 3", "60 min is the most at one time.", "Not needed.", "Grant all 10 min."]
  tab.click("Grant 10 min to Ann")
  wait(2m)
  tab.click("Undo")
  expect tab.is_visible("9:02 am") and askers(tab) == ["Ann"]
}

test "a new day keeps the settings and forgets the names" {
  tab = open_today(zone: "Pacific/Honolulu")
  expect tab.is_visible("11:00 pm") and tab.is_visible("The room has closed for today.")
  expect tab.is_disabled("Add to the line")
  tab.click("Room settings")
  tab.type("Closing time", "00:00")
  tab.click("Save")
  add(tab, "Ann", "90")
  expect has_block(tab, "Ann is at PC 3, to 12:00")
  expect tab.stored(:local, "today")?.contains("Ann") == true

  wait(61m)
  expect tab.is_visible("Nothing has happened yet.") and tab.is_visible("Closing at 12:00 am")
  expect tab.stored(:local, "today")?.contains("Ann") == false and tab.is_disabled("Undo")
}

test "practice and the real desk are kept apart" {
  tab = open_today()
  add(tab, "Ann", "30")
  tab.click("Practice")
  expect askers(tab) == ["Maya", "Walter", "Priya"] and tab.is_disabled("Undo")
  tab.click("Start over")
  tab.click("Today")
  expect has_block(tab, "Ann is at PC 3, to 9:30") and askers(tab).is_empty()
}

test "a saved desk that can't be read is owned up to" {
  tab = open_today()
  tab.store(:local, "today", "[]")
  expect tab.is_visible(
    "The saved desk couldn’t be read, so this is an empty one. The old one stays in this browser for the rest of today, in case it can be recovered, and is wiped when the page is open on a later date."
  )
}
