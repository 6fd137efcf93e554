// The device's clock doesn't always move a minute at a time.
import test_tabs { BrowserTab, css, wait }
import ./helpers/clicking { add, ann_asks_for_ten, open_with_ann_and_bo }
import ./helpers/device { FakeDevice, at, set_clock }
import ./helpers/reading { has_block, is_stored, notices, turns }
import ./today { WallTime }

with test_tabs, DeviceClock = FakeDevice()

fn reopen_at(tab: BrowserTab, time: WallTime) {
  DeviceClock.set(time)
  tab.reload()
}

fn room_clock(tab: BrowserTab) -> List<Text> { tab.texts(css(".clock b")) }

fn behind(device: Str, saved: Str) -> Text {
  "This device’s clock says {device}, but the desk was last saved at {saved}. The room’s clock stands there until the device catches up. Is the saved time the wrong one? Start a new day"
}

test "a grant is judged at the time of the click, on a device that has just woken" {
  tab = open_with_ann_and_bo()
  ann_asks_for_ten(tab)
  set_clock(at(9, 29))
  DeviceClock.set(at(9, 31))
  expect room_clock(tab) == ["9:29 am"]
  tab.click("Grant 10 min to Ann")
  expect tab.is_visible("That request is no longer in the queue.")
  expect has_block(tab, "Bo is at PC 1, to 10:00")
  expect tab.texts(css(".log li"))[0] == "9:30 Bo has PC 1 until 10:00."
}

test "while the device is behind, the room's clock stands still and a notice says so" {
  tab = open_with_ann_and_bo()
  reopen_at(tab, at(8, 0))
  expect room_clock(tab) == ["9:00 am"] and notices(tab) == [behind("8:00 am", "9:00 am")]
  tab.click("Practice")
  expect not tab.has_text(css(".room"), "This device’s clock")
  tab.click("Today")
  set_clock(at(8, 59))
  expect notices(tab) == [behind("8:59 am", "9:00 am")]
  set_clock(at(9, 0))
  expect notices(tab).is_empty()
  set_clock(at(9, 30))
  expect has_block(tab, "Bo is at PC 1, to 10:00")
}

test "an earlier date keeps the day" {
  tab = open_with_ann_and_bo()
  reopen_at(tab, at(23, 0, days: -1))
  expect has_block(tab, "Ann is at PC 1, to 9:30") and turns(tab) == ["9:30 at PC 1"]
  expect room_clock(tab) == ["9:00 am"] and tab.count(css(".log li")) == 3
  expect notices(tab) == [behind("11:00 pm on February 28, 2027", "9:00 am on March 1, 2027")]
  set_clock(at(9, 5))
  expect notices(tab).is_empty() and room_clock(tab) == ["9:05 am"]
  expect turns(tab) == ["9:30 at PC 1"]
}

test "the desk and its Undo go on working, at the saved time" {
  tab = open_with_ann_and_bo()
  set_clock(at(9, 10))
  add(tab, "Cy", "30")
  set_clock(each(at(8, 0), at(23, 0, days: -1)))
  add(tab, "Di", "30")
  expect has_block(tab, "Di is at PC 4, to 9:40")
  for _ in 0..3 { tab.click("Undo") }
  expect room_clock(tab) == ["9:10 am"] and turns(tab).is_empty()
  set_clock(at(9, 11))
  tab.click("Redo")
  expect turns(tab) == ["9:30 at PC 1"]
}

test "a clock that stands still doesn't announce the same news every minute" {
  tab = open_with_ann_and_bo()
  set_clock(at(8, 0))
  tab.point_at(css("h1"), 1.0, 1.0)
  wait(1m)
  set_clock(at(8, 1))
  expect tab.count(css(".toast")) == 0
}

test "Start a new day asks first, and then keeps only the settings" {
  tab = open_with_ann_and_bo()
  tab.click("Room settings")
  tab.type("Closing time", "23:30")
  tab.click("Save")
  (device, shown) = each((at(23, 0, days: -1), "11:00 pm"), (at(8, 0), "8:00 am"))
  set_clock(device)
  tab.click("Start a new day")
  tab.click("Cancel")
  expect turns(tab) == ["9:30 at PC 1"] and tab.is_enabled("Undo") and is_stored(tab, "Ann")

  tab.click("Start a new day")
  tab.click("Wipe and start")
  expect room_clock(tab) == [shown] and tab.is_visible("Closing at 11:30 pm")
  expect notices(tab).is_empty() and tab.is_visible("Nothing has happened yet.")
  tab.press("ctrl+z")
  expect tab.is_disabled("Undo") and not is_stored(tab, "Ann") and not is_stored(tab, "Bo")
}

test "Undo can't bring back yesterday, on a device that has slept through the night" {
  tab = open_with_ann_and_bo()
  tab.click("Add to the line")
  tab.type("Name", "Cy")
  is_adding = each(true, false)
  if not is_adding { tab.click("Cancel") }
  DeviceClock.set(at(9, 0, days: 1))
  if is_adding { tab.click("Add") }
  for _ in 0..2 { tab.press("ctrl+z") }
  expect turns(tab).is_empty() and tab.is_disabled("Undo") and not is_stored(tab, "Ann")
}
