// The device's clock doesn't always move a minute at a time.
import test_tabs { css, wait }
import ./reading { has_block }
import ./real_desk { FakeDevice, ann_asks_for_ten, at, one_tick, open_with_ann_and_bo }

with test_tabs, DeviceClock = FakeDevice()

test "a grant is judged at the time of the click, on a device that has just woken" {
  tab = open_with_ann_and_bo()
  ann_asks_for_ten(tab)
  DeviceClock.set(at(9, 29))
  wait(one_tick)
  DeviceClock.set(at(9, 31))
  expect tab.texts(css(".clock b")) == ["9:29 am"]
  tab.click("Grant 10 min to Ann")
  expect tab.is_visible("That request is no longer in the queue.")
  expect has_block(tab, "Bo is at PC 1, to 10:00")
  expect tab.texts(css(".log li"))[0] == "9:30 Bo has PC 1 until 10:00."
}
