// Helpers for tests of the real desk, on a device whose clock they set.
import test_tabs { BrowserTab, TabStorageArea, css, open_tab }
import time
import ./today { WallTime }
import ./wall_clock { DeviceClock }

// How long the page may take to notice that the device's clock has changed.
pub const one_tick = 5s

// A time on March 1, 2027, or that many `days` after it.
pub fn at(hour: Int, minute: Int, days: Int = 0) -> WallTime {
  date = time.Date.of(2027, 3, 1)?.plus_days(days) else panic("it's a date")
  WallTime { date, minute: hour * 60 + minute }
}

// Its clock stands still until it's set, and setting it runs none of the page's timers.
pub shared type FakeDevice { time: WallTime }

pub fn FakeDevice.new() -> FakeDevice { FakeDevice { time: at(9, 0) } }

pub fn FakeDevice.set(edit self, to: WallTime) { @time = to }

pub FakeDevice is DeviceClock {
  fn read(self) -> WallTime { @time }
}

pub fn add(tab: BrowserTab, name: Str, minutes: Str, needs: Str? = none) {
  tab.click("Add to the line")
  tab.type("Name", name)
  tab.type("Minutes", minutes)
  if needs is some(label) { tab.click(label) }
  tab.click("Add")
}

// Ann has PC 1, with the only scanner, until 9:30. Bo is waiting for it.
pub fn open_with_ann_and_bo() -> BrowserTab {
  tab = open_tab("/")
  tab.click("Today")
  for name in ["Ann", "Bo"] { add(tab, name, "30", needs: "The scanner") }
  tab
}

pub fn ann_asks_for_ten(tab: BrowserTab) {
  tab.click("Ann is at PC 1, to 9:30")
  tab.click("Ann asks for more time…")
  tab.click("Add to the queue")
}

// When and where each person in the line will sit down.
pub fn turns(tab: BrowserTab) -> List<Text> { tab.texts(css(".turn")) }

// Whether the text is anywhere in the browser's storage.
pub fn is_stored(tab: BrowserTab, text: Str) -> Bool {
  TabStorageArea.all.any(area => {
    tab.stored_keys(area).any(key => tab.stored(area, key)?.contains(text) == true)
  })
}

pub fn notices(tab: BrowserTab) -> List<Text> { tab.texts(css(".room > .alert")) }
