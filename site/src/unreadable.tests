// A desk that can't be read has names in it, so it's kept only through the date that it's found.
import test_tabs { BrowserTab, open_tab }
import ./real_desk { FakeDevice, add, at, is_stored, notices }
import ./wall_clock { DeviceClock }

with test_tabs, DeviceClock = FakeDevice()

fn open_today() -> BrowserTab {
  tab = open_tab("/")
  tab.click("Today")
  tab
}

test "it can be recovered that day, and is gone the next, whether or not the desk was used" {
  tab = open_today()
  tab.store(:local, "today", `["Ann"]`, is_heard: false)
  tab.reload()
  if each(true, false) { add(tab, "Bo", "30") }
  DeviceClock.set(at(23, 59))
  tab.reload()
  expect is_stored(tab, `["Ann"]`)
  DeviceClock.set(at(0, 0, days: 1))
  tab.reload()
  expect not is_stored(tab, "Ann") and not is_stored(tab, "Bo")
  expect not notices(tab).any(it => it.contains("couldn’t be read"))
}
