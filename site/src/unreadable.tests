// A desk that can't be read has names in it, so it's kept only through the date that it's found.
import test_tabs { BrowserTab, open_tab, wait }
import ./helpers/clicking { add, open_today }
import ./helpers/device { FakeDevice, at, set_clock }
import ./helpers/reading { is_stored, notices }
import ./wall_clock { DeviceClock }

with test_tabs, DeviceClock = FakeDevice()

test "it can be recovered that day, and is gone the next, whether or not the desk was used" {
  tab = open_today()
  tab.store(:local, "today", `["Ann"]`, is_heard: false)
  tab.reload()
  if each(true, false) { add(tab, "Bo", "30") }
  DeviceClock.set(at(23, 59))
  tab.reload()
  expect is_stored(tab, `["Ann"]`)
  DeviceClock.set(at(0, 0, days: 1))
  tab.reload()
  expect not is_stored(tab, "Ann") and not is_stored(tab, "Bo")
  expect not notices(tab).any(it => it.contains("couldn’t be read"))
}

// The ways that a name can come to be in the browser, outside the desk that's showing.
type Leftover =
  | in_place
  | one_for_another
  | copied
  | copied_twice
  | copied_by_old_page
  | with_unknown_field

fn leave_ann(tab: BrowserTab, leftover: Leftover) {
  match leftover {
    :in_place => tab.store(:local, "today", `["Ann"]`)
    :one_for_another => for text in [`["Cy"]`, `["Ann"]`] { tab.store(:local, "today", text) }
    :copied | :copied_twice => {
      tab.store(:local, "today", `["Ann"]`, is_heard: false)
      add(tab, "Bo", "30")
      if leftover == :copied_twice {
        tab.store(:local, "today", `["Ann", "Cy"]`)
        add(tab, "Bo", "30")
      }
    }
    :copied_by_old_page => {
      add(tab, "Bo", "30")
      tab.store(:local, "today.unread", `["Ann"]`, is_heard: false)
    }
    :with_unknown_field => {
      add(tab, "Ann", "30")
      saved = tab.stored(:local, "today") else panic("it was saved")
      tab.store(:local, "today", saved.replace(`{"date"`, `{"newer":1,"date"`))
    }
  }
}

test "however a name was left behind, it's gone as soon as the page meets a later date" {
  set_time_limit(120s)
  tab = open_today()
  leave_ann(tab, each(Leftover.all))
  expect is_stored(tab, "Ann")
  match each("reopened in Practice", "left open", "clicked on waking") {
    "reopened in Practice" => {
      tab.click("Practice")
      DeviceClock.set(at(8, 0, days: 3))
      tab.reload()
    }
    "left open" => set_clock(at(0, 0, days: 1))
    else => {
      tab.click("Room settings")
      DeviceClock.set(at(8, 0, days: 1))
      tab.click("Save")
    }
  }

  expect not is_stored(tab, "Ann")
}

test "each text has its own date, and an earlier date wipes none" {
  tab = open_today()
  leave_ann(tab, each(:in_place, :copied))
  DeviceClock.set(at(9, 0, days: -1))
  tab.reload()
  DeviceClock.set(at(10, 0))
  tab.reload()
  expect is_stored(tab, "Ann")

  tab.store(:local, "today", `["Di"]`, is_heard: false)
  DeviceClock.set(at(9, 0, days: 1))
  tab.reload()
  expect is_stored(tab, "Di") and not is_stored(tab, "Ann")
  DeviceClock.set(at(9, 0, days: 2))
  tab.reload()
  expect tab.stored_keys(:local) == ["mode"]
}

test "Start a new day wipes a copy, as any new day does" {
  tab = open_today()
  leave_ann(tab, :copied)
  DeviceClock.set(at(23, 0, days: -1))
  tab.reload()
  tab.click("Start a new day")
  tab.click("Wipe and start")
  expect not is_stored(tab, "Ann")
}

test "if there's no room to note its date, it's wiped at once" {
  tab = open_today()
  tab.store(:local, "today", `["Ann"]`, is_heard: false)
  tab.set_storage_full(true)
  tab.reload()
  expect not is_stored(tab, "Ann")
  expect tab.is_visible("The saved desk couldn’t be read, and was wiped because storage is full.")
}

test "one that's first found as a new day begins is kept through that day" {
  tab = open_today()
  add(tab, "Bo", "30")
  tab.store(:local, "today", `["Ann"]`, is_heard: false)
  set_clock(at(8, 0, days: 1))
  expect is_stored(tab, "Ann") and not is_stored(tab, "Bo") and tab.is_disabled("Undo")
  set_clock(at(8, 0, days: 2))
  expect not is_stored(tab, "Ann")
}

test "once it's wiped, Undo can't bring back the desk that it had replaced" {
  tab = open_today()
  for name in ["Bo", "Cy"] { add(tab, name, "30") }
  tab.store(:local, "today", `["Ann"]`)
  DeviceClock.set(at(8, 0, days: 1))
  tab.press("ctrl+z")
  expect tab.is_disabled("Undo") and not is_stored(tab, "Ann") and not is_stored(tab, "Bo")
}
