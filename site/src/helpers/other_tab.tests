// A second tab on the same desk, whose changes the first may hear of or miss.
import test_tabs { BrowserTab, open_tab }
import ../day { Day }
import ../desk { Mode }
import ./mornings { saved }

// Each has storage of its own, so that a test can say what it hears, and when.
pub fn two_tabs(desk: Mode = :today) -> (BrowserTab, BrowserTab) {
  (tab, other) = (open_tab("/"), open_tab("/", browser: "elsewhere"))
  if desk == :today {
    for each_tab in [tab, other] { each_tab.click("Today") }
  }

  (tab, other)
}

// Gives one tab the desk that the other has saved. A tab that doesn't hear of it goes on showing
// the old room, as a frozen one would.
pub fn pass_on(from: BrowserTab, to: BrowserTab, desk: Mode = :today, is_heard: Bool = true) {
  to.store(:local, desk.name, from.stored(:local, desk.name), is_heard: is_heard)
}

// The same for Today, where the test has built the other tab's day in place of clicking.
pub fn pass_day_on(day: Day, to: BrowserTab, is_heard: Bool = true) {
  to.store(:local, "today", saved(day), is_heard: is_heard)
}
