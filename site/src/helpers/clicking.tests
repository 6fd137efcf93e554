// Opens the page, and clicks through it as a librarian would.
import test_tabs { BrowserTab, css, open_blank_tab, open_tab }
import ../day { Day }
import ./mornings { saved }

// A new Today desk. A test's clock starts at 9:00 am in UTC.
pub fn open_today(zone: Str = "UTC") -> BrowserTab {
  tab = open_blank_tab()
  tab.set_time_zone(zone)
  tab.visit("/")
  tab.click("Today")
  tab
}

pub fn open_on_today(day: Day) -> BrowserTab {
  tab = open_tab("/")
  tab.store(:local, "today", saved(day))
  tab.click("Today")
  tab
}

pub fn add(tab: BrowserTab, name: Str, minutes: Str, needs: Str? = none) {
  tab.click("Add to the line")
  tab.type("Name", name)
  tab.type("Minutes", minutes)
  if needs is some(label) { tab.click(label) }
  tab.click("Add")
}

// Ann has PC 1, with the only scanner, until 9:30. Bo is waiting for it.
pub fn open_with_ann_and_bo() -> BrowserTab {
  tab = open_today()
  for name in ["Ann", "Bo"] { add(tab, name, "30", needs: "The scanner") }
  tab
}

pub fn ann_asks_for_ten(tab: BrowserTab) {
  tab.click("Ann is at PC 1, to 9:30")
  tab.click("Ann asks for more time…")
  tab.click("Add to the queue")
}

// Chooses an item from the menu of the computer that has this number on the page.
pub fn choose_for_computer(tab: BrowserTab, number: Int, item: Str) {
  tab.click(css(".computers li:nth-child({number}) .lane"))
  tab.click(item)
}

// It's for the scanner, for an hour from 10:00, and is yet to be sent.
pub fn fill_in_cys_reservation(tab: BrowserTab) {
  tab.click("Reserve a computer")
  tab.type("Name", "Cy")
  tab.click("The scanner")
  tab.type("Starts at", "10:00")
}
