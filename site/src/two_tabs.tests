// Undo and Redo put back a whole day, which mustn't cost another tab its work.
import test_tabs { BrowserTab, open_tab }
import ./helpers/clicking { add }
import ./helpers/reading { has_block }

with test_tabs

fn has_saved(tab: BrowserTab, desk: Str, name: Str) -> Bool {
  tab.stored(:local, desk.lower_ascii())?.contains(name) == true
}

test "Undo and Redo work just if no other tab has changed this desk" {
  set_time_limit(120s)
  (mine, theirs) = (each("Practice", "Today"), each("Practice", "Today"))
  (keys, is_heard) = (each("ctrl+z", "ctrl+shift+z"), each(true, false))
  (tab, other) = (open_tab("/"), open_tab("/", browser: "elsewhere"))
  tab.click(mine)
  add(tab, "Undoable", "30")
  add(tab, "Redoable", "30")
  tab.click("Undo")

  slot = theirs.lower_ascii()
  other.store(:local, slot, tab.stored(:local, slot))
  other.click(theirs)
  add(other, "Theirs", "30")
  tab.store(:local, slot, other.stored(:local, slot), is_heard: is_heard)
  tab.press(keys)

  expect has_saved(tab, theirs, "Theirs")
  expect has_saved(tab, mine, "Undoable") == (mine == theirs or keys != "ctrl+z")
  expect has_saved(tab, mine, "Redoable") == (mine != theirs and keys != "ctrl+z")
}

test "undoing Start over brings back the work of another tab that this one had missed" {
  (tab, other) = (open_tab("/"), open_tab("/", browser: "elsewhere"))
  add(other, "Theirs", "30")
  tab.store(:local, "practice", other.stored(:local, "practice"), is_heard: false)
  tab.click("Start over")
  expect not has_saved(tab, "Practice", "Theirs")
  tab.click("Undo")
  expect has_saved(tab, "Practice", "Theirs")
}

test "removing someone whom another tab has undone doesn't remove the next to come" {
  (tab, other) = (open_tab("/"), open_tab("/", browser: "elsewhere"))
  for each_tab in [tab, other] { each_tab.click("Today") }
  add(other, "Ann", "30")
  tab.store(:local, "today", other.stored(:local, "today"))
  other.click("Undo")
  add(other, "Bo", "30")
  tab.store(:local, "today", other.stored(:local, "today"), is_heard: false)
  tab.click("Ann is at PC 3, to 9:30")
  tab.click("Ann has left")
  expect has_block(tab, "Bo is at PC 3, to 9:30") and tab.is_visible("Ann has already gone.")
}
