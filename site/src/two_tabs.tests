// Undo and Redo put back a whole day, which mustn't cost another tab its work.
import test_tabs { BrowserTab, open_tab }
import ./desk { Mode }
import ./helpers/clicking { add }
import ./helpers/other_tab { pass_on, two_tabs }
import ./helpers/reading { has_block }

with test_tabs

fn has_saved(tab: BrowserTab, desk: Mode, name: Str) -> Bool {
  tab.stored(:local, desk.name)?.contains(name) == true
}

test "Undo and Redo work just if no other tab has changed this desk" {
  set_time_limit(120s)
  (mine, theirs) = (each(Mode.all), each(Mode.all))
  (keys, is_heard) = (each("ctrl+z", "ctrl+shift+z"), each(true, false))
  (tab, other) = two_tabs(desk: :practice)
  tab.click(mine.label)
  add(tab, "Undoable", "30")
  add(tab, "Redoable", "30")
  tab.click("Undo")

  pass_on(tab, other, desk: theirs)
  other.click(theirs.label)
  add(other, "Theirs", "30")
  pass_on(other, tab, desk: theirs, is_heard: is_heard)
  tab.press(keys)

  expect has_saved(tab, theirs, "Theirs")
  expect has_saved(tab, mine, "Undoable") == (mine == theirs or keys != "ctrl+z")
  expect has_saved(tab, mine, "Redoable") == (mine != theirs and keys != "ctrl+z")
}

test "undoing Start over brings back the work of another tab that this one had missed" {
  (tab, other) = two_tabs(desk: :practice)
  add(other, "Theirs", "30")
  pass_on(other, tab, desk: :practice, is_heard: false)
  tab.click("Start over")
  expect not has_saved(tab, :practice, "Theirs")
  tab.click("Undo")
  expect has_saved(tab, :practice, "Theirs")
}

test "removing someone whom another tab has undone doesn't remove the next to come" {
  (tab, other) = two_tabs()
  add(other, "Ann", "30")
  pass_on(other, tab)
  other.click("Undo")
  add(other, "Bo", "30")
  pass_on(other, tab, is_heard: false)
  tab.click("Ann is at PC 3, to 9:30")
  tab.click("Ann has left")
  expect has_block(tab, "Bo is at PC 3, to 9:30") and tab.is_visible("Ann has already gone.")
}
