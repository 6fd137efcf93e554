// On the real desk, Undo and Redo leave alone what the clock has done.
import test_tabs { BrowserTab, css, open_tab, wait }
import ./helpers/clicking { add, ann_asks_for_ten, open_on_today, open_today, open_with_ann_and_bo }
import ./helpers/device { FakeDevice, at, one_tick, set_clock }
import ./helpers/mornings { am, join, morning, seat }
import ./helpers/reading { askers, has_block, turns }
import ./helpers/samples { desk_pc, scanner_pc }
import ./wall_clock { DeviceClock }

with test_tabs, DeviceClock = FakeDevice()

fn grant_ann_ten(tab: BrowserTab) {
  ann_asks_for_ten(tab)
  tab.click("Grant 10 min to Ann")
}

test "an Undo that would have seated someone by now is refused" {
  tab = open_with_ann_and_bo()
  grant_ann_ten(tab)
  saved = tab.stored(:local, "today")
  set_clock(at(9, each(30, 39)))
  tab.click("Undo")
  expect has_block(tab, "Ann is at PC 1, to 9:40") and turns(tab) == ["9:40 at PC 1"]
  expect tab.texts(css(".allowance")) == ["10 of 10 min"]
  expect tab.is_visible(
    "It’s too late to undo that, since Bo would have been seated at PC 1 at 9:30. Nothing was changed."
  )
  expect tab.stored(:local, "today") == saved and tab.is_enabled("Undo") and tab.is_disabled("Redo")
}

test "so is one on a device that has just woken" {
  tab = open_with_ann_and_bo()
  grant_ann_ten(tab)
  set_clock(at(9, 29))
  DeviceClock.set(at(9, 31))
  tab.click("Undo")
  wait(one_tick)
  expect has_block(tab, "Ann is at PC 1, to 9:40") and turns(tab) == ["9:40 at PC 1"]
}

// Cy's time ends at 9:10, with or without Ann's grant.
fn undo_after_cy_has_gone() -> BrowserTab {
  tab = open_with_ann_and_bo()
  add(tab, "Cy", "10")
  grant_ann_ten(tab)
  set_clock(at(9, 20))
  tab.click("Undo")
  tab
}

test "Undo and Redo work if the clock would have done the same either way" {
  tab = undo_after_cy_has_gone()
  expect askers(tab) == ["Ann"] and turns(tab) == ["9:30 at PC 1"]
  expect tab.texts(css(".allowance")) == ["0 of 10 min"]
  expect tab.texts(css(".log li"))[0] == "9:10 Cy’s time at PC 3 ended."
  set_clock(at(9, 21))
  tab.click("Redo")
  expect askers(tab).is_empty() and turns(tab) == ["9:40 at PC 1"]
}

test "a Redo that would unseat someone is refused" {
  tab = undo_after_cy_has_gone()
  set_clock(at(9, 31))
  tab.click("Redo")
  expect has_block(tab, "Bo is at PC 1, to 10:00") and tab.is_enabled("Redo")
  expect tab.is_visible(
    "It’s too late to redo that, since Bo was seated at PC 1 at 9:30. Nothing was changed."
  )
}

test "a seating that was the step's own doing can be undone" {
  tab = open_with_ann_and_bo()
  tab.click("Ann is at PC 1, to 9:30")
  tab.click("Ann has left")
  expect has_block(tab, "Bo is at PC 1, to 9:30")
  set_clock(at(9, 2))
  tab.click("Undo")
  expect has_block(tab, "Ann is at PC 1, to 9:30") and turns(tab) == ["9:30 at PC 1"]
}

test "each earlier step is judged from its own time" {
  tab = open_with_ann_and_bo()
  add(tab, "Cy", "10")
  set_clock(at(9, 15))
  ann_asks_for_ten(tab)
  set_clock(at(9, 20))
  tab.click("Undo")
  expect askers(tab).is_empty()
  tab.click("Undo")
  expect tab.texts(css(".log li"))[0] == "9:10 Cy’s time at PC 3 ended."
  expect tab.is_visible(
    "It’s too late to undo that, since Cy’s time at PC 3 ended at 9:10. Nothing was changed."
  )
}

test "a session that has ended can't be made to have ended sooner" {
  tab = open_with_ann_and_bo()
  tab.click("Take Bo out of the line")
  grant_ann_ten(tab)
  set_clock(at(9, 45))
  tab.click("Undo")
  expect tab.is_visible(
    "It’s too late to undo that, since Ann’s time at PC 1 would have ended at 9:30. Nothing was changed."
  )
}

fn rename_bo(tab: BrowserTab) {
  tab.click("Edit Bo…")
  tab.type("Name", "Beau")
}

test "a new name can be undone and redone after its person has sat down, since they would have anyway" {
  tab = open_with_ann_and_bo()
  rename_bo(tab)
  tab.click("Save")
  set_clock(at(9, 35))
  tab.click("Undo")
  expect has_block(tab, "Bo is at PC 1, to 10:00")
  tab.click("Redo")
  expect has_block(tab, "Beau is at PC 1, to 10:00")
}

test "a correction that changed a turn can't be undone once that turn would have come" {
  tab = open_with_ann_and_bo()
  rename_bo(tab)
  tab.click("The adjustable desk")
  tab.click("Save")
  set_clock(at(9, 30))
  tab.click("Undo")
  expect turns(tab) == ["No turn today"]
    and tab.is_visible(
      "It’s too late to undo that, since Beau would have been seated at PC 1 at 9:30. Nothing was changed."
    )
}

// Ann has PC 1 until 10:00, and Bo, who's waiting for its scanner, gets it when she leaves at 9:00.
fn open_with_bo_in_anns_seat() -> BrowserTab {
  tab = open_today()
  add(tab, "Ann", "60", needs: "The scanner")
  add(tab, "Bo", "30", needs: "The scanner")
  ann_leaves(tab)
  tab
}

fn ann_leaves(tab: BrowserTab) {
  tab.click("Ann is at PC 1, to 10:00")
  tab.click("Ann has left")
}

test "a late Redo doesn't seat someone in the past" {
  tab = open_with_bo_in_anns_seat()
  tab.click("Undo")
  saved = tab.stored(:local, "today")
  set_clock(at(9, 25))
  for _ in 0..2 { tab.click("Redo") }
  expect has_block(tab, "Ann is at PC 1, to 10:00") and turns(tab) == ["10:00 at PC 1"]
  expect tab.is_visible(
    "It’s too late to redo that, since Bo would have been seated at PC 1 at 9:00. Nothing was changed."
  )
  expect tab.stored(:local, "today") == saved
  ann_leaves(tab)
  expect has_block(tab, "Bo is at PC 1, to 9:55")
}

test "a late Redo of a step that seated two people names the first" {
  var day = morning()
  day.room.rearrange([scanner_pc, desk_pc], am(20, 0), 10)
  seat(edit day, "Ann", 1, am(10, 0))
  seat(edit day, "Cy", 2, am(10, 0))
  for name in ["Bo", "Di"] { join(edit day, name, 30) }
  tab = open_on_today(day)
  for label in ["Room settings", "Add a computer", "Add a computer", "Save"] { tab.click(label) }
  expect has_block(tab, "Bo is at PC 3, to 9:30") and has_block(tab, "Di is at PC 4, to 9:30")
  tab.click("Undo")
  set_clock(at(9, 1))
  tab.click("Redo")
  expect tab.is_visible(
    "It’s too late to redo that, since Bo would have been seated at PC 3 at 9:00. Nothing was changed."
  )
  expect tab.count(css(".lane")) == 2 and turns(tab) == ["10:00 at PC 1", "10:00 at PC 2"]
}

test "a step that seated someone can be redone in the same minute as its Undo" {
  tab = open_with_bo_in_anns_seat()
  for minute in [10, 20] {
    set_clock(at(9, minute))
    tab.click("Undo")
    expect turns(tab) == ["10:00 at PC 1"]
    tab.click("Redo")
    expect has_block(tab, "Bo is at PC 1, to 9:30")
  }
}

test "a later Undo of an earlier step doesn't give it another chance" {
  tab = open_with_bo_in_anns_seat()
  tab.click("Undo")
  set_clock(at(9, 25))
  for label in ["Undo", "Redo", "Redo"] { tab.click(label) }
  expect has_block(tab, "Ann is at PC 1, to 10:00") and turns(tab) == ["10:00 at PC 1"]
}

test "in Practice, a step that seated someone can be redone at any time" {
  tab = open_tab("/")
  tab.click("Maya is at PC 1, to 3:25")
  tab.click("Maya has left")
  tab.click("Undo")
  set_clock(at(9, 25))
  tab.click("Redo")
  expect has_block(tab, "Tom is at PC 1, to 3:50")
}
