// Another tab can change the room while Room settings or a reservation's form is open.
import test_tabs { BrowserTab, css, open_tab }
import ./helpers/clicking { add, choose_for_computer, fill_in_cys_reservation, open_on_today }
import ./helpers/device { FakeDevice }
import ./helpers/mornings { bo_waits_for_the_scanner, correct }
import ./helpers/other_tab { pass_day_on, pass_on, two_tabs }
import ./helpers/reading { form_notices, refusals, turns }
import ./wall_clock { DeviceClock }

with test_tabs, DeviceClock = FakeDevice()

fn break_pc_1(tab: BrowserTab) {
  choose_for_computer(tab, 1, "Out of order…")
  tab.click("Put out of order")
}

test "saving a new limit doesn't put a computer that another tab found broken back to work" {
  set_time_limit(120s)
  (tab, other) = two_tabs()
  tab.click("Room settings")
  break_pc_1(other)
  add(other, "Bo", "30", needs: "The scanner")
  pass_on(other, tab, is_heard: each(true, false))
  tab.type("Delay limit", "15")
  tab.click("Save")
  pass_on(tab, other)
  for each_tab in [tab, other] {
    expect turns(each_tab) == ["No turn today"]
    expect each_tab.texts(css(".allowance")) == ["0 of 15 min"]
    expect each_tab.texts(css(".out-of-service b")) == ["PC 1"]
  }
}

fn close_at_five_with_a_limit_of_five(tab: BrowserTab, adds_a_computer: Bool = false) {
  tab.click("Room settings")
  tab.type("Closing time", "17:00")
  tab.type("Delay limit", "5")
  if adds_a_computer { tab.click("Add a computer") }
  tab.click("Save")
}

test "saving new equipment keeps another tab's closing time and limit" {
  set_time_limit(120s)
  (tab, other) = two_tabs()
  tab.click("Room settings")
  close_at_five_with_a_limit_of_five(other)
  pass_on(other, tab, is_heard: each(true, false))
  tab.click("PC 4: Scanner")
  tab.click("Save")
  expect tab.count(css("dialog")) == 0 and tab.is_visible("Closing at 5:00 pm")
  tab.click("Room settings")
  expect tab.is_checked("PC 4: Scanner") and tab.value("Delay limit") == "5"
}

test "a change to the computers is refused once another tab has added one" {
  set_time_limit(120s)
  (tab, other) = two_tabs()
  tab.click("Room settings")
  close_at_five_with_a_limit_of_five(other, adds_a_computer: true)
  pass_on(other, tab, is_heard: each(true, false))
  tab.click("PC 4: Scanner")
  for _ in 0..2 {
    tab.click("Save")
    expect refusals(tab) == [
      "Another tab has added or removed a computer since this form was opened. Nothing was changed. To change the computers, cancel and open Room settings again.",
    ]
  }

  expect tab.stored(:local, "today") == other.stored(:local, "today")
  tab.click("Cancel")
  tab.click("Room settings")
  expect tab.count(css(".computer")) == 7 and not tab.is_checked("PC 4: Scanner")
}

test "the fields that are untouched follow another tab, so its change can be taken back on purpose" {
  (tab, other) = two_tabs()
  tab.click("Room settings")
  tab.type("Delay limit", "15")
  tab.click("PC 1: Adjustable desk")
  close_at_five_with_a_limit_of_five(other)
  break_pc_1(other)
  pass_on(other, tab)
  expect tab.value("Delay limit") == "15" and tab.value("Closing time") == "17:00"
  expect tab.is_checked("PC 1: Adjustable desk") and not tab.is_checked("PC 1: Working")
  tab.type("Closing time", "20:00")
  tab.click("PC 1: Working")
  tab.click("Save")
  expect tab.is_visible("Closing at 8:00 pm") and tab.count(css(".out-of-service")) == 0
}

test "a field that's only half filled in doesn't follow another tab" {
  (tab, other) = two_tabs()
  tab.click("Room settings")
  tab.type("Delay limit", "1x")
  tab.type("Closing time", "")
  close_at_five_with_a_limit_of_five(other)
  pass_on(other, tab)
  expect tab.value("Delay limit") == "1x" and tab.value("Closing time") == ""
}

test "a new limit leaves the computers that another tab has added or removed as they are" {
  set_time_limit(120s)
  (button, count) = each(("Add a computer", 7), ("Remove the last", 5))
  (tab, other) = two_tabs()
  tab.click("Room settings")
  for label in ["Room settings", button, "Save"] { other.click(label) }
  pass_on(other, tab, is_heard: each(true, false))
  tab.type("Delay limit", "15")
  tab.click("Save")
  expect tab.count(css("dialog")) == 0 and tab.count(css(".lane")) == count
}

// Ann has the only scanner until 10:00, in both tabs.
fn two_tabs_with_ann() -> (BrowserTab, BrowserTab) {
  (tab, other) = two_tabs()
  add(tab, "Ann", "60", needs: "The scanner")
  pass_on(tab, other)
  (tab, other)
}

fn miss_bos_arrival(tab: BrowserTab, other: BrowserTab) {
  add(other, "Bo", "30", needs: "The scanner")
  pass_on(other, tab, is_heard: false)
}

const bo_was_not_shown = "The room has just changed, and that would now affect Bo in a way that wasn’t shown. Nothing was changed."

test "an earlier closing is refused until the form has shown whose turn it costs" {
  (tab, other) = two_tabs_with_ann()
  tab.click("Room settings")
  tab.type("Closing time", "10:05")
  miss_bos_arrival(tab, other)
  tab.click("Save")
  expect turns(tab) == ["10:00 at PC 1"] and refusals(tab) == [bo_was_not_shown]
  expect tab.texts(css("dialog [role=status]"))
    == ["Bo would lose the turn at 10:00, and get none today."]
  tab.click("Save")
  expect turns(tab) == ["No turn today"] and tab.texts(css(".allowance")) == ["0 of 10 min"]
}

test "a reservation is refused until the form has shown whom it puts off" {
  (tab, other) = two_tabs_with_ann()
  fill_in_cys_reservation(tab)
  miss_bos_arrival(tab, other)
  tab.click("Reserve")
  expect turns(tab) == ["10:00 at PC 1"] and refusals(tab) == [bo_was_not_shown]
  expect tab.texts(css("dialog [role=status]")) == ["Bo would wait 60 min longer."]
  tab.click("Reserve")
  expect turns(tab) == ["11:00 at PC 1"] and tab.texts(css(".allowance")) == ["0 of 10 min"]
}

test "a reservation's refusal goes once the form is changed" {
  (tab, other) = two_tabs_with_ann()
  fill_in_cys_reservation(tab)
  miss_bos_arrival(tab, other)
  tab.click("Reserve")
  expect refusals(tab) == [bo_was_not_shown]
  tab.type("Starts at", "10:30")
  expect form_notices(tab) == ["Nobody in the line would wait longer."]
}

fn miss_bos_new_name(tab: BrowserTab) {
  var day = bo_waits_for_the_scanner()
  _ = correct(edit day, "Bo", to: "Beau")
  pass_day_on(day, tab, is_heard: false)
}

test "a reservation's delay counts as shown, though its person has been renamed since" {
  tab = open_on_today(bo_waits_for_the_scanner())
  fill_in_cys_reservation(tab)
  miss_bos_new_name(tab)
  expect form_notices(tab) == ["Bo would wait 60 min longer."]
  tab.click("Reserve")
  expect tab.count(css("dialog")) == 0 and tab.texts(css(".who b")) == ["Beau"]
  expect turns(tab) == ["11:00 at PC 1"] and tab.texts(css(".allowance")) == ["0 of 10 min"]
}

test "so does an earlier closing's, and the log has the new name" {
  tab = open_on_today(bo_waits_for_the_scanner())
  tab.click("Room settings")
  tab.type("Closing time", "10:05")
  miss_bos_new_name(tab)
  expect form_notices(tab) == ["Bo would lose the turn at 10:00, and get none today."]
  tab.click("Save")
  expect tab.count(css("dialog")) == 0
  expect tab.texts(css(".log li"))[0] == "9:00 Beau lost the turn at 10:00, and gets none today."
}
