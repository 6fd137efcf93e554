import test_tabs { BrowserTab, css, open_tab, wait }
import ./day { Day }
import ./helpers/clicking { choose_for_computer, open_on_today }
import ./helpers/device { FakeDevice, at, set_clock }
import ./helpers/mornings { am, ask, join, morning, reserve, saved, seat, take_the_rest }
import ./helpers/other_tab { pass_day_on, pass_on, two_tabs }
import ./helpers/reading { askers, form_notices, has_block, impact_list, stored_day, turns }
import ./helpers/samples { scanner }
import ./wall_clock { DeviceClock }

with test_tabs, DeviceClock = FakeDevice()

test "bookings that can be rehoused keep their times, and a request" {
  var day = morning()
  seat(edit day, "Cy", 3, am(9, 30))
  ask(edit day, "Cy", 10)
  reserve(edit day, "Gus", 3, am(10, 0), am(11, 0))
  reserve(edit day, "Ivy", 4, am(10, 30), am(11, 0))
  tab = open_on_today(day)
  choose_for_computer(tab, 3, "Out of order…")
  expect impact_list(tab) == [
    "Cy’s session at PC 3 from 9:00 to 9:30 would move to PC 4.",
    "Gus’s reservation at PC 3 from 10:00 to 11:00 would move to PC 5.",
    "Nobody who’s in the line would wait longer.",
  ]
  tab.click("Put out of order")
  expect has_block(tab, "Cy is at PC 4, to 9:30") and askers(tab) == ["Cy"]
  expect has_block(tab, "Gus has reserved PC 5, 10:00–11:00")
  expect has_block(tab, "Ivy has reserved PC 4, 10:30–11:00")
  expect tab.texts(css(".out-of-service b")) == ["PC 3"]
}

test "in a full room, the form and then the log name everyone, and one Undo puts it all back" {
  var day = morning()
  seat(edit day, "Ann", 1, am(10, 0))
  seat(edit day, "Cy", 3, am(9, 25))
  ask(edit day, "Cy", 10)
  take_the_rest(edit day)
  reserve(edit day, "Gus", 3, am(9, 40), am(10, 10))
  join(edit day, "Di", 30)
  tab = open_on_today(day)
  choose_for_computer(tab, 3, "Out of order…")
  expect impact_list(tab) == [
    "Cy would go to the front of the line for 25 min, with a turn at 10:30 at PC 4. Cy’s request would lapse.",
    "Gus would get PC 1 from 10:00 to 10:30, in place of the reservation at 9:40.",
    "Di’s turn would be put off from 10:00 to 10:30.",
  ]
  tab.click("Put out of order")
  expect tab.texts(css(".log li"))[..4].reversed() == [
    "9:00 PC 3 is out of order.",
    "9:00 Cy went to the front of the line for 25 min, with a turn at 10:30 at PC 4. Cy’s request lapsed.",
    "9:00 Gus got PC 1 from 10:00 to 10:30, in place of the reservation at 9:40.",
    "9:00 Di’s turn was put off from 10:00 to 10:30.",
  ]
  expect askers(tab).is_empty() and turns(tab) == ["10:30 at PC 4", "10:30 at PC 5"]
  expect tab.texts(css(".allowance")) == ["0 of 10 min", "0 of 10 min"]
  tab.click("Undo")
  expect stored_day(tab) == day
}

test "with the only scanner broken, people wait until it's working again" {
  var day = morning()
  seat(edit day, "Ann", 1, am(9, 30), needs: scanner)
  reserve(edit day, "Ivy", 1, am(11, 0), am(11, 30), needs: scanner)
  join(edit day, "Bo", 30, needs: scanner)
  tab = open_on_today(day)
  choose_for_computer(tab, 1, "Out of order…")
  expect impact_list(tab) == [
    "Ann would go to the front of the line for 30 min, with no turn today.",
    "Ivy’s reservation at PC 1 from 11:00 to 11:30 would be canceled.",
    "Bo would lose the turn at 9:30, and get none today.",
  ]
  tab.click("Cancel")
  expect tab.stored(:local, "today") == saved(day) and tab.is_disabled("Undo")

  choose_for_computer(tab, 1, "Out of order…")
  tab.click("Put out of order")
  expect tab.texts(css(".who b")) == ["Ann", "Bo"]
  expect turns(tab) == ["No turn today", "No turn today"]
  set_clock(at(9, 5))
  choose_for_computer(tab, 1, "Working again")
  expect has_block(tab, "Ann is at PC 1, to 9:35") and turns(tab) == ["9:35 at PC 1"]
  expect tab.count(css(".block")) == 2
  expect tab.texts(css(".log li"))[..4].reversed() == [
    "9:05 PC 1 is working again.",
    "9:05 Ann had no turn today, and now has one at 9:05.",
    "9:05 Bo had no turn today, and now has one at 9:35.",
    "9:05 Ann has PC 1 until 9:35.",
  ]
  tab.click("Undo")
  expect turns(tab) == ["No turn today", "No turn today"]
}

test "in Practice too, and “Working again” moves nobody back" {
  tab = open_tab("/")
  choose_for_computer(tab, 3, "Out of order…")
  tab.click("Put out of order")
  choose_for_computer(tab, 3, "Working again")
  expect has_block(tab, "Grace has reserved PC 2, 3:40–4:40")
  expect has_block(tab, "Walter is at PC 3, to 3:30")
}

test "a form that another tab has overtaken is refused, and then names the newcomer" {
  var day = morning()
  tab = open_on_today(day)
  choose_for_computer(tab, 1, "Out of order…")
  expect impact_list(tab)[0] == "No booking would change."
  reserve(edit day, "Ivy", 1, am(11, 0), am(11, 30), needs: scanner)
  pass_day_on(day, tab, is_heard: false)
  tab.click("Put out of order")
  expect tab.is_visible(
    "The room has just changed, and that would now affect Ivy in a way that wasn’t shown. Nothing was changed."
  )
  expect tab.stored(:local, "today") == saved(day)
  expect impact_list(tab)[0] == "Ivy’s reservation at PC 1 from 11:00 to 11:30 would be canceled."
}

test "once another tab has put the computer out of order, the form says so and can't be sent" {
  (tab, other) = two_tabs()
  for each_tab in [tab, other] { choose_for_computer(each_tab, 3, "Out of order…") }
  other.click("Put out of order")
  pass_on(other, tab)
  expect form_notices(tab) == ["That computer is already out of order, or has been removed."]
  expect tab.is_disabled("Put out of order")
}

// PC 3 is broken. With it, Bo doesn't take PC 1 at 9:10, so Cy does, and keeps Di from it for
// longer.
fn repair_would_put_di_off() -> Day {
  var day = morning()
  _ = day.room.break_down(2)
  seat(edit day, "Ann", 1, am(9, 10))
  take_the_rest(edit day)
  reserve(edit day, "Gus", 1, am(10, 20), am(10, 30))
  join(edit day, "Bo", 20)
  join(edit day, "Cy", 60)
  join(edit day, "Di", 30, needs: scanner)
  day
}

test "“Working again” asks first if it would put someone off" {
  tab = open_on_today(repair_would_put_di_off())
  choose_for_computer(tab, 3, "Working again")
  expect impact_list(tab)[1] == "Di’s turn would be put off from 9:30 to 10:30."
  tab.click("Put back to work")
  expect turns(tab) == ["9:10 at PC 1", "10:30 at PC 1"]
  expect tab.texts(css(".allowance")) == ["0 of 10 min", "0 of 10 min"]
}

test "nor can that be sent, once another tab has put the computer back to work" {
  var day = repair_would_put_di_off()
  tab = open_on_today(day)
  choose_for_computer(tab, 3, "Working again")
  expect tab.texts(css("dialog h2")) == ["Put PC 3 back to work"]
  day.room.repair(2)
  pass_day_on(day, tab)
  expect form_notices(tab) == ["That computer is already working, or has been removed."]
  expect tab.is_disabled("Put back to work")
}
