import test_tabs { BrowserTab, css, open_tab }
import ./helpers/clicking { fill_in_cys_reservation, open_on_today }
import ./helpers/device { FakeDevice }
import ./helpers/mornings { am, bo_waits_for_the_scanner }
import ./helpers/reading { form_notices, has_block, turns }
import ./wall_clock { DeviceClock }

with test_tabs

test "someone who joins the line gets the turn that they were quoted" {
  tab = open_tab("/")
  tab.click("Add to the line")
  tab.type("Name", " Zoe ")
  expect form_notices(tab) == ["They’d wait 55 min, and have PC 5 from 4:15 to 4:45."]
  tab.click("The scanner")
  tab.click("15")
  expect form_notices(tab) == ["They’d wait 35 min, and have PC 1 from 3:55 to 4:10."]
  tab.click("Add")
  expect has_block(tab, "Zoe is expected at PC 1, 3:55–4:10") and tab.count(css("dialog")) == 0
}

test "someone whom no computer suits is told so, and isn't given one" {
  tab = open_tab("/")
  tab.click("Add to the line")
  tab.type("Name", "Zoe")
  tab.click("The scanner")
  tab.click("The adjustable desk")
  expect form_notices(tab)
    == ["As things stand, they wouldn’t get the scanner and the adjustable desk today."]
  tab.click("Add")
  expect tab.texts(css(".turn")).last() == "No turn today"
}

test "a form that's incomplete can't be sent, and one that's canceled is forgotten" {
  tab = open_tab("/")
  tab.click("Add to the line")
  tab.type("Name", "  ")
  expect tab.is_disabled("Add")
  tab.type("Name", "Zoe")
  tab.type("Minutes", "9")
  expect tab.is_disabled("Add") and tab.is_visible("Enter from 10 to 240 minutes.")
  tab.press("escape")
  tab.click("Add to the line")
  expect tab.value("Name") == "" and tab.count(css(".who")) == 4
}

test "a reservation is offered only the computers that are free, and says who it would delay" {
  tab = open_tab("/")
  tab.click("Reserve a computer")
  tab.type("Name", "Zoe")
  tab.type("Starts at", "16:20")
  expect tab.texts(css("dialog option")) == ["PC 2", "PC 5", "PC 6"]
  expect form_notices(tab) == ["Nobody in the line would wait longer."]
  tab.type("Computer", "PC 6")
  expect form_notices(tab) == ["Noor would wait 20 min longer."]
  tab.click("Reserve")
  expect has_block(tab, "Zoe has reserved PC 6, 4:20–5:20")
  expect tab.texts(css(".turn")).last() == "4:15 at PC 5"
}

test "a reservation that costs someone their turn says so, and isn't counted as delay"
    with DeviceClock = FakeDevice() {
  var day = bo_waits_for_the_scanner()
  day.room.rearrange(day.room.schedule.computers, am(11, 0), 10)
  tab = open_on_today(day)
  fill_in_cys_reservation(tab)
  expect form_notices(tab) == ["Bo would get no turn today."]
  tab.click("Reserve")
  expect turns(tab) == ["No turn today"] and tab.texts(css(".allowance")) == ["0 of 10 min"]
}

test "a reservation that can't be made says why" {
  tab = open_tab("/")
  tab.click("Reserve a computer")
  tab.type("Name", "Zoe")
  expect form_notices(tab) == ["They can’t have a computer from 3:20 to 4:20. Try another time."]
  tab.type("Starts at", "03:30")
  expect form_notices(tab) == ["3:30 am has already passed."]
  tab.type("Starts at", "23:30")
  expect form_notices(tab) == ["That would run past closing at 6:00 pm."]
    and tab.is_disabled("Reserve")
}
