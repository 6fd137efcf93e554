import test_tabs { BrowserTab, css, open_tab, wait }
import ./helpers/clicking { open_on_today }
import ./helpers/device { FakeDevice, at, set_clock }
import ./helpers/mornings { am, bo_waits_for_ann, give_time_at, join, morning, reserve, seat }
import ./helpers/other_tab { pass_day_on }
import ./helpers/reading { facts, has_block, refusals, turns }
import ./helpers/samples { scanner }
import ./wall_clock { DeviceClock }

with test_tabs, DeviceClock = FakeDevice()

fn open_form(tab: BrowserTab, block: Str) {
  tab.click(block)
  tab.click("Move…")
}

fn choices(tab: BrowserTab) -> List<Text> { tab.texts(css(".choice b")) }

fn effects(tab: BrowserTab, choice: Str) -> List<Text> {
  tab.texts(css("[aria-label='Choice: {choice}'] li"))
}

test "a swap that would pass the limit needs “Move anyway”" {
  var day = bo_waits_for_ann(am(10, 0), am(9, 10))
  join(edit day, "Di", 30)
  tab = open_on_today(day)
  open_form(tab, "Ann is at PC 1, to 10:00")
  expect tab.is_disabled("Move")
  expect effects(tab, "Swap with Cy at PC 3")
    == ["Bo sits down 50 min sooner: 10:00 → 9:10.", "Di waits 30 min longer: 9:10 → 9:40."]
  tab.click("Swap with Cy at PC 3")
  expect tab.texts(css("dialog footer button")) == ["Cancel", "Move anyway"]
  tab.click("Move anyway")
  expect turns(tab) == ["9:10 at PC 1", "9:40 at PC 1"]
  expect tab.texts(css(".allowance")) == ["0 of 10 min", "30 of 10 min"]
  expect tab.texts(css(".log li"))[..3] == [
    "9:00 Di’s turn was put off from 9:10 to 9:40.",
    "9:00 Bo’s turn was brought forward from 10:00 to 9:10.",
    "9:00 Ann and Cy swapped seats, so Ann has PC 3 and Cy has PC 1.",
  ]
  tab.click("Undo")
  expect turns(tab) == ["10:00 at PC 1", "9:10 at PC 3"]
  expect tab.texts(css(".allowance")) == ["0 of 10 min", "0 of 10 min"]
}

test "one within the limit doesn't, and later advice counts its delay" {
  var day = bo_waits_for_ann(am(9, 30), am(9, 36))
  join(edit day, "Di", 60)
  tab = open_on_today(day)
  open_form(tab, "Ann is at PC 1, to 9:30")
  tab.click("Swap with Cy at PC 3")
  tab.click("Move")
  expect turns(tab) == ["9:36 at PC 1", "9:30 at PC 3"]
  expect tab.texts(css(".allowance")) == ["6 of 10 min", "0 of 10 min"]
  tab.click("Cy is at PC 1, to 9:36")
  tab.click("Cy asks for more time…")
  tab.click("Add to the queue")
  expect facts(tab, "Cy")[3] == "Shorten to 4 min, to keep everyone within the limit."
}

test "the form offers just the computers that suit and are free" {
  var day = morning()
  seat(edit day, "Ann", 1, am(9, 30), needs: scanner)
  seat(edit day, "Cy", 3, am(9, 30))
  reserve(edit day, "Gus", 4, am(9, 29), am(10, 0))
  reserve(edit day, "Ivy", 5, am(9, 30), am(10, 0))
  tab = open_on_today(day)
  open_form(tab, "Ann is at PC 1, to 9:30")
  expect choices(tab).is_empty() and tab.is_visible("No other computer has the scanner.")
  for (block, numbers) in [
    ("Cy is at PC 3, to 9:30", "256"),
    ("Gus has reserved PC 4, 9:29–10:00", "26"),
    ("Ivy has reserved PC 5, 9:30–10:00", "1236"),
  ] {
    tab.click("Cancel")
    open_form(tab, block)
    expect choices(tab).join("").replace("To PC ", "") == numbers
  }

  expect effects(tab, "To PC 6") == ["Nobody’s turn changes."]
}

test "with nowhere to go, it says what isn't free" {
  tab = open_tab("/")
  open_form(tab, "Jun is at PC 6, to 3:55")
  expect choices(tab) == ["Swap with Maya at PC 1", "Swap with Priya at PC 2"]

  var day = morning()
  seat(edit day, "Ann", 1, am(9, 30))
  for number in 2..=6 {
    reserve(edit day, "Gus {number}", number, am(9, 10), am(9, 40))
  }

  full = open_on_today(day)
  open_form(full, "Ann is at PC 1, to 9:30")
  expect full.is_visible(
    "No other computer is free from 9:00 to 9:30, and no swap works for both people."
  )
  full.click("Cancel")
  open_form(full, "Gus 2 has reserved PC 2, 9:10–9:40")
  expect full.is_visible("No other computer is free from 9:10 to 9:40.")
}

test "extra time that's still to come moves by itself" {
  var day = morning()
  seat(edit day, "Ann", 1, am(9, 30))
  give_time_at(edit day, "Ann", 10, 4)
  tab = open_on_today(day)
  open_form(tab, "Ann moves to PC 4, 9:30–9:40")
  tab.click("To PC 5")
  tab.click("Move")
  expect has_block(tab, "Ann is at PC 1, to 9:30")
    and has_block(tab, "Ann moves to PC 5, 9:30–9:40")
}

test "a form that another tab has overtaken is refused, says why, and can be sent again" {
  var day = bo_waits_for_ann(am(10, 0), am(9, 10))
  tab = open_on_today(day)
  open_form(tab, "Ann is at PC 1, to 10:00")
  tab.click("Swap with Cy at PC 3")
  join(edit day, "Di", 30)
  pass_day_on(day, tab, is_heard: false)
  tab.click("Move")
  expect tab.is_visible(
    "The room has just changed, and that would now delay Di beyond the limit. Nobody was moved."
  )
  expect has_block(tab, "Ann is at PC 1, to 10:00")
  tab.click("Move anyway")
  expect has_block(tab, "Ann is at PC 3, to 10:00")
}

test "a refusal stays while another computer is chosen" {
  var day = morning()
  seat(edit day, "Ann", 3, am(9, 30))
  tab = open_on_today(day)
  open_form(tab, "Ann is at PC 3, to 9:30")
  tab.click("To PC 4")
  reserve(edit day, "Cy", 4, am(9, 10), am(9, 40))
  pass_day_on(day, tab, is_heard: false)
  tab.click("Move")
  why = "The room has just changed, and that would now run into Cy’s reservation at 9:10. Nobody was moved."
  expect refusals(tab) == [why] and choices(tab) == ["To PC 1", "To PC 2", "To PC 5", "To PC 6"]
  tab.click("To PC 5")
  expect refusals(tab) == [why]
  tab.click("Move")
  expect has_block(tab, "Ann is at PC 5, to 9:30")
}

test "the form notices that the session has ended, and by then it's too late to undo a move" {
  var day = morning()
  seat(edit day, "Ann", 1, am(9, 30))
  tab = open_on_today(day)
  open_form(tab, "Ann is at PC 1, to 9:30")
  tab.click("To PC 3")
  tab.click("Move")
  open_form(tab, "Ann is at PC 3, to 9:30")
  tab.click("To PC 4")
  set_clock(at(9, 30))
  expect tab.is_visible("That booking is no longer in the room.") and tab.is_disabled("Move")
  tab.click("Cancel")
  tab.click("Undo")
  expect tab.is_visible(
    "It’s too late to undo that, since Ann’s time at PC 3 ended at 9:30. Nothing was changed."
  )
}
