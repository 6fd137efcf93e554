import test_tabs { BrowserTab, css, open_tab, wait }
import ./day { Day }
import ./helpers/clicking { open_on_today }
import ./helpers/device { FakeDevice, at, one_tick }
import ./helpers/mornings {
  am, ask, bo_waits_for_the_scanner, correct, give_time_at, join, morning, reserve, saved, seat,
  take_the_rest,
}
import ./helpers/other_tab { pass_day_on }
import ./helpers/reading {
  askers, form_notices, has_block, impact_list, refusals, stored_day, turns,
}
import ./helpers/samples { scanner }
import ./wall_clock { DeviceClock }

with test_tabs, DeviceClock = FakeDevice()

fn edit_block(tab: BrowserTab, summary: Str) {
  tab.click(summary)
  tab.click(css("[role=menuitem]", text: "Edit…"))
}

// The log's last lines, oldest first.
fn logged(tab: BrowserTab, count: Size) -> List<Text> {
  tab.texts(css(".log li span"))[..count].reversed()
}

test "a name is corrected on both blocks and the card, but not in the log's earlier lines" {
  var day = morning()
  seat(edit day, "Anm", 3, am(9, 30))
  give_time_at(edit day, "Anm", 20, 4)
  ask(edit day, "Anm", 10)
  tab = open_on_today(day)
  edit_block(tab, "Anm moves to PC 4, 9:30–9:50")
  expect tab.value("Name") == "Anm" and tab.is_focused("Name")
  tab.type("Name", " Ann ")
  expect impact_list(tab) == ["Nobody who’s in the line would wait longer."]
  tab.click("Save")
  expect has_block(tab, "Ann is at PC 3, to 9:30")
    and has_block(tab, "Ann moves to PC 4, 9:30–9:50")
  expect askers(tab) == ["Ann"] and tab.is_visible("asks for 10 min")
  expect logged(tab, 5) == day.log.map(it => it.text) + ["Anm’s name was changed to Ann."]

  tab.click("Undo")
  expect has_block(tab, "Anm is at PC 3, to 9:30")
    and has_block(tab, "Anm moves to PC 4, 9:30–9:50")
  expect askers(tab) == ["Anm"] and stored_day(tab) == day
}

test "taking a need away moves nobody, but a move may then be suggested" {
  tab = open_on_today(bo_waits_for_the_scanner())
  expect tab.count(css(".suggestion")) == 0
  edit_block(tab, "Ann is at PC 1, to 10:00")
  expect tab.is_checked("The scanner") and not tab.is_checked("The adjustable desk")
  tab.click("The scanner")
  tab.click("Save")
  expect has_block(tab, "Ann is at PC 1, to 10:00") and turns(tab) == ["10:00 at PC 1"]
  expect tab.has_text(css(".suggestion"), "If Ann moves to PC 3")
  expect tab.texts(css(".suggestion li")) == ["Bo sits down 60 min sooner: 10:00 → 9:00."]
  expect logged(tab, 1) == ["Ann’s needs were changed from the scanner to nothing."]
}

test "someone who no longer needs the scanner sits down at once, and one Undo puts them back" {
  day = bo_waits_for_the_scanner()
  tab = open_on_today(day)
  edit_block(tab, "Bo is expected at PC 1, 10:00–10:30")
  tab.click("The scanner")
  expect impact_list(tab).has("Bo sits down 60 min sooner: 10:00 → 9:00.")
  tab.click("Save")
  expect has_block(tab, "Bo is at PC 3, to 9:30") and turns(tab).is_empty()
  tab.click("Undo")
  expect turns(tab) == ["10:00 at PC 1"] and tab.count(css(".who [aria-label=Scanner]")) == 1
  expect stored_day(tab) == day
}

fn bo_waits_for_cy() -> Day {
  var day = morning()
  seat(edit day, "Ann", 1, am(9, 30), needs: scanner)
  seat(edit day, "Cy", 3, am(9, 10))
  take_the_rest(edit day)
  join(edit day, "Bo", 30)
  day
}

test "the form and then the log name everyone whose turn changes, and no delay is counted" {
  var day = bo_waits_for_cy()
  join(edit day, "Di", 30, needs: scanner)
  join(edit day, "Em", 30)
  tab = open_on_today(day)
  tab.click("Edit Bo…")
  tab.click("The scanner")
  expect impact_list(tab) == [
    "Bo’s turn would be put off from 9:10 to 9:30.",
    "Di’s turn would be put off from 9:30 to 10:00.",
    "Em sits down 30 min sooner: 9:40 → 9:10.",
  ]
  tab.click("Save")
  expect logged(tab, 4) == [
    "Bo’s needs were changed from nothing to the scanner.",
    "Em’s turn was brought forward from 9:40 to 9:10.",
    "Bo’s turn was put off from 9:10 to 9:30.",
    "Di’s turn was put off from 9:30 to 10:00.",
  ]
  expect tab.texts(css(".who b")) == ["Bo", "Di", "Em"]
  expect turns(tab) == ["9:30 at PC 1", "10:00 at PC 1", "9:10 at PC 3"]
  expect tab.texts(css(".allowance")) == ["0 of 10 min", "0 of 10 min", "0 of 10 min"]
}

test "Save is refused until the form shows the delay of someone whom another tab has added" {
  var day = bo_waits_for_cy()
  tab = open_on_today(day)
  tab.click("Edit Bo…")
  tab.click("The scanner")
  join(edit day, "Di", 30, needs: scanner)
  pass_day_on(day, tab, is_heard: false)
  expect impact_list(tab) == ["Bo’s turn would be put off from 9:10 to 9:30."]
  tab.click("Save")
  expect tab.is_visible(
    "The room has just changed, and that would now affect Di in a way that wasn’t shown. Nothing was changed."
  )
  expect tab.stored(:local, "today") == saved(day)
  expect impact_list(tab)[1] == "Di’s turn would be put off from 9:30 to 10:00."
  tab.type("Name", "Beau")
  expect refusals(tab).size == 1
  wait(1s)
  tab.click("Save")
  expect turns(tab) == ["9:30 at PC 1", "10:00 at PC 1"]
}

test "a turn can be lost, and got back from the person's row" {
  tab = open_on_today(bo_waits_for_the_scanner())
  tab.click("Edit Bo…")
  tab.click("The adjustable desk")
  expect impact_list(tab) == ["Bo would lose the turn at 10:00, and get none today."]
  tab.click("Save")
  expect turns(tab) == ["No turn today"]
  tab.click("Edit Bo…")
  tab.click("The adjustable desk")
  expect impact_list(tab).has("Bo has no turn today, and gets one at 10:00.")
  tab.click("Save")
  expect turns(tab) == ["10:00 at PC 1"]
}

fn open_on_ann() -> (Day, BrowserTab) {
  var day = morning()
  seat(edit day, "Ann", 3, am(9, 10))
  tab = open_on_today(day)
  edit_block(tab, "Ann is at PC 3, to 9:10")
  (day, tab)
}

test "a name can't be blank, and saving with nothing changed does nothing at all" {
  (day, tab) = open_on_ann()
  for blank in ["", "   "] {
    tab.type("Name", blank)
    expect tab.is_disabled("Save")
  }

  DeviceClock.set(at(9, 5))
  tab.type("Name", each("Ann", " Ann "))
  tab.click("Save")
  expect tab.count(css("dialog")) == 0 and tab.count(css(".toast")) == 0
  expect tab.stored(:local, "today") == saved(day) and tab.is_disabled("Undo")
}

test "once the person has gone, the form says so and can't be saved" {
  (day, tab) = open_on_ann()
  tab.type("Name", each("Anne", "Ann"))
  DeviceClock.set(at(9, 10))
  if each(true, false) { wait(one_tick) } else { tab.click("Save") }
  expect form_notices(tab) == ["Ann has already gone."] and tab.is_disabled("Save")
  expect tab.stored(:local, "today") == saved(day)
}

test "a need that the person's computer lacks can be added once they've been moved" {
  var day = morning()
  reserve(edit day, "Gus", 3, am(10, 0), am(10, 30))
  tab = open_on_today(day)
  edit_block(tab, "Gus has reserved PC 3, 10:00–10:30")
  tab.click("The scanner")
  expect tab.is_disabled("Save")
    and tab.is_visible(
      "Gus’s reservation is at PC 3, which can’t offer the scanner. Leave the new need off until you’ve used “Move…” on that booking."
    )
  tab.click("Cancel")
  tab.click("Gus has reserved PC 3, 10:00–10:30")
  tab.click("Move…")
  tab.click("To PC 1")
  tab.click("Move")
  edit_block(tab, "Gus has reserved PC 1, 10:00–10:30")
  tab.click("The scanner")
  tab.click("Save")
  expect tab.count(css(".block [aria-label=Scanner]")) == 1
}

test "what another tab has corrected meanwhile isn't taken back" {
  var day = bo_waits_for_the_scanner()
  tab = open_on_today(day)
  tab.click("Edit Bo…")
  tab.click("The scanner")
  _ = correct(edit day, "Bo", to: "Beau")
  is_heard = each(true, false)
  pass_day_on(day, tab, is_heard: is_heard)
  expect tab.value("Name") == if is_heard { "Beau" } else { "Bo" }
  tab.click("Save")
  expect has_block(tab, "Beau is at PC 3, to 9:30")
}

test "it works in Practice, and is kept through a reload" {
  tab = open_tab("/")
  tab.click("Edit Luis…")
  tab.type("Name", "Luís")
  tab.click("Save")
  tab.reload()
  expect tab.texts(css(".who b")) == ["Tom", "Luís", "Edith", "Noor"]
  expect has_block(tab, "Luís is expected at PC 2, 3:32–4:17")
  expect tab.texts(css(".allowance"))[1] == "4 of 10 min"
}

test "what's chosen on someone's card outlasts their correction" {
  tab = open_tab("/")
  tab.type("Minutes for Priya", "3")
  edit_block(tab, "Priya is at PC 2, to 3:32")
  tab.type("Name", "Pria")
  tab.click("Save")
  expect tab.is_visible("Grant 3 min to Pria")
  tab.click("Use the advice")
  expect tab.is_visible("Grant 6 min to Pria")
}

test "in Practice, people who are renamed play their own parts" {
  tab = open_tab("/")
  tab.click("Answer all 3 as advised")
  for (from, to) in [("Harold", "Hal"), ("Hal", "Harry")] {
    edit_block(tab, "{from} is at PC 5, to 3:45")
    tab.type("Name", to)
    tab.click("Save")
  }

  edit_block(tab, "Walter is at PC 3, to 3:40")
  tab.type("Name", "Harold")
  tab.click("Save")
  tab.reload()
  tab.click("Skip ahead to 3:35")
  expect askers(tab) == ["Harry"]
}

// This is how the page saved a desk before it had corrections.
const old_desk = `{"date":"2027-03-01","day":{"room":{"schedule":{"computers":[{"equipment":{"scanner":true,"adjustable_desk":false},"is_in_service":true}],"closing":1200,"bookings":[{"visitor":{"id":1,"name":"Anm","needs":{"scanner":false,"adjustable_desk":false}},"kind":"walk_in","computer":0,"start":540,"end":570}]},"limit":10,"now":540,"line":[],"requests":[],"next_id":2},"log":[{"at":540,"text":"Anm has PC 1 until 9:30."}]}}`

test "a desk that was saved before still opens, and can be corrected" {
  tab = open_tab("/")
  tab.store(:local, "today", old_desk)
  tab.click("Today")
  edit_block(tab, "Anm is at PC 1, to 9:30")
  tab.type("Name", "Ann")
  tab.click("Save")
  expect logged(tab, 2) == ["Anm has PC 1 until 9:30.", "Anm’s name was changed to Ann."]
  expect stored_day(tab)?.originals.size == 0
}
