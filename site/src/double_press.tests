// A double click, or two quick presses of Enter, does just what one press does.
import test_tabs { BrowserTab, css, role, wait }
import ./day { Day }
import ./helpers/clicking { open_on_today }
import ./helpers/device { FakeDevice }
import ./helpers/mornings { am, ask, join, morning, reserve, seat }
import ./helpers/reading { askers, has_block, turns }
import ./helpers/samples { desk, plain_pc, scanner, scanner_pc }
import ./wall_clock { DeviceClock }

with test_tabs, DeviceClock = FakeDevice()

type Way = mouse | keyboard

fn press_twice(tab: BrowserTab, target: Str, way: Way) {
  match way {
    :mouse => tab.double_click(target)
    :keyboard => {
      tab.press_in(target, "enter")
      wait(200ms)
      tab.press("enter")
    }
  }
}

// Ten people ask for 10 minutes each. The last two have no advice yet, and their requests would
// delay Kim and run into Lee's reservation.
fn ten_requests() -> Day {
  var day = morning()
  day.room.rearrange(day.room.schedule.computers + List.filled(4, plain_pc), am(20, 0), 10)
  for number in 3..=10 { seat(edit day, "User {number}", number, am(9, 30)) }
  seat(edit day, "Ivy", 1, am(9, 30), needs: scanner)
  seat(edit day, "Jo", 2, am(9, 30), needs: desk)
  join(edit day, "Kim", 30, needs: scanner)
  reserve(edit day, "Lee", 2, am(9, 30), am(10, 30), needs: desk)
  for number in 3..=10 { ask(edit day, "User {number}", 10) }
  for name in ["Ivy", "Jo"] { ask(edit day, name, 10) }
  day
}

test "answering the first 8 leaves the rest for a later press" {
  tab = open_on_today(ten_requests())
  press_twice(tab, "Answer the first 8 as advised", each(Way.all))
  wait(3s)
  expect askers(tab) == ["Ivy", "Jo"] and has_block(tab, "User 10 is at PC 10, to 9:40")
  expect turns(tab) == ["9:30 at PC 1"] and tab.texts(css(".allowance")) == ["0 of 10 min"]

  tab.click("Answer all 2 as advised")
  expect askers(tab).is_empty() and turns(tab) == ["9:40 at PC 1"]
  expect has_block(tab, "Ivy is at PC 1, to 9:40") and has_block(tab, "Jo is at PC 2, to 9:30")
}

// The name of each button that Tab reaches under the top bar. One User's stand for all of theirs.
fn buttons(tab: BrowserTab) -> List<Text> {
  var names = Set<Text>()
  tab.focus("New request")
  while tab.count(css("main :focus")) == 1 {
    if tab.count(css("button:focus:not([aria-haspopup])")) == 1 {
      name = tab.name_of(css(":focus"))
      if not name.contains("User") or name.contains("User 3") { names.add(name) }
    }

    tab.press("tab")
  }

  names.keys()
}

test "no button of the queue or the line takes two steps for a double press" {
  set_time_limit(120s)
  way = each(Way.all)

  // Whatever is answered, moved or removed, there's another to take its place.
  var day = ten_requests()
  day.room.rearrange(
    day.room.schedule.computers + [scanner_pc, scanner_pc, plain_pc, plain_pc],
    am(20, 0),
    10,
  )
  for number in [11, 12] { seat(edit day, "User {number}", number, am(10, 0)) }
  join(edit day, "Max", 30, needs: scanner)
  tab = open_on_today(day)
  (names, undo) = (buttons(tab), role(:button, "Undo"))
  expect names.has("Answer the first 8 as advised") and names.has("Make this move")
  for name in names {
    press_twice(tab, name, way)
    wait(3s)
    if tab.is_visible("Cancel") { tab.click("Cancel") }
    if tab.is_enabled(undo) { tab.click(undo) }
    expect tab.is_disabled(undo)
  }
}

test "Undo doesn't have to wait for that" {
  tab = open_on_today(ten_requests())
  tab.press_in("Answer the first 8 as advised", "enter")
  expect askers(tab).size == 2
  tab.press("ctrl+z")
  expect askers(tab).size == 10
}
