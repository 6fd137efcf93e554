// Someone whose extra time is at the computer that they already have neither moves nor leaves.
import test_tabs { BrowserTab, css, wait }
import ./day { Day }
import ./extension { Extension }
import ./helpers/clicking { open_on_today }
import ./helpers/device { FakeDevice, at, set_clock }
import ./helpers/mornings { am, ask, bookings_of, give_time_at, morning, person, seat }
import ./helpers/reading { has_block }
import ./wall_clock { DeviceClock }

with test_tabs, DeviceClock = FakeDevice()

fn move(tab: BrowserTab, block: Str, to: Str) {
  for label in [block, "Move…", to, "Move"] { tab.click(label) }
}

// Ann had PC 4 until 9:30 and extra time at PC 3 until 9:50, and her session has been moved there.
fn open_with_ann_moved() -> BrowserTab {
  var day = morning()
  seat(edit day, "Ann", 4, am(9, 30))
  give_time_at(edit day, "Ann", 20, 3)
  tab = open_on_today(day)
  expect has_block(tab, "Ann moves to PC 3, 9:30–9:50")
  move(tab, "Ann is at PC 4, to 9:30", "To PC 3")
  tab
}

test "her block says that she stays, and it can still be moved by itself" {
  tab = open_with_ann_moved()
  expect has_block(tab, "Ann stays at PC 3, 9:30–9:50") and tab.count(css(".block")) == 2
  move(tab, "Ann stays at PC 3, 9:30–9:50", "To PC 5")
  expect has_block(tab, "Ann is at PC 3, to 9:30")
    and has_block(tab, "Ann moves to PC 5, 9:30–9:50")
}

test "her time ends just once, when she leaves" {
  tab = open_with_ann_moved()
  set_clock(at(9, 30))
  expect has_block(tab, "Ann is at PC 3, to 9:50") and not tab.screen().contains("ended")
  set_clock(at(9, 50))
  expect tab.texts(css(".log li"))[..3] == [
    "9:50 Ann’s time at PC 3 ended.",
    "9:30 Ann has PC 3 until 9:50.",
    "9:00 Ann moved from PC 4 to PC 3.",
  ]
}

test "nor does a late Undo give the end of her time as its reason" {
  tab = open_with_ann_moved()
  set_clock(at(9, 35))
  tab.click("Undo")
  expect tab.is_visible(
    "It’s too late to undo that, since Ann carried on at PC 3 at 9:30. Nothing was changed."
  )
}

test "nor does an old card's grant say that she moves to where she now is" {
  var day = morning()
  seat(edit day, "Ann", 4, am(9, 30))
  ask(edit day, "Ann", 20)
  granted = Extension { visitor: person(day, "Ann").id, minutes: 20, seating: :continue_on(2) }
  _ = day.apply(:move(:session(bookings_of(day, "Ann")[0], 2), []))
  expect day.apply(:answer([granted], [], [])) == "Ann was given 20 min more. Ann stays at PC 3."
}
