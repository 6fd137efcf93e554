import test_tabs { BrowserTab, css, wait }
import ./day { Day }
import ./helpers/clicking { open_on_today }
import ./helpers/device { FakeDevice, at, set_clock }
import ./helpers/mornings { am, ask, bo_waits_for_ann, join, morning, saved, seat }
import ./helpers/other_tab { pass_day_on }
import ./helpers/reading { askers, facts, has_block, turns }
import ./helpers/samples { desk, scanner }
import ./wall_clock { DeviceClock }

with test_tabs, DeviceClock = FakeDevice()

fn suggestion(tab: BrowserTab) -> List<Text> { tab.texts(css(".suggestion :is(p, li)")) }

fn ann_is_in_bos_way() -> Day {
  var day = morning()
  seat(edit day, "Ann", 1, am(10, 0))
  ask(edit day, "Ann", 10)
  join(edit day, "Bo", 30, needs: scanner)
  day
}

test "one click makes the suggested move, and one Undo puts both people back" {
  tab = open_on_today(ann_is_in_bos_way())
  expect suggestion(tab) == [
    "If Ann moves to PC 3, that saves 60 min of waiting, and delays nobody.",
    "Bo sits down 60 min sooner: 10:00 → 9:00.",
  ]
  tab.click("Make this move")
  expect has_block(tab, "Bo is at PC 1, to 9:30") and has_block(tab, "Ann is at PC 3, to 10:00")
  expect askers(tab) == ["Ann"] and facts(tab, "Ann")[0] == "60 min at PC 3"
  expect suggestion(tab).is_empty()
  tab.click("Undo")
  expect has_block(tab, "Ann is at PC 1, to 10:00") and turns(tab) == ["10:00 at PC 1"]
  expect tab.count(css(".previewing")) == 0
}

test "pointing at it previews it, and neither that nor the clock makes it" {
  tab = open_on_today(bo_waits_for_ann(am(10, 0), am(9, 10)))
  expect suggestion(tab) == [
    "If Ann swaps seats with Cy at PC 3, that saves 50 min of waiting, and delays nobody.",
    "Bo sits down 50 min sooner: 10:00 → 9:10.",
  ]
  tab.hover(css(".suggestion"))
  expect tab.is_visible("Preview: if Ann swaps seats with Cy at PC 3")
  expect has_block(tab, "Ann is at PC 3, to 10:00") and has_block(tab, "Cy is at PC 1, to 9:10")
  expect has_block(tab, "Bo is expected at PC 1, 9:10–9:40")
  expect tab.texts(css(".would")) == ["→ 9:10 at PC 1"]
  tab.hover(css("h1"))
  set_clock(at(9, 15))
  expect has_block(tab, "Ann is at PC 1, to 10:00") and turns(tab) == ["10:00 at PC 1"]
  tab.focus("Make this move")
  expect has_block(tab, "Bo is expected at PC 1, 9:15–9:45")
}

test "the preview doesn't shift it, at any width" {
  tab = open_on_today(ann_is_in_bos_way())
  for width in [320, 340, 360, 380, 400, 420, 700, 1024, 1366] {
    tab.resize(width, 2000)
    tab.hover(css("h1"))
    before = tab.bounding_box(css(".suggestion"))
    tab.hover(css(".suggestion"))
    expect tab.count(css(".suggestion.previewed")) == 1
    expect tab.bounding_box(css(".suggestion")) == before
  }
}

test "a suggestion that another tab has overtaken is refused if it would delay anyone at all" {
  (ann_until, cy_until, how) = each(
    (am(10, 0), am(9, 10), "beyond the limit"),
    (am(9, 15), am(9, 5), "in a way that wasn’t shown"),
  )
  var day = bo_waits_for_ann(ann_until, cy_until)
  tab = open_on_today(day)
  join(edit day, "Di", 30)
  pass_day_on(day, tab, is_heard: false)
  tab.click("Make this move")
  expect tab.is_visible(
    "The room has just changed, and that would now delay Di {how}. Nobody was moved."
  )
  expect tab.stored(:local, "today") == saved(day) and tab.is_disabled("Undo")
  expect suggestion(tab).is_empty()
}

fn open_with_two_to_suggest() -> BrowserTab {
  var day = ann_is_in_bos_way()
  seat(edit day, "Cy", 2, am(9, 30))
  join(edit day, "Di", 30, needs: desk)
  open_on_today(day)
}

test "one that appears under the resting pointer isn't previewed until it's pointed at" {
  tab = open_with_two_to_suggest()
  tab.click("Make this move")
  expect has_block(tab, "Cy is at PC 2, to 9:30") and tab.count(css(".previewing")) == 0
  tab.hover(css(".suggestion p"))
  expect tab.is_visible("Preview: if Cy moves to PC 4")
}

test "a double click makes one move only" {
  tab = open_with_two_to_suggest()
  tab.double_click("Make this move")
  expect has_block(tab, "Ann is at PC 3, to 10:00") and turns(tab) == ["9:30 at PC 2"]
}
