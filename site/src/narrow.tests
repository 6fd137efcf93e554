// Ordinary names fit the page, from a phone's width up.
import test_tabs { BrowserTab, css }
import ./day { Day }
import ./helpers/clicking { open_on_today }
import ./helpers/device { FakeDevice }
import ./helpers/mornings { am, ask, join, morning, seat }
import ./helpers/samples { desk_pc, plain_pc, scanner, scanner_pc }
import ./wall_clock { DeviceClock }

with test_tabs, DeviceClock = FakeDevice()

// In a room of three computers, the first person's request is solved by a swap with the second.
fn swap_on_offer(first: Str, second: Str, waiting: [Text]) -> Day {
  var day = morning()
  day.room.rearrange([scanner_pc, desk_pc, plain_pc], am(20, 0), 10)
  seat(edit day, first, 1, am(9, 30))
  seat(edit day, second, 3, am(9, 30))
  for name in waiting { join(edit day, name, 30, needs: scanner) }
  ask(edit day, first, 20)
  day
}

// Each button is within the sides of its card, and its words are within the button.
fn holds_its_buttons(tab: BrowserTab, card: Str) -> Bool {
  (box, buttons) = (tab.bounding_boxes(css(card))[0], css("{card} button"))
  tab.bounding_boxes(buttons).all(it => box.x <= it.x and it.x + it.width <= box.x + box.width)
    and not tab.overflows_horizontally(buttons)
}

// The minutes beside a name are in smaller type, and never wrap.
fn has_each_name_on_one_line(tab: BrowserTab) -> Bool {
  line = tab.bounding_boxes(css(".wants"))[0].height
  tab.bounding_boxes(css(".who b")).all(it => it.height < 2.0 * line)
}

test "a swap between two full names fits its card, and a long first name stays whole" {
  tab = open_on_today(swap_on_offer("Maria Rodriguez", "Christopher Johnson", ["Bartholomew"]))
  tab.resize(each(360, 390, 1030, 1366), 800)
  expect tab.is_visible("Maria Rodriguez swaps seats with Christopher Johnson at PC 3")
  expect holds_its_buttons(tab, ".request") and not tab.overflows_horizontally(css("html"))
  expect has_each_name_on_one_line(tab)
}

// The widths at which the layout changes, and some between them.
const widths: List<Int> = [
  360, 390, 480, 640, 641, 768, 769, 820, 900, 1023, 1024, 1100, 1180, 1260, 1280, 1366, 1920,
]

test "at any width, the widest names leave every button in its card, and 12 letters stay whole" {
  set_time_limit(120s)
  long = each("W".repeat(24), "Maximiliano Mohammedammo")
  day = swap_on_offer(long, long, ["W".repeat(12), "Mohammedammo", "Bartholomew"])
  tab = open_on_today(day)
  for width in widths {
    tab.resize(width, 3000)
    for previewed in ["h1", ".request h3", ".suggestion p"] {
      tab.hover(css(previewed))
      expect [".request", ".suggestion", ".line"].all(card => holds_its_buttons(tab, card))
      expect not tab.overflows_horizontally(css("html, .desk > *, .request, .panel"))
      expect has_each_name_on_one_line(tab)
    }
  }
}

test "the widest name fits the line and the forms on a phone" {
  long = "W".repeat(24)
  tab = open_on_today(swap_on_offer("Ann", long, [long]))
  tab.resize(360, 3000)
  expect holds_its_buttons(tab, ".line") and not tab.overflows_horizontally(css("html, .line"))
  steps: List<Text> = each(
    ["Edit {long}…", "The adjustable desk"],
    ["New request"],
    ["Reserve a computer", "The adjustable desk"],
    ["Room settings", "PC 1: Scanner"],
    ["Ann is at PC 1, to 9:30", "Move…"],
  )
  for label in steps { tab.click(label) }
  expect holds_its_buttons(tab, "dialog") and not tab.overflows_horizontally(css("dialog"))
}
