import test_tabs { BrowserTab, css, open_tab, wait }
import ./helpers/reading { askers, has_block }

with test_tabs

fn turn_labels(tab: BrowserTab) -> List<Text> { tab.texts(css(".block[data-role=turn] small")) }

// Reads a block's place off the drawing, as (lane, minutes from 3:30, minutes long).
fn measured(tab: BrowserTab, name: Str) -> (Int, Int, Int) {
  ticks = tab.bounding_boxes(css(".tick"))
  minute = (ticks[1].x - ticks[0].x) / 15.0
  slot = tab.bounding_box(css(".slot", showing: name))
  lanes = tab.bounding_boxes(css(".computers li"))
  lane = lanes.find_where(it => (it.y - slot.y).abs() < 2.0) else panic("it's in no lane")
  whole = (slot.x - ticks[1].x, slot.width)
  (
    lane + 1,
    (whole.0 / minute).round().to_int_clamped(-999, 999),
    (whole.1 / minute).round().to_int_clamped(0, 999),
  )
}

test "each block is drawn in its computer's lane, at its time" {
  tab = open_tab("/")
  expect tab.texts(css(".tick"))[..2] == ["3:15", "3:30"]
  expect measured(tab, "Omar") == (4, 20, 45)
  expect measured(tab, "Luis") == (2, 2, 45)
  expect measured(tab, "Jun") == (6, -20, 45)
}

test "as the clock moves on, turns become sessions" {
  tab = open_tab("/")
  expect turn_labels(tab) == ["3:25–3:55", "3:32–4:17", "3:45–4:15", "3:55–4:25"]
  tab.click("+5 min")
  expect has_block(tab, "Tom is at PC 1, to 3:55")
  expect turn_labels(tab) == ["3:32–4:17", "3:45–4:15", "3:55–4:25"]
}

test "the afternoon is kept through a reload, until it's started over" {
  tab = open_tab("/")
  tab.click("+15 min")
  tab.reload()
  expect tab.is_visible("3:35 pm")
  tab.click("Start over")
  expect tab.is_visible("3:20 pm")
}

test "when someone leaves early, the next person sits down at once" {
  tab = open_tab("/")
  tab.click("Maya is at PC 1, to 3:25")
  tab.click("Maya has left")
  expect tab.is_visible("Maya left. Tom has PC 1 until 3:50.")
    and askers(tab) == ["Walter", "Priya"]
}

test "canceling a reservation gives its computer to the line" {
  tab = open_tab("/")
  tab.click("Omar has reserved PC 4, 3:50–4:35")
  tab.click("Cancel Omar’s reservation")
  expect has_block(tab, "Luis is expected at PC 4, 3:25–4:10")
}

test "the present and closing time are marked where the axis has them" {
  tab = open_tab("/")
  tab.set_reduced_motion(true)
  tab.click("+5 min")
  tab.click("+5 min")
  expect (tab.bounding_box(css(".now")).x - tab.bounding_box(css(".tick", text: "3:30")).x).abs()
    < 1.0
  expect (tab.bounding_box(css(".closed")).x - tab.bounding_box(css(".tick", text: "6:00")).x).abs()
    < 1.0
}

// The labels that are drawn, each of which has to be wholly inside the part that's scrolled to.
fn whole_labels(tab: BrowserTab) -> List<Text> {
  wait(1s)
  (frame, drawn) = (tab.bounding_box(css(".scroller")), css(".tick span:not(.cut)"))
  for label in tab.bounding_boxes(drawn) {
    expect frame.x <= label.x + 0.5 and label.x + label.width <= frame.x + frame.width + 0.5
  }

  tab.texts(drawn)
}

test "no label is cut off, at any width or however far it's scrolled" {
  tab = open_tab("/")
  tab.set_reduced_motion(true)
  tab.resize(1366, 768)
  expect whole_labels(tab) == ["3:15", "3:30", "3:45", "4:00", "4:15", "4:30", "4:45"]
  tab.scroll_by(css(".scroller"), 35.0, 0.0)
  expect whole_labels(tab) == ["3:30", "3:45", "4:00", "4:15", "4:30", "4:45", "5:00"]
  for width in 1030..1500 by 70 {
    tab.resize(width, 768)
    expect whole_labels(tab).size >= 5
  }
}
