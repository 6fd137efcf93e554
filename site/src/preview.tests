import test_tabs { css, open_tab }
import ./helpers/reading { has_block }

with test_tabs

test "pointing at a request previews it, and pointing away shows the room as it is" {
  tab = open_tab("/")
  tab.hover(css(".request h3", text: "Priya"))
  expect tab.is_visible("Preview: if Priya gets 6 min")
  expect has_block(tab, "Priya is at PC 2, to 3:32")
  expect has_block(tab, "Priya would have extra time at PC 2, to 3:38")
  expect has_block(tab, "Luis is expected at PC 2, 3:38–4:23")
  expect tab.texts(css(".late")) == ["+6 min"] and tab.texts(css(".would")) == ["→ 3:38 at PC 2"]

  tab.hover(css("h1"))
  expect has_block(tab, "Luis is expected at PC 2, 3:32–4:17") and tab.count(css(".would")) == 0
}

test "the preview follows the slider and the seating" {
  tab = open_tab("/")
  tab.type("Minutes for Priya", "20")
  expect tab.texts(css(".late.over")) == ["+13 min", "+45 min"]

  // Luis no longer waits for Priya's computer, so Noor has it, a little sooner than she'd been
  // told.
  expect tab.texts(css(".would")) == ["→ 3:45 at PC 5", "→ 4:30 at PC 5", "→ 3:52 at PC 2"]

  tab.click("Maya swaps seats with Dev at PC 4")
  expect has_block(tab, "Dev is at PC 1, to 3:25") and has_block(tab, "Maya is at PC 4, to 3:25")
  tab.click("Maya moves to PC 4 at 3:25")
  expect has_block(tab, "Maya is at PC 1, to 3:25")
  expect has_block(tab, "Maya would have extra time at PC 4, to 3:45")
}

test "a preview changes nothing" {
  tab = open_tab("/")
  tab.type("Minutes for Priya", "20")
  tab.reload()
  expect has_block(tab, "Luis is expected at PC 2, 3:32–4:17")
}
