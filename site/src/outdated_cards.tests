// A card can be out of date when it's clicked, if another tab or the clock has just changed the
// room.
import json
import test_tabs { BrowserTab, css, open_tab }
import ./day { Day }
import ./reading { askers, facts }
import ./samples { tangled_room }

with test_tabs

fn open_tangled(browser: Str) -> BrowserTab {
  tab = open_tab("/", browser: browser)
  tab.store(:local, "practice", json.encode(Day { room: tangled_room() }))
  tab
}

fn refusal(name: Str) -> Text {
  "The room has just changed, and that would now delay {name} beyond the limit. Nothing was granted."
}

test "the advice is worked out again after each grant" {
  tab = open_tangled("desk")
  expect tab.texts(css(".advice"))
    == ["Grant all 30 min.", "Grant all 30 min.", "Grant all 10 min.", "Grant all 10 min."]
  tab.click("Grant 10 min to Visitor 3")
  expect facts(tab, "Visitor 2")[3] == "Shorten to 4 min, to keep everyone within the limit."
}

test "advice that another tab's grant has overtaken can't go over the limit" {
  (tab, other) = (open_tangled("desk"), open_tangled("elsewhere"))
  other.click("Grant 10 min to Visitor 3")
  tab.store(:local, "practice", other.stored(:local, "practice"), is_heard: false)
  tab.click("Grant 10 min to Visitor 2")
  expect tab.is_visible(refusal("Visitor 13")) and tab.count(css(".allowance.over")) == 0
  expect facts(tab, "Visitor 2")[3] == "Shorten to 4 min, to keep everyone within the limit."
}

test "nor can all of the advice, once another tab has lowered the limit" {
  (tab, other) = (open_tab("/"), open_tab("/", browser: "elsewhere"))
  other.click("Room settings")
  other.type("Delay limit", "9")
  other.click("Save")
  tab.store(:local, "practice", other.stored(:local, "practice"), is_heard: false)
  tab.click("Answer all 3 as advised")
  expect tab.is_visible(refusal("Luis")) and askers(tab) == ["Maya", "Walter", "Priya"]
}

test "granting anyway allows only the delays that the card showed" {
  (tab, other) = (open_tab("/"), open_tab("/", browser: "elsewhere"))
  tab.type("Minutes for Priya", "20")
  other.click("Take Luis out of the line")
  tab.store(:local, "practice", other.stored(:local, "practice"), is_heard: false)
  tab.click("Grant 20 min anyway to Priya")
  expect tab.is_visible(refusal("Noor")) and askers(tab) == ["Maya", "Walter", "Priya"]
  tab.click("Grant 20 min anyway to Priya")
  expect tab.texts(css(".allowance.over")) == ["20 of 10 min"]
}
