import test_tabs { BrowserTab, css, open_tab }
import ./helpers/reading { has_block }

with test_tabs

fn choice_effect(tab: BrowserTab, name: Str) -> List<Text> {
  tab.texts(css("[aria-label='{name}’s request'] .consequences p"))
}

// How many of the ruler's minutes are harmless, within the limit, over it, and impossible.
fn notches(tab: BrowserTab, name: Str) -> List<Int> {
  ["harmless", "within_limit", "over_limit", "impossible"].map(verdict => {
    tab.count(css("[aria-label='{name}’s request'] .notches [data-verdict={verdict}]"))
  })
}

test "the ruler colors each minute, for the seating that's chosen" {
  tab = open_tab("/")
  expect notches(tab, "Walter") == [10, 0, 0, 50] and notches(tab, "Priya") == [0, 6, 54, 0]
  expect notches(tab, "Maya") == [25, 0, 0, 35]
  tab.click("Maya stays at PC 1")
  expect notches(tab, "Maya") == [0, 10, 35, 15]
}

test "sliding shows exactly who would wait, and for how long" {
  tab = open_tab("/")
  expect choice_effect(tab, "Priya")
    == ["6 min is within the limit.", "Luis waits 6 min longer (10 in all): 3:32 → 3:38."]
  tab.type("Minutes for Priya", "20")
  expect choice_effect(tab, "Priya") == [
    "20 min goes over the limit.",
    "Luis waits 13 min longer (17 in all): 3:32 → 3:45.",
    "Edith waits 45 min longer: 3:45 → 4:30.",
  ]
  tab.click("Use the advice")
  expect tab.value("Minutes for Priya") == "6"
}

test "a request can be shortened" {
  tab = open_tab("/")
  tab.type("Minutes for Walter", "4")
  expect choice_effect(tab, "Walter") == ["4 min delays nobody."]
  tab.click("Grant 4 min to Walter")
  expect has_block(tab, "Walter is at PC 3, to 3:34")
}

test "the librarian can go over the limit, but not into a reservation" {
  tab = open_tab("/")
  tab.type("Minutes for Walter", "11")
  expect choice_effect(tab, "Walter") == ["11 min would run into Grace’s reservation at 3:40."]
  expect tab.is_disabled("Grant 11 min to Walter")
  tab.type("Minutes for Priya", "7")
  tab.click("Grant 7 min anyway to Priya")
  expect tab.texts(css(".allowance.over")) == ["11 of 10 min"]
}

test "a choice lasts as the clock ticks, and is judged again when another request takes its seat" {
  tab = open_tab("/")
  tab.click("Walter moves to PC 4 at 3:30")
  tab.type("Minutes for Walter", "15")
  tab.click("+1 min")
  expect choice_effect(tab, "Walter") == ["15 min delays nobody."]
  tab.click("Grant 20 min to Maya")
  expect choice_effect(tab, "Walter") == ["15 min would run into Maya’s extra time at 3:25."]
  expect tab.is_disabled("Grant 15 min to Walter")
}

test "a double click answers one request only" {
  tab = open_tab("/")
  tab.double_click("Decline Maya’s request")
  expect tab.count(css(".request")) == 2
}

test "starting over puts the rulers back" {
  tab = open_tab("/")
  tab.type("Minutes for Priya", "20")
  tab.click("Start over")
  expect tab.value("Minutes for Priya") == "6"
}

test "the ruler marks what was asked for, and not what's advised" {
  tab = open_tab("/")
  ruler = "[aria-label='Priya’s request'] .ruler"
  mark = tab.bounding_box(css("{ruler} .asked"))
  notch = tab.bounding_boxes(css("{ruler} .notches i"))[19]
  expect notch.x < mark.x + mark.width / 2.0 < notch.x + notch.width
}

test "at every length, the notch, the words and the button agree" {
  tab = open_tab("/")
  ruler = "[aria-label='Maya’s request'] .notches"
  tab.click("Maya stays at PC 1")

  // Tom is waiting for her scanner, and Ingrid has it reserved 45 minutes after Maya's time is up.
  for minutes in 1..=60 {
    (verdict, headline) = match minutes {
      1..=10 => ("within_limit", "is within the limit")
      11..=45 => ("over_limit", "goes over the limit")
      else => ("impossible", "would run into Ingrid’s reservation at 4:10")
    }

    tab.type("Minutes for Maya", "{minutes}")
    expect tab.attribute(css("{ruler} i:nth-child({minutes})"), "data-verdict") == verdict
    expect choice_effect(tab, "Maya")[0] == "{minutes} min {headline}."
    anyway = if verdict == "over_limit" { " anyway" } else { "" }
    expect tab.is_disabled("Grant {minutes} min{anyway} to Maya") == (verdict == "impossible")
  }
}
