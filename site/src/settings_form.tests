import test_tabs { BrowserTab, css, open_tab }
import ./helpers/clicking { add, open_with_ann_and_bo }
import ./helpers/reading { facts, has_block, turns }

with test_tabs

test "the advice follows the library's limit" {
  tab = open_tab("/")
  tab.click("Room settings")
  tab.type("Delay limit", "121")
  expect tab.is_disabled("Save")
  tab.type("Delay limit", "12")
  tab.click("Save")
  expect facts(tab, "Priya").last() == "Shorten to 8 min, to keep everyone within the limit."
}

test "a new computer goes to the first person in the line whom it suits" {
  tab = open_tab("/")
  tab.click("Room settings")
  tab.click("Add a computer")
  tab.click("Save")
  expect has_block(tab, "Luis is at PC 7, to 4:05")
  expect facts(tab, "Priya") == [
    "None at PC 2",
    "Would delay Noor (from 1 min).",
    "Wouldn’t solve it.",
    "Shorten to 10 min, to keep everyone within the limit.",
  ]
}

test "settings that would strand someone are refused, and the form stays open to mend them" {
  tab = open_tab("/")
  tab.click("Room settings")
  tab.click("PC 5: Adjustable desk")
  tab.click("Save")
  expect tab.is_visible(
    "Harold needs the adjustable desk, and PC 5 can’t offer that. In the room, click Harold and choose “Move…”, or click PC 5 and choose “Out of order…”."
  )
  tab.click("PC 5: Adjustable desk")
  expect tab.count(css("dialog .alert")) == 0
  tab.click("PC 6: Working")
  tab.click("Save")
  expect tab.is_visible(
    "Jun is booked at PC 6, so it has to stay in use. In the room, click Jun and choose “Move…”, or click PC 6 and choose “Out of order…”."
  )
  tab.click("PC 6: Working")
  tab.type("Closing time", "16:30")
  tab.click("Save")
  expect tab.is_visible("Grace’s reservation runs until 4:40 pm, which is past closing.")
  tab.click("Cancel")
  expect tab.is_visible("Closing at 6:00 pm") and tab.is_disabled("Undo")
}

test "an extension stops at closing" {
  tab = open_tab("/")
  tab.click("Take Noor out of the line")
  tab.click("Room settings")
  tab.type("Closing time", "16:40")
  tab.click("Save")
  tab.click("Jun is at PC 6, to 3:55")
  tab.click("Jun asks for more time…")
  tab.type("Minutes", "50")
  tab.click("Add to the queue")
  expect facts(tab, "Jun") == [
    "45 min at PC 6",
    "Would run past closing at 4:40 pm.",
    "Wouldn’t solve it.",
    "Shorten to 45 min, since the room is closing.",
  ]
  tab.type("Minutes for Jun", "46")
  expect tab.is_disabled("Grant 46 min to Jun")
}

fn warnings(tab: BrowserTab) -> List<Text> { tab.texts(css("dialog .alert li")) }

test "the form and the log name someone who loses their turn to an earlier closing" {
  tab = open_with_ann_and_bo()
  tab.click("Room settings")
  tab.type("Closing time", "09:45")
  expect tab.count(css("dialog .alert")) == 0
  tab.type("Closing time", "09:35")
  expect warnings(tab) == ["Bo would lose the turn at 9:30, and get none today."]
  tab.click("Cancel")
  expect turns(tab) == ["9:30 at PC 1"] and tab.count(css(".log li")) == 3

  tab.click("Room settings")
  tab.type("Closing time", "09:35")
  tab.click("Save")
  expect turns(tab) == ["No turn today"] and tab.texts(css(".allowance")) == ["0 of 10 min"]
  expect tab.texts(css(".log li"))[..2] == [
    "9:00 Bo lost the turn at 9:30, and gets none today.",
    "9:00 The room’s settings were changed.",
  ]
}

test "they name everyone whose turn is put off by a change of equipment, with both times" {
  tab = open_with_ann_and_bo()
  add(tab, "Cy", "15")
  tab.click("Room settings")
  tab.click("PC 3: Scanner")
  tab.click("Save")
  add(tab, "Di", "30", needs: "The scanner")
  expect turns(tab) == ["9:15 at PC 3", "9:30 at PC 1"]

  tab.click("Room settings")
  tab.click("PC 3: Scanner")
  expect warnings(tab) == [
    "Bo’s turn would be put off from 9:15 to 9:30.",
    "Di’s turn would be put off from 9:30 to 10:00.",
  ]
  tab.click("Save")
  expect turns(tab) == ["9:30 at PC 1", "10:00 at PC 1"]
  expect tab.texts(css(".allowance")) == ["0 of 10 min", "0 of 10 min"]
  expect tab.texts(css(".log li"))[..2] == [
    "9:00 Di’s turn was put off from 9:30 to 10:00.",
    "9:00 Bo’s turn was put off from 9:15 to 9:30.",
  ]
}
