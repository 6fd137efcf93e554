import json
import test_tabs { css, open_tab }
import ./helpers/mornings { am, join, morning, seat }
import ./helpers/samples { scanner }

with test_tabs

test "the line shows when and where each person sits down" {
  tab = open_tab("/")
  expect tab.texts(css(".who b")) == ["Tom", "Luis", "Edith", "Noor"]
  expect tab.texts(css(".wants")) == ["for 30 min", "for 45 min", "for 30 min", "for 30 min"]
  expect tab.texts(css(".turn")) == ["3:25 at PC 1", "3:32 at PC 2", "3:45 at PC 5", "3:55 at PC 6"]
  expect tab.texts(css(".wait")) == ["5 min", "12 min", "25 min", "35 min"]
  expect tab.texts(css(".allowance"))
    == ["0 of 10 min", "4 of 10 min", "0 of 10 min", "0 of 10 min"]
}

test "a grant updates the waits, and adds to the delay that someone has had" {
  tab = open_tab("/")
  tab.click("Grant 6 min to Priya")
  expect tab.texts(css(".wait")) == ["5 min", "18 min", "25 min", "35 min"]
  expect tab.texts(css(".allowance"))[1] == "10 of 10 min"
}

test "an empty line says so" {
  tab = open_tab("/")
  for _ in 0..11 { tab.click("+15 min") }
  expect tab.is_visible("Nobody is waiting.")
}

test "when someone leaves the line, those behind move up" {
  tab = open_tab("/")
  tab.click("Take Luis out of the line")
  expect tab.texts(css(".who b")) == ["Tom", "Edith", "Noor"]
  expect tab.texts(css(".turn")) == ["3:25 at PC 1", "3:45 at PC 5", "3:32 at PC 2"]
}

test "the gauge is filled by the share of the limit that's used" {
  tab = open_tab("/")
  (gauge, fill) = (
    tab.bounding_boxes(css(".gauge"))[1],
    tab.bounding_box(css("tr:nth-child(2 of :has(.gauge)) .gauge i")),
  )
  expect (fill.width / gauge.width - 0.4).abs() < 0.01
}

test "near closing, the line says whose session is cut short, and who would lose their turn" {
  tab = open_tab("/")
  tab.click("Room settings")
  tab.type("Closing time", "16:40")
  tab.click("Save")
  tab.click("Add to the line")
  tab.type("Name", "Zoe")
  tab.click("Add")
  expect tab.texts(css(".turn")).last() == "4:15 at PC 5, until closing"

  tab.click("Harold is at PC 5, to 3:45")
  tab.click("Harold asks for more time…")
  tab.click("Add to the queue")
  tab.type("Minutes for Harold", "46")
  expect tab.is_visible("Edith loses the turn at 3:45, and gets none today.")
  expect tab.texts(css(".would")).first() == "→ No turn today"
}

test "a long wait stays on one line, and a row's buttons stay in sight" {
  var day = morning()
  seat(edit day, "Ann", 1, am(9, 30))
  for minutes in [60, 240, 240, 80, 10] { join(edit day, "Bo", minutes, needs: scanner) }
  tab = open_tab("/")
  tab.store(:local, "practice", json.encode(day))
  expect tab.texts(css(".wait"))
    == ["30 min", "1 h 30 min", "5 h 30 min", "9 h 30 min", "10 h 50 min"]
  for width in [1366, 1030, 700, 360] {
    tab.resize(width, 768)
    (waits, counts) = (tab.bounding_boxes(css(".wait")), tab.bounding_boxes(css(".allowance")))
    expect waits.all(it => it.height == waits[0].height and it.x + it.width < counts[0].x)
    panel = tab.bounding_box(css("[aria-labelledby=line-title]"))
    expect tab.bounding_boxes(css(".line button"))
      .all(it => it.x + it.width < panel.x + panel.width)
  }
}
