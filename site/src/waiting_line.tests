import test_tabs { css, open_tab }

with test_tabs

test "the line shows when and where each person sits down" {
  tab = open_tab("/")
  expect tab.texts(css(".who b")) == ["Tom", "Luis", "Edith", "Noor"]
  expect tab.texts(css(".wants")) == ["for 30 min", "for 45 min", "for 30 min", "for 30 min"]
  expect tab.texts(css(".turn")) == ["3:25 at PC 1", "3:32 at PC 2", "3:45 at PC 5", "3:55 at PC 6"]
  expect tab.texts(css(".wait")) == ["5 min", "12 min", "25 min", "35 min"]
  expect tab.texts(css(".allowance"))
    == ["0 of 10 min", "4 of 10 min", "0 of 10 min", "0 of 10 min"]
}

test "a grant updates the waits, and adds to the delay that someone has had" {
  tab = open_tab("/")
  tab.click("Grant 6 min to Priya")
  expect tab.texts(css(".wait")) == ["5 min", "18 min", "25 min", "35 min"]
  expect tab.texts(css(".allowance"))[1] == "10 of 10 min"
}

test "an empty line says so" {
  tab = open_tab("/")
  for _ in 0..11 { tab.click("+15 min") }
  expect tab.is_visible("Nobody is waiting.")
}

test "when someone leaves the line, those behind move up" {
  tab = open_tab("/")
  tab.click("Take Luis out of the line")
  expect tab.texts(css(".who b")) == ["Tom", "Edith", "Noor"]
  expect tab.texts(css(".turn")) == ["3:25 at PC 1", "3:45 at PC 5", "3:32 at PC 2"]
}
