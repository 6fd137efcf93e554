import test_tabs { open_tab }

test "the page opens on the practice afternoon" with test_tabs {
  tab = open_tab("/")
  expect tab.is_visible("3:20 pm") and tab.is_visible("Closing at 6:00 pm")
}
