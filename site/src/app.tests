import test_tabs { open_tab, role }

test "the page draws a river running into the sea" with test_tabs {
  tab = open_tab("/")
  expect tab.is_visible(role(:img, "A delta"))
}
