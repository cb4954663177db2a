import test_tabs { css, open_tab }

test "Monday starts with a stocked shelf and the day's shopping" with test_tabs {
  tab = open_tab("/")
  expect tab.count(css(".piece")) == 8
  expect tab.count(css(".piece[aria-label$='still in the bag']")) == 2
  expect tab.count(css(".spot")) == 6 * 5
}
