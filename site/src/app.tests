import test_tabs { css, open_tab }

test "each of the example's garments has a picture of its own kind" with test_tabs {
  tab = open_tab("/")
  expect tab.count(css(".shape")) == 26 and tab.count(css(".shape.other")) == 0
}
