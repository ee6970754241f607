import test_tabs { css, open_tab }

test "a banquet has thirteen fish, and a belly for each that has eaten" with test_tabs {
  tab = open_tab("/")
  expect tab.count(css(".art")) == 13 and tab.count(css(".wall")) == 8
}
