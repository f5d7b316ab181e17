import test_tabs { css, open_tab }

with test_tabs

test "the page draws a courtyard's water and flower beds" {
  tab = open_tab("/")
  expect tab.count(css(".channel")) == 6 and tab.count(css(".bed")) == 11
}
