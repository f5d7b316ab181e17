import test_tabs { css, open_tab }
import ./playing { totals }

with test_tabs

test "the page opens on a courtyard whose totals match what's drawn" {
  tab = open_tab("/")
  expect totals(tab) == "6 ribbons of water, 11 flower beds, 45 paths, 66 pieces"
  expect tab.count(css("#garden .channel")) == 6 and tab.count(css("#garden .bed")) == 11
}
