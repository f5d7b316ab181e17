import test_tabs { css, open_tab }
import ./playing { advice, click_at, ground, pieces, totals }

with test_tabs

test "the page opens on a courtyard whose totals match what's drawn" {
  tab = open_tab("/")
  expect totals(tab) == "6 ribbons of water, 11 flower beds, 45 paths, 66 pieces"
  expect tab.count(css("#garden .channel")) == 6 and tab.count(css("#garden .bed")) == 11
}

test "a piece is shown where it would snap, and a click lays it with its copies" {
  tab = open_tab("/")
  tab.click("Pentagon")
  tab.point_at(ground, 5.0, -700.0)
  expect tab.count(css(".phantom .soil")) == 5 and pieces(tab) == "66 pieces"
  click_at(tab, 5.0, -700.0)
  expect advice(tab) == "5 pieces laid." and pieces(tab) == "71 pieces"
}

test "a piece that would overlap is refused" {
  tab = open_tab("/")
  tab.click("Decagon")
  click_at(tab, 5.0, -700.0)
  expect advice(tab) == "That piece would overlap another."
  expect tab.count(css(".piece-outline.refused")) == 1
  click_at(tab, 0.0, 0.0)
  expect advice(tab) == "That ground is taken. Try beside a free edge."
  expect pieces(tab) == "66 pieces"
}
