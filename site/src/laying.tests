// Laying pieces on the board, and lifting them.
import test_tabs { css, open_tab }
import ./playing {
  advice, click_at, click_each, ground, open_desktop, pieces, press_each, start, totals,
}

with test_tabs

test "two moves round a lone star make a flower bed and a ring of water" {
  tab = start("Lone star")
  expect playing.totals(tab) == "0 ribbons of water, 0 flower beds, 10 paths, 1 piece"
  tab.click("Pentagon")
  click_at(tab, 0.0, -220.0)
  expect advice(tab) == "10 pieces laid. 1 star came into flower."
  tab.click("Long hexagon")
  tab.point_at(playing.ground, 70.0, -310.0)

  // A hexagon sits in this notch at a slant, so its reflection would overlap it.
  expect advice(tab) == "It fits and closes 1 ribbon, but 10 copies have no room."
  expect tab.count(css(".would-fill")) == 1
  click_at(tab, 70.0, -310.0)
  expect advice(tab) == "10 pieces laid. 1 ribbon filled with water. 10 stars came into flower."
  expect playing.totals(tab) == "1 ribbon of water, 11 flower beds, 40 paths, 21 pieces"
}

test "the first pool is laid just as README.md shows" {
  set_time_limit(120s)
  tab = open_desktop()
  click_each(tab, ["New", "Lone star"])
  press_each(tab, "2 up enter")
  expect advice(tab) == "10 pieces laid. 1 star came into flower."
  press_each(tab, "5 up")
  expect advice(tab) == "It fits and closes 1 ribbon, but 10 copies have no room."
  tab.press("enter")
  expect totals(tab) == "1 ribbon of water, 11 flower beds, 40 paths, 21 pieces"
}

test "on bare ground, any piece can go first" {
  tab = start("Bare ground")
  expect playing.totals(tab) == "0 ribbons of water, 0 flower beds, 0 paths, 0 pieces"
  tab.click(each("Decagon", "Bow tie"))
  click_at(tab, 300.0, 300.0)
  expect pieces(tab) == "1 piece"
}

test "a piece is shown where it would snap, and a click lays it with its copies" {
  tab = open_tab("/")
  tab.click("Pentagon")
  tab.point_at(ground, 5.0, -700.0)
  expect tab.count(css(".phantom .soil")) == 5 and pieces(tab) == "66 pieces"
  click_at(tab, 5.0, -700.0)
  expect advice(tab) == "5 pieces laid." and pieces(tab) == "71 pieces"
}

test "a piece that would overlap is refused" {
  tab = open_tab("/")
  tab.click("Decagon")
  click_at(tab, 5.0, -700.0)
  expect advice(tab) == "That piece would overlap another."
  expect tab.count(css(".piece-outline.refused")) == 1
  click_at(tab, 0.0, 0.0)
  expect advice(tab) == "That ground is taken. Try beside a free edge."
  expect pieces(tab) == "66 pieces"
}

test "lifting the middle drains the ribbons that ran through it, and Undo fills them again" {
  tab = open_tab("/")
  whole = totals(tab)
  expect tab.is_disabled("Undo")
  tab.click("Lift")
  click_at(tab, 0.0, 10.0)
  expect advice(tab) == "1 piece lifted. 5 ribbons ran dry. 6 stars wilted."
  expect totals(tab) == "1 ribbon of water, 5 flower beds, 55 paths, 65 pieces"
  expect tab.count(css("#garden .channel")) == 1 and tab.count(css("#garden .soil")) == 5
  tab.click("Undo")
  expect totals(tab) == whole and advice(tab) == "Choose a piece to lift out of the courtyard."
  tab.click("Redo")
  expect pieces(tab) == "65 pieces" and tab.is_disabled("Redo")
}

test "a piece is lifted with its copies, unless repeats are off" {
  tab = open_tab("/")
  tab.click("Lift")
  tab.point_at(ground, 80.0, -610.0)
  expect advice(tab) == "This lifts 10 pieces."
  tab.click("Mirror")
  tab.point_at(ground, 80.0, -610.0)
  expect advice(tab) == "This lifts 5 pieces."
  tab.click("×1")
  click_at(tab, 80.0, -610.0)
  expect pieces(tab) == "65 pieces"
}
