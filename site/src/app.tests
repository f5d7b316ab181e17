import test_tabs { css, open_tab }
import ./playing { advice, click_at, click_each, ground, outlined, pieces, totals }

with test_tabs

test "the page opens on a courtyard whose totals match what's drawn" {
  tab = open_tab("/")
  expect totals(tab) == "6 ribbons of water, 11 flower beds, 45 paths, 66 pieces"
  expect tab.count(css("#garden .channel")) == 6 and tab.count(css("#garden .bed")) == 11
}

test "a piece is shown where it would snap, and a click lays it with its copies" {
  tab = open_tab("/")
  tab.click("Pentagon")
  tab.point_at(ground, 5.0, -700.0)
  expect tab.count(css(".phantom .soil")) == 5 and pieces(tab) == "66 pieces"
  click_at(tab, 5.0, -700.0)
  expect advice(tab) == "5 pieces laid." and pieces(tab) == "71 pieces"
}

test "a piece that would overlap is refused" {
  tab = open_tab("/")
  tab.click("Decagon")
  click_at(tab, 5.0, -700.0)
  expect advice(tab) == "That piece would overlap another."
  expect tab.count(css(".piece-outline.refused")) == 1
  click_at(tab, 0.0, 0.0)
  expect advice(tab) == "That ground is taken. Try beside a free edge."
  expect pieces(tab) == "66 pieces"
}

test "lifting the middle drains the ribbons that ran through it, and Undo fills them again" {
  tab = open_tab("/")
  whole = totals(tab)
  expect tab.is_disabled("Undo")
  tab.click("Lift")
  click_at(tab, 0.0, 10.0)
  expect advice(tab) == "1 piece lifted. 5 ribbons ran dry. 6 stars wilted."
  expect totals(tab) == "1 ribbon of water, 5 flower beds, 55 paths, 65 pieces"
  expect tab.count(css("#garden .channel")) == 1 and tab.count(css("#garden .soil")) == 5
  tab.click("Undo")
  expect totals(tab) == whole and advice(tab) == "Choose a piece to lift out of the courtyard."
  tab.click("Redo")
  expect pieces(tab) == "65 pieces" and tab.is_disabled("Redo")
}

test "a piece is lifted with its copies, unless repeats are off" {
  tab = open_tab("/")
  tab.click("Lift")
  tab.point_at(ground, 80.0, -610.0)
  expect advice(tab) == "This lifts 10 pieces."
  tab.click("Mirror")
  tab.point_at(ground, 80.0, -610.0)
  expect advice(tab) == "This lifts 5 pieces."
  tab.click("×1")
  click_at(tab, 80.0, -610.0)
  expect pieces(tab) == "65 pieces"
}

test "a double click lays only once" {
  tab = open_tab("/")
  tab.click("Rhombus")
  tab.point_at(ground, 560.0, -700.0)
  copies = outlined(tab, ".copy-outlines").size
  tab.double_click(ground)
  expect copies > 0 and pieces(tab) == "{66 + copies} pieces"
}

test "tracing a ribbon tells whether it's closed, and counts its crossings" {
  tab = playing.start("Lone star")
  for (piece, x, y) in [("Pentagon", 0.0, -220.0), ("Long hexagon", 70.0, -310.0)] {
    tab.click(piece)
    click_at(tab, x, y)
  }

  tab.click("Trace")
  click_at(tab, 0.0, -265.0)
  expect advice(tab) == "Closed, so it holds water. Crossings: 10 over, 10 under."
  expect tab.count(css(".traced.wet")) == 1 and pieces(tab) == "21 pieces"
  tab.point_at(ground, 0.0, -95.0)
  expect advice(tab) == "Open, so it's a path. Crossings: 4 over, 4 under."
}

test "a small phone that's held sideways still shows the ground" {
  tab = open_tab("/")
  tab.resize(568, 320)
  expect tab.bounding_box(ground).height >= 150.0
}

test "in a window of any shape, there's ground to play on and nothing covers the controls" {
  set_time_limit(120s)
  tab = playing.start("Lone star")
  if each(false, true) { click_each(tab, ["Puzzles", "The fallen star"]) }

  tab.point_at(css("h1"), 2.0, 2.0)

  // These lie on either side of each width at which the layout changes.
  for width in [320, 352, 353, 390, 544, 545, 640, 641, 704, 705, 832, 833, 928, 929, 1280] {
    for height in [256, 320, 480, 568, 900] {
      tab.resize(width, height)
      board = tab.bounding_box(css(".board"))
      expect board.width >= 280.0 and board.height >= 140.0
      expect not tab.overflows_horizontally(css("html, .tray"))
      others = tab.bounding_boxes(css("h1, .tray, .board"))
      for button in tab.bounding_boxes(css(".toolbar button")) {
        expect button.x + button.width <= F64(width) and not others.any(it => it.overlaps(button))
      }
    }
  }
}
