import test_tabs { css, open_tab, role }
import ./playing { advice, all_that_shows, pieces, press_each }

with test_tabs

test "pieces can be laid, lifted and undone by keys alone" {
  tab = open_tab("/")
  press_each(tab, "2 down")

  // The lowest side lies across the mirror, so a pentagon on it is its own reflection.
  expect advice(tab) == "It fits."
  tab.press("enter")
  expect pieces(tab) == "71 pieces"
  tab.press("enter")
  expect pieces(tab) == "71 pieces"
  press_each(tab, "l down enter")
  expect advice(tab) == "5 pieces lifted."
  tab.press("ctrl+z")
  expect pieces(tab) == "71 pieces"
  tab.press("ctrl+shift+z")
  expect pieces(tab) == "66 pieces"
}

test "R turns the piece, and Escape puts it down" {
  tab = open_tab("/")
  press_each(tab, "3 down")
  before = tab.attribute(css(".piece-outline"), "d")
  tab.press("r")
  expect tab.attribute(css(".piece-outline"), "d") != before
  press_each(tab, "escape enter")
  expect tab.count(css(".piece-outline")) == 0 and pieces(tab) == "66 pieces"
}

test "the keys leave the courtyard alone while the help is open" {
  tab = open_tab("/")
  tab.click("How to play")
  tab.press("down")
  expect tab.is_visible(role(:dialog)) and tab.count(css(".piece-outline")) == 0
  tab.press("escape")
  expect not tab.is_visible(role(:dialog))
}

test "T traces, and the arrows go from ribbon to ribbon" {
  tab = playing.start("Lone star")
  press_each(tab, "t up")
  expect advice(tab) == "Open, so it's a path. Crossings: 1 over, 1 under."
  before = tab.attribute(css(".loose-ends"), "d")
  tab.press("right")
  expect tab.attribute(css(".loose-ends"), "d") != before
}

test "the + key zooms in, though it's typed with Shift" {
  tab = playing.start("Lone star")
  tab.press("+")
  expect tab.attribute(playing.ground, "viewBox") == "-357.14 -357.14 714.29 714.29"
}

test "every key that the help lists does something" {
  set_time_limit(120s)
  key = each(keys.map(command => command.keys.replace("mod", "ctrl").replace("plus", "+")))

  // This leaves a piece aimed, the view zoomed, and a move each to undo and to redo.
  tab = playing.start("Lone star")
  if key == "p" { tab.click("Round") }  // There's no Pave without a wall.
  press_each(tab, "2 up enter ctrl+z -")
  tab.press(if key == "3" { "4" } else { "3" })
  tab.point_at(playing.ground, 110.0, -150.0)

  before = all_that_shows(tab)
  tab.press(key)
  expect all_that_shows(tab) != before
}
