import test_tabs { BrowserTab, css, open_tab }
import ./pattern
import ./plane
import ./playing {
  advice, board_of, click_at, click_each, listed_in_new, open_desktop, open_file, outlined, pieces,
  press_each, save_drawing, start, totals,
}

with test_tabs

fn begin_basin() -> BrowserTab {
  tab = start("Lone star")
  click_each(tab, ["Puzzles", "The broken basin"])
  tab
}

test "the first puzzle is solved in three clicks, and stays solved after a reload" {
  tab = begin_basin()
  expect tab.texts(css(".goal")) == ["Goal: 1 ribbon of water and 1 flower bed"]
  expect tab.texts(css(".stock")) == ["0 left", "0 left", "2 left", "1 left", "0 left"]
  click_at(tab, 160.0, -80.0)
  click_at(tab, 160.0, 80.0)
  expect not tab.is_visible("Next puzzle")
  click_at(tab, 230.0, 0.0)
  expect advice(tab) == "1 piece laid. 1 ribbon filled with water."
  tab.click("Next puzzle")
  expect tab.texts(css(".goal")) == ["Goal: 6 ribbons of water and 11 flower beds"]
  tab.reload()
  expect pieces(tab) == "1 piece"
  tab.click("Puzzles")
  expect tab.texts(css(".choice:has(.badge) strong")) == ["The broken basin"]
}

test "a puzzle that's only been started isn't listed as solved" {
  tab = begin_basin()
  click_at(tab, 160.0, -80.0)
  expect pieces(tab) == "15 pieces"
  tab.click("Puzzles")
  expect tab.count(css(".choice")) == 6 and tab.count(css(".choice:has(.badge)")) == 0
}

test "a puzzle gives no extra pieces, and its own can't be lifted or undone" {
  tab = begin_basin()
  before = totals(tab)
  tab.press("1")
  click_at(tab, 300.0, -380.0)
  expect advice(tab) == "You have no more of those."
  tab.click("Lift")
  expect advice(tab) == "Choose one of your own pieces to lift."
  click_at(tab, 0.0, 0.0)
  expect advice(tab) == "In a puzzle, you can lift only your own pieces."
  tab.press("ctrl+z")
  expect totals(tab) == before
}

test "a hint points out a misplaced piece, and then where one belongs" {
  tab = begin_basin()
  click_at(tab, 160.0, -420.0)
  tab.click("Hint")
  expect advice(tab) == "Try lifting the bow tie in the dotted outline."
  click_at(tab, 120.0, -460.0)
  expect tab.count(css(".hinted")) == 0
  tab.click("Hint")
  expect advice(tab) == "Try a bow tie in the dotted outline." and tab.count(css(".hinted")) == 1
}

test "the player's own courtyard comes back with its history" {
  tab = begin_basin()
  click_at(tab, 160.0, -80.0)
  tab.click("My courtyard")
  expect pieces(tab) == "1 piece"
  tab.click("Undo")
  expect pieces(tab) == "66 pieces"
}

test "a half-done puzzle starts afresh, and its drawing opens as the player's own courtyard" {
  set_time_limit(120s)
  tab = open_desktop()
  click_each(tab, ["Puzzles", "The broken basin"])
  click_at(tab, 160.0, -80.0)
  expect totals(tab).ends_with(", 38 paths, 15 pieces")
  drawing = save_drawing(tab)
  click_each(tab, ["Puzzles", css(".choice", text: "The broken basin")])
  expect pieces(tab) == "14 pieces" and tab.is_disabled("Undo")
  expect tab.is_visible(css(".piece", text: "Bow tie 2 left"))
  open_file(tab, drawing.name, drawing.body)
  expect tab.count(css(".puzzle")) == 0 and board_of(tab) == "15 pieces at ×5 mirrored"
  expect listed_in_new(tab) == []
  tab.click("Undo")
  expect pieces(tab) == "66 pieces"
}

test "work in another tab doesn't disturb a puzzle, and isn't lost to it" {
  tab = begin_basin()
  other = open_tab("/")
  press_each(other, "2 down enter")
  expect pieces(tab) == "14 pieces"
  tab.click("My courtyard")
  expect pieces(tab) == "11 pieces"
}

test "a piece turns itself to match the hint" {
  tab = start("Lone star")
  click_each(tab, ["Puzzles", "The little pool", "Hint"])
  site = Site(:little_pool)
  wanted = (site.hint(site.ruin) else panic("there's no hint")).tile
  seams = site.ruin.free_sides().filter(side => wanted.sides.has(side.reversed()))
  beside = plane.middle(seams[0]).mix(pattern.center(wanted), 0.2)
  tab.point_at(playing.ground, beside.x, beside.y)
  expect Set.of(outlined(tab, ".piece-outline")[0]) == Set.of(outlined(tab, ".hinted")[0])
}
