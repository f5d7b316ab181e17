// The Pivot tool and its mark, and moves round the pivot.
import test_tabs { BrowserTab, css, open_tab, wait }
import ./path
import ./pattern
import ./plane { direction }
import ./playing {
  advice, click_at, click_each, click_unmoved, ground, pieces, pivot_mark, press_each, start,
  tap_at, totals,
}
import ./survey

with test_tabs

const at_center = "0.00 0.00"

// A decagon against the Lone star's top side has its middle here.
const above = "0.00 -307.77"

fn open_two_decagons(x: F64, y: F64) -> BrowserTab {
  tab = start("Lone star")
  click_each(tab, ["×1", "Mirror", "Decagon"])
  click_at(tab, x, y)
  tab
}

test "a move and a lift go round an outer decagon, and then round the center again" {
  set_time_limit(120s)
  tab = open_two_decagons(0.0, -220.0)
  decagons = survey.drawn_shapes(tab)
  tab.click("Pivot")
  click_at(tab, 20.0, -250.0)
  expect advice(tab) == "The pivot is in the middle of that decagon." and pivot_mark(tab) == above
  expect tab.texts(css(".repeats h2")) == ["Repeat round the pivot"]
  click_each(tab, ["×10", "Pentagon"])
  tab.point_at(ground, 0.0, -490.0)
  expect advice(tab) == "It fits, but 3 copies have no room."
  click_at(tab, 0.0, -490.0)
  expect totals(tab) == "0 ribbons of water, 0 flower beds, 27 paths, 9 pieces"

  tab.click("Lift")
  for tile in survey.saved_tiles(tab)[2..] {
    at = pattern.center(tile)
    expect plane.distance(at, plane.Spot { x: 0.0, y: -307.77 }).is_near(222.7, 0.1)
    tab.point_at(ground, at.x, at.y)
    expect advice(tab) == "This lifts 7 pieces."
  }

  click_unmoved(tab)
  expect survey.drawn_shapes(tab) == decagons

  wait(1s)
  tab.click("Pivot")
  click_at(tab, 20.0, -250.0)
  expect advice(tab) == "The pivot is back at the center." and pivot_mark(tab) == at_center
  expect tab.texts(css(".repeats h2")) == ["Repeat round the center"]
  tab.click("Pentagon")
  click_at(tab, 0.0, -490.0)
  expect totals(tab) == "0 ribbons of water, 0 flower beds, 66 paths, 12 pieces"
}

// Lays one piece on Bare ground, and puts the pivot on it by the keys.
fn open_pivoting_on(piece: Str) -> BrowserTab {
  tab = start("Bare ground")
  tab.click(piece)
  press_each(tab, "up enter v up enter")
  expect pivot_mark(tab) == path.pair(pattern.center(survey.saved_tiles(tab)[0]))
  tab
}

fn aim_at_side(tab: BrowserTab, number: Int) {
  side = survey.saved_tiles(tab)[0].sides[number]
  at = middle(side) + direction(F64(side.heading) - 2.5) * 10.0
  tab.point_at(ground, at.x, at.y)
}

fn lay_against(tab: BrowserTab, number: Int) {
  aim_at_side(tab, number)
  click_unmoved(tab)
}

test "five pentagons go round a pentagon, and the mark stays in its hole" {
  set_time_limit(120s)
  tab = open_pivoting_on("Pentagon")
  (mark, at) = (pivot_mark(tab), pattern.center(survey.saved_tiles(tab)[0]))
  click_each(tab, ["×5", "Pentagon"])
  if each(false, true) { tab.click("Mirror") }
  lay_against(tab, each(0, 3))
  expect totals(tab) == "0 ribbons of water, 1 flower bed, 20 paths, 6 pieces"
  whole = survey.drawn_shapes(tab)
  tab.click("Lift")
  click_at(tab, at.x, at.y)
  expect pieces(tab) == "5 pieces" and pivot_mark(tab) == mark
  tab.click("Undo")
  expect survey.drawn_shapes(tab) == whole and pivot_mark(tab) == mark
  tab.click("Redo")
  expect pieces(tab) == "5 pieces" and pivot_mark(tab) == mark
}

test "a decagon against any side of a long hexagon gets a copy against the opposite side" {
  set_time_limit(120s)
  tab = open_pivoting_on("Long hexagon")
  expect advice(tab) == "The pivot is in the middle of that long hexagon."
  click_each(tab, ["×2", "Decagon"])
  number = each(0..6)
  lay_against(tab, number)
  expect totals(tab) == "0 ribbons of water, 0 flower beds, 22 paths, 3 pieces"
  laid = survey.saved_tiles(tab)
  expect laid[2].sides.has(laid[0].sides[(number + 3) % 6].reversed())
}

test "Mirror reflects in the upright line through the pivot" {
  set_time_limit(120s)
  tab = open_two_decagons(110.0, -150.0)
  expect pivot_mark(tab) == ""
  tab.click("Pivot")
  expect pivot_mark(tab) == at_center
  click_at(tab, 180.0, -250.0)
  tab.click("Pentagon")
  expect pivot_mark(tab) == ""
  tab.click("Mirror")
  expect pivot_mark(tab) == "180.90 -248.99"
  click_at(tab, 290.0, -400.0)
  expect totals(tab) == "0 ribbons of water, 0 flower beds, 24 paths, 4 pieces"
  expect survey.saved_tiles(tab)[2..].map(tile => path.pair(pattern.center(tile)))
    == ["311.80 -429.16", "50.00 -429.16"]
}

test "copies that would be off the grid are warned of, and aren't laid" {
  set_time_limit(120s)
  (piece, button, said, laid) = each(
    ("Pentagon", "×2", "It fits, but 1 copy can't join up. Try ×5.", "2 pieces"),
    ("Pentagon", "×10", "It fits, but 5 copies can't join up. Try ×5.", "6 pieces"),
    (
      "Long hexagon",
      "×5",
      "It fits, but 4 copies can't join up. Try ×2 without Mirror.",
      "2 pieces",
    ),
    (
      "Long hexagon",
      "×10",
      "It fits, but 8 copies can't join up. Try ×2 without Mirror.",
      "3 pieces",
    ),
  )

  tab = open_pivoting_on(piece)
  click_each(tab, [button, "Pentagon"])
  aim_at_side(tab, 0)
  expect advice(tab) == said
  lay_against(tab, 0)
  expect pieces(tab) == laid
}

test "round a pentagon, copies that can't join up are counted apart from those with no room" {
  set_time_limit(120s)
  tab = open_pivoting_on("Pentagon")
  tab.click("Decagon")
  bottom = survey.saved_tiles(tab)[0].sides.find_where(side => side.heading == 5)
    else panic("none is level")
  for (folds, said) in [
    ("×2", "It fits, but 1 copy can't join up. Try ×5."),
    ("×5", "It fits, but 3 copies have no room."),
    ("×10", "It fits, but 3 copies have no room, and 5 can't join up. Try ×5."),
  ] {
    tab.click(folds)
    aim_at_side(tab, bottom)
    expect advice(tab) == said
  }

  lay_against(tab, bottom)
  expect totals(tab).ends_with("21 paths, 3 pieces")
}

test "round a slanting rhombus, the advice is to do without Mirror" {
  set_time_limit(120s)
  tab = start("Lone star")
  click_each(tab, ["×1", "Mirror", "Rhombus"])
  click_at(tab, 0.0, -200.0)
  tab.click("Pivot")
  click_at(tab, 0.0, -200.0)
  click_each(tab, ["Mirror", "Pentagon"])
  tab.point_at(ground, 0.0, 200.0)
  expect advice(tab) == "It fits, but 1 copy can't join up. Try ×2 without Mirror."
  click_each(tab, ["×2", "Mirror"])
  tab.point_at(ground, 0.0, 200.0)
  expect advice(tab) == "It fits."
  click_at(tab, 0.0, 200.0)
  expect pieces(tab) == "4 pieces"
}

test "a second click or Enter puts the pivot back, but not a double click" {
  set_time_limit(120s)
  tab = open_two_decagons(0.0, -220.0)
  tab.click("Pivot")
  expect advice(tab) == "Choose a piece to repeat round."
  tab.point_at(ground, 0.0, -300.0)
  expect advice(tab) == "This puts the pivot on the decagon."
    and tab.count(css(".to-pivot-on")) == 1
  for _ in 0..2 { click_at(tab, 0.0, -300.0) }
  tab.point_at(ground, 5.0, -300.0)
  expect advice(tab) == "The pivot is in the middle of that decagon." and pivot_mark(tab) == above
  wait(1s)
  click_unmoved(tab)
  expect pivot_mark(tab) == at_center

  press_each(tab, "down enter")
  expect advice(tab) == "The pivot is at the center."
  press_each(tab, "up enter")
  expect pivot_mark(tab) == above
  tab.press("enter")
  expect advice(tab) == "The pivot is back at the center." and pivot_mark(tab) == at_center
}

test "one tap moves the pivot, a double tap is one, and bare ground puts it back" {
  set_time_limit(120s)
  tab = open_two_decagons(0.0, -220.0)
  tab.tap("Pivot")
  for _ in 0..each(1, 2) { tap_at(tab, 0.0, -300.0) }
  expect advice(tab) == "The pivot is in the middle of that decagon." and pivot_mark(tab) == above

  // Lift still takes one tap to show what goes.
  tab.tap("Lift")
  tap_at(tab, 0.0, -300.0)
  expect advice(tab) == "This lifts 1 piece." and pieces(tab) == "2 pieces"
  tab.tap("Pivot")
  tap_at(tab, 350.0, 0.0)
  expect advice(tab) == "The pivot is back at the center." and pivot_mark(tab) == at_center
}

test "a puzzle has no Pivot tool and no mark, even if the tool was in hand" {
  tab = open_tab("/")
  click_each(tab, ["Pivot", "Puzzles", "The dry roses"])
  tab.press("v")
  expect not tab.is_visible("Pivot") and pivot_mark(tab) == ""
  expect advice(tab) == "Choose a piece, and bring it to a free edge."
}

test "How to play explains the Pivot tool, and lists its key" {
  tab = open_tab("/")
  tab.press("?")
  expect tab.has_text(css("dialog"), "Take the Pivot tool and choose any piece")
  expect tab.has_text(css("dl.shortcuts"), "Pivot")
}
