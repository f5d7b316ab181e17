// The copies that a move lays or lifts, and what the advice says of those that it leaves out.
import random
import test_tabs { BrowserTab, css, wait }
import ./courtyard { Courtyard }
import ./kaleidoscope
import ./kind { Kind }
import ./path
import ./pattern
import ./picture
import ./pivot { central }
import ./plane { direction, middle }
import ./playing {
  above, advice, at_center, click_at, click_each, click_unmoved, ground, open_on, open_two_decagons,
  outlined, pieces, pivot_mark, press_each, start, totals,
}
import ./point { Point, Side }
import ./survey
import ./symmetry { Folds, Symmetry }
import ./tile { Tile }

with test_tabs

test "a move and a lift go round an outer decagon, and then round the center again" {
  set_time_limit(120s)
  tab = open_two_decagons(0.0, -220.0)
  decagons = survey.drawn_shapes(tab)
  tab.click("Pivot")
  click_at(tab, 20.0, -250.0)
  expect advice(tab) == "The pivot is in the middle of that decagon." and pivot_mark(tab) == above
  expect tab.texts(css(".repeats h2")) == ["Repeat round the pivot"]
  click_each(tab, ["×10", "Pentagon"])
  tab.point_at(ground, 0.0, -490.0)
  expect advice(tab) == "It fits, but 3 copies have no room."
  click_at(tab, 0.0, -490.0)
  expect totals(tab) == "0 ribbons of water, 0 flower beds, 27 paths, 9 pieces"

  tab.click("Lift")
  for tile in survey.saved_tiles(tab)[2..] {
    at = pattern.center(tile)
    expect plane.distance(at, plane.Spot { x: 0.0, y: -307.77 }).is_near(222.7, 0.1)
    tab.point_at(ground, at.x, at.y)
    expect advice(tab) == "This lifts 7 pieces."
  }

  click_unmoved(tab)
  expect survey.drawn_shapes(tab) == decagons

  wait(1s)
  tab.click("Pivot")
  click_at(tab, 20.0, -250.0)
  expect advice(tab) == "The pivot is back at the center." and pivot_mark(tab) == at_center
  expect tab.texts(css(".repeats h2")) == ["Repeat round the center"]
  tab.click("Pentagon")
  click_at(tab, 0.0, -490.0)
  expect totals(tab) == "0 ribbons of water, 0 flower beds, 66 paths, 12 pieces"
}

// Lays one piece on Bare ground, and puts the pivot on it by the keys.
fn open_pivoting_on(piece: Str) -> BrowserTab {
  tab = start("Bare ground")
  tab.click(piece)
  press_each(tab, "up enter v up enter")
  expect pivot_mark(tab) == path.pair(pattern.center(survey.saved_tiles(tab)[0]))
  tab
}

fn aim_at_side(tab: BrowserTab, number: Int) {
  side = survey.saved_tiles(tab)[0].sides[number]
  at = middle(side) + direction(F64(side.heading) - 2.5) * 10.0
  tab.point_at(ground, at.x, at.y)
}

fn lay_against(tab: BrowserTab, number: Int) {
  aim_at_side(tab, number)
  click_unmoved(tab)
}

test "five pentagons go round a pentagon, and the mark stays in its hole" {
  set_time_limit(120s)
  tab = open_pivoting_on("Pentagon")
  (mark, at) = (pivot_mark(tab), pattern.center(survey.saved_tiles(tab)[0]))
  click_each(tab, ["×5", "Pentagon"])
  if each(false, true) { tab.click("Mirror") }
  lay_against(tab, each(0, 3))
  expect totals(tab) == "0 ribbons of water, 1 flower bed, 20 paths, 6 pieces"
  whole = survey.drawn_shapes(tab)
  tab.click("Lift")
  click_at(tab, at.x, at.y)
  expect pieces(tab) == "5 pieces" and pivot_mark(tab) == mark
  tab.click("Undo")
  expect survey.drawn_shapes(tab) == whole and pivot_mark(tab) == mark
  tab.click("Redo")
  expect pieces(tab) == "5 pieces" and pivot_mark(tab) == mark
}

test "a decagon against any side of a long hexagon gets a copy against the opposite side" {
  set_time_limit(120s)
  tab = open_pivoting_on("Long hexagon")
  expect advice(tab) == "The pivot is in the middle of that long hexagon."
  click_each(tab, ["×2", "Decagon"])
  number = each(0..6)
  lay_against(tab, number)
  expect totals(tab) == "0 ribbons of water, 0 flower beds, 22 paths, 3 pieces"
  laid = survey.saved_tiles(tab)
  expect laid[2].sides.has(laid[0].sides[(number + 3) % 6].reversed())
}

test "Mirror reflects in the upright line through the pivot" {
  set_time_limit(120s)
  tab = open_two_decagons(110.0, -150.0)
  expect pivot_mark(tab) == ""
  tab.click("Pivot")
  expect pivot_mark(tab) == at_center
  click_at(tab, 180.0, -250.0)
  tab.click("Pentagon")
  expect pivot_mark(tab) == ""
  tab.click("Mirror")
  expect pivot_mark(tab) == "180.90 -248.99"
  click_at(tab, 290.0, -400.0)
  expect totals(tab) == "0 ribbons of water, 0 flower beds, 24 paths, 4 pieces"
  expect survey.saved_tiles(tab)[2..].map(tile => path.pair(pattern.center(tile)))
    == ["311.80 -429.16", "50.00 -429.16"]
}

test "round pivots chosen at random, each move lays or lifts just what its preview showed" {
  set_time_limit(120s)
  (design, seed) = each(("Lone star", 1), ("Lone star", 2), ("Orchard", 3))
  tab = playing.start(design)
  var dice = random.new(u64(seed)), pivots = Set<Text>(), moves_with_copies = 0
  for _ in 0..40 {
    tool = ["v", "v", "l", "1", "2", "3", "4", "5"][dice.below(8)]
    if dice.below(4) == 0 { tab.click(["×2", "×5", "×10", "Mirror"][dice.below(4)]) }
    press_each(tab, "{tool} {["left", "right", "up", "down"][dice.below(4)]}")
    (before, mark) = (survey.drawn_shapes(tab), pivot_mark(tab))
    (laid, lifted) = (outlined(tab, ".copy-outlines"), outlined(tab, ".to-lift"))
    tab.press("enter")
    expect survey.drawn_shapes(tab) == (before.filter(it => not lifted.has(it)) + laid).sorted()
    expect tool == "v" or pivot_mark(tab) == mark
    survey.expect_agreement(tab)
    pivots.add(mark)
    if mark != at_center and laid.size + lifted.size > 1 { moves_with_copies += 1 }
  }

  expect pivots.size >= 4 and moves_with_copies >= 3
}

test "the first move says beforehand that copies will be left out" {
  tab = start("Bare ground")
  tab.click("×10")
  press_each(tab, "2 up")
  expect advice(tab) == "The first piece goes in the center, but 7 copies have no room."
}

test "every copy is either laid or warned of, whatever the piece and the repeats" {
  set_time_limit(120s)
  tab = start(each("Bare ground", "Lone star"))
  before = survey.saved_tiles(tab).size
  tab.click(each(Kind.all).label)
  for _ in 0..2 {
    tab.click("Mirror")
    for folds in Folds.all {
      tab.press("up")
      tab.click("×{folds.count}")
      warned_of = (advice(tab).cut_text("but ").1 else "0").cut(' ').0.to_int()
      tab.click("Lay it")
      laid = survey.saved_tiles(tab)[before..]
      copies = Symmetry { folds, is_mirrored: tab.is_checked("Mirror") }.copies_of(laid[0], central)
      expect warned_of == copies.size - laid.size
      tab.click("Undo")
    }
  }
}

test "copies that would be off the grid are warned of, and aren't laid" {
  set_time_limit(120s)
  (piece, button, said, laid) = each(
    ("Pentagon", "×2", "It fits, but 1 copy can't join up. Try ×5.", "2 pieces"),
    ("Pentagon", "×10", "It fits, but 5 copies can't join up. Try ×5.", "6 pieces"),
    (
      "Long hexagon",
      "×5",
      "It fits, but 4 copies can't join up. Try ×2 without Mirror.",
      "2 pieces",
    ),
    (
      "Long hexagon",
      "×10",
      "It fits, but 8 copies can't join up. Try ×2 without Mirror.",
      "3 pieces",
    ),
  )

  tab = open_pivoting_on(piece)
  click_each(tab, [button, "Pentagon"])
  aim_at_side(tab, 0)
  expect advice(tab) == said
  lay_against(tab, 0)
  expect pieces(tab) == laid
}

test "round a pentagon, copies that can't join up are counted apart from those with no room" {
  set_time_limit(120s)
  tab = open_pivoting_on("Pentagon")
  tab.click("Decagon")
  bottom = survey.saved_tiles(tab)[0].sides.find_where(side => side.heading == 5)
    else panic("none is level")
  for (folds, said) in [
    ("×2", "It fits, but 1 copy can't join up. Try ×5."),
    ("×5", "It fits, but 3 copies have no room."),
    ("×10", "It fits, but 3 copies have no room, and 5 can't join up. Try ×5."),
  ] {
    tab.click(folds)
    aim_at_side(tab, bottom)
    expect advice(tab) == said
  }

  lay_against(tab, bottom)
  expect totals(tab).ends_with("21 paths, 3 pieces")
}

test "round a slanting rhombus, the advice is to do without Mirror" {
  set_time_limit(120s)
  tab = start("Lone star")
  click_each(tab, ["×1", "Mirror", "Rhombus"])
  click_at(tab, 0.0, -200.0)
  tab.click("Pivot")
  click_at(tab, 0.0, -200.0)
  click_each(tab, ["Mirror", "Pentagon"])
  tab.point_at(ground, 0.0, 200.0)
  expect advice(tab) == "It fits, but 1 copy can't join up. Try ×2 without Mirror."
  click_each(tab, ["×2", "Mirror"])
  tab.point_at(ground, 0.0, 200.0)
  expect advice(tab) == "It fits."
  click_at(tab, 0.0, 200.0)
  expect pieces(tab) == "4 pieces"
}

// What the advice should say of a piece, going by trigonometry and by how many copies it outlines.
fn model_advice(piece: kaleidoscope.Shape, host: Tile, symmetry: Symmetry, shown: Size) -> Text {
  on_grid = kaleidoscope.copies(piece, host, symmetry).size
  all = kaleidoscope.copies(piece, host, symmetry, has_all: true).size
  (without_room, off_grid) = (on_grid - shown, all - on_grid)
  mirror = Symmetry { is_mirrored: true }
  is_upright = kaleidoscope.copies(pattern.outline(host), host, mirror, has_all: true).size == 1
  cure = if host.kind == :pentagon { "×5" } else if is_upright { "×2" } else { "×2 without Mirror" }
  no_room = "but {without_room.with_noun("copy has", "copies have")} no room"
  match (without_room, off_grid) {
    (0, 0) => "It fits."
    (_, 0) => "It fits, {no_room}."
    (0, _) => "It fits, but {off_grid.with_noun("copy", "copies")} can't join up. Try {cure}."
    else => "It fits, {no_room}, and {off_grid} can't join up. Try {cure}."
  }
}

// The decagon that's aimed, without the rounding of its drawn corners.
fn exact_outline(tab: BrowserTab, laid: [Tile]) -> kaleidoscope.Shape {
  drawn = tab.attribute(css(".piece-outline"), "d")
  ways = laid.flat_map(tile => tile.sides).map(side => Tile.against(:decagon, side, 0))
  pattern.outline(
    ways.first_where(it => picture.outlines_of([it]) == drawn) else panic("none is aimed")
  )
}

test "round any piece, the advice tells copies with no room from those that can't join up" {
  set_time_limit(120s)

  // Each kind that has a long axis is here upright or level, and slanting.
  (kind, heading) = each(
    (Kind.decagon, 0),
    (Kind.pentagon, 0),
    (Kind.pentagon, 1),
    (Kind.bow_tie, 1),
    (Kind.bow_tie, 0),
    (Kind.rhombus, 1),
    (Kind.rhombus, 4),
    (Kind.hexagon, 4),
    (Kind.hexagon, 1),
  )

  host = Tile(kind, Side { from: Point { a: 3, b: -1 }, heading })
  far_off = Tile(:rhombus, Side { from: Point { a: 12 }, heading: 0 })
  tab = open_on(Courtyard().with_tiles([host, far_off]), Symmetry {})
  press_each(tab, "v left left enter")
  expect pivot_mark(tab) == path.pair(pattern.center(host))

  // The pivot stays when its piece is lifted, and so does what suits it.
  for is_lifted in [false, true] {
    press_each(tab, if is_lifted { "l left left enter 1 up" } else { "1 up" })
    for folds in if is_lifted { [Folds.ten][..] } else { Folds.all[..] } {
      tab.click("×{folds.count}")
      for is_mirrored in [true, false] {
        tab.click("Mirror")
        piece = exact_outline(tab, [host, far_off])
        shown = outlined(tab, ".copy-outlines").size
        expect advice(tab) == model_advice(piece, host, Symmetry { folds, is_mirrored }, shown)
      }
    }
  }
}
