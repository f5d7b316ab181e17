// Checks copies round a pivot against trigonometry.
import test_tabs
import ./courtyard { Courtyard }
import ./fitting
import ./kind { Kind }
import ./path
import ./pattern
import ./picture
import ./plane { Spot, direction, distance, spot }
import ./playing
import ./point { Side }
import ./samples
import ./symmetry { Folds, Symmetry }

type Shape = List<Spot>

fn are_alike(one: Shape, other: Shape) -> Bool {
  one.size == other.size and one.all(corner => other.any(it => distance(it, corner) < 1e-6))
}

// The different copies of a shape, in order. Those that are off the grid are left out if `host`,
// the pivot's own piece, doesn't come onto itself by the same turn and reflection.
fn model(shape: Shape, host: Shape, about: Spot, symmetry: Symmetry, has_all: Bool) -> List<Shape> {
  var copies = List<Shape>()
  for flip in if symmetry.is_mirrored { [1.0, -1.0][..] } else { [1.0][..] } {
    for fold in 0..symmetry.folds.count {
      way = direction(F64(fold * 10 / symmetry.folds.count))
      [copied, moved_host] = [shape, host].map(corners => {
        corners.map(
          at => about + Spot { x: (at.x - about.x) * flip, y: at.y - about.y }.rotate(way)
        )
      }) else panic("there are two")

      if not has_all and not are_alike(moved_host, host) { continue }
      if not copies.any(it => are_alike(it, copied)) { copies.push(copied) }
    }
  }

  copies
}

test "the middle of a piece is where it's drawn" (
  a: i8,
  b: i8,
  c: i8,
  d: i8,
  kind: Kind,
  heading: Heading,
) {
  tile = Tile(kind, Side { from: Point { a, b, c, d }, heading })
  expect distance(spot(Pivot.middle_of(tile).sixtieths) / 60.0, pattern.center(tile)) < 1e-6
}

test "round any piece, the copies and the count of those off the grid agree with trigonometry" {
  set_time_limit(120s)
  host = Tile(each(Kind.all), Side { from: Point { a: 3, b: -7, d: 2 }, heading: each(0..10) })
  (pivot, about, own) = (Pivot.middle_of(host), pattern.center(host), pattern.outline(host))
  far_off = Tile(:rhombus, Side { from: Point { c: 9 }, heading: 3 })
  beside = Kind.all.map(kind => Tile.against(kind, host.sides[Int(kind) % 2], kind.postures - 1))
  for tile in beside + [host, far_off] {
    for folds in Folds.all {
      for is_mirrored in [false, true] {
        symmetry = Symmetry { folds, is_mirrored }
        copies = symmetry.repeat(tile, pivot: pivot).map(pattern.outline)
        on_grid = model(pattern.outline(tile), own, about, symmetry, false)
        all = model(pattern.outline(tile), own, about, symmetry, true)
        expect copies.size == on_grid.size
        for i, shape in copies { expect are_alike(shape, on_grid[i]) }
        expect symmetry.count_off_grid(tile, pivot) == all.size - on_grid.size
      }
    }
  }
}

test "a pivot in the middle of the central decagon is the center" {
  expect Pivot.middle_of(samples.lone_decagon().tiles[0]) == central
}

test "a move leaves out the copies that are off the grid, and counts them" {
  (folds, laid, left_out) = each((Folds.two, 1, 1), (Folds.five, 5, 0), (Folds.ten, 5, 5))
  host = Tile(:pentagon, Side { from: origin, heading: 1 })
  court = Courtyard().with_tiles([host])
  symmetry = Symmetry { folds, is_mirrored: false }
  move = fitting.moves(court, :pentagon, host.sides[0], symmetry, pivot: Pivot.middle_of(host))[0]
  expect (move.tiles.size, move.copies_off_grid, move.copies_without_room) == (laid, left_out, 0)
}

test "round a pivot at the edge of the ground, copies that would be too far out are left out" {
  host = Tile(:decagon, Side { from: Point { a: 10_000 }, heading: 0 })
  court = Courtyard().with_tiles([host])
  tenfold = Symmetry { folds: :ten }
  move = fitting.moves(court, :pentagon, host.sides[7], tenfold, pivot: Pivot.middle_of(host))[0]
  expect move.tiles.size + move.copies_without_room == 10 and 0 < move.tiles.size < 10
  expect court.with_tiles(move.tiles).tiles.size == 1 + move.tiles.size
}

// What the advice should say of a piece, going by trigonometry and by how many copies it outlines.
fn model_advice(piece: Shape, host: Tile, symmetry: Symmetry, outlined: Size) -> Text {
  (own, about) = (pattern.outline(host), pattern.center(host))
  on_grid = model(piece, own, about, symmetry, false).size
  (crowded, strays) = (on_grid - outlined, model(piece, own, about, symmetry, true).size - on_grid)
  is_upright = model(own, own, about, Symmetry { is_mirrored: true }, true).size == 1
  cure = if host.kind == :pentagon { "×5" } else if is_upright { "×2" } else { "×2 without Mirror" }
  no_room = "but {crowded.with_noun("copy has", "copies have")} no room"
  match (crowded, strays) {
    (0, 0) => "It fits."
    (_, 0) => "It fits, {no_room}."
    (0, _) => "It fits, but {strays.with_noun("copy", "copies")} can't join up. Try {cure}."
    else => "It fits, {no_room}, and {strays} can't join up. Try {cure}."
  }
}

// The decagon that's aimed, without the rounding of its drawn corners.
fn exact_outline(tab: test_tabs.BrowserTab, laid: [Tile]) -> Shape {
  drawn = tab.attribute(test_tabs.css(".piece-outline"), "d")
  ways = laid.flat_map(tile => tile.sides).map(side => Tile.against(:decagon, side, 0))
  pattern.outline(
    ways.first_where(it => picture.outlines_of([it]) == drawn) else panic("none is aimed")
  )
}

test "round any piece, the advice tells copies with no room from those that can't join up"
    with test_tabs {
  set_time_limit(120s)

  // Each kind that has a long axis is here upright or level, and slanting.
  (kind, heading) = each(
    (Kind.decagon, 0),
    (Kind.pentagon, 0),
    (Kind.pentagon, 1),
    (Kind.bow_tie, 1),
    (Kind.bow_tie, 0),
    (Kind.rhombus, 1),
    (Kind.rhombus, 4),
    (Kind.hexagon, 4),
    (Kind.hexagon, 1),
  )

  host = Tile(kind, Side { from: Point { a: 3, b: -1 }, heading })
  far_off = Tile(:rhombus, Side { from: Point { a: 12 }, heading: 0 })
  tab = playing.open_on(Courtyard().with_tiles([host, far_off]), Symmetry {})
  playing.press_each(tab, "v left left enter")
  expect playing.pivot_mark(tab) == path.pair(pattern.center(host))

  // The pivot stays when its piece is lifted, and so does what suits it.
  for is_lifted in [false, true] {
    playing.press_each(tab, if is_lifted { "l left left enter 1 up" } else { "1 up" })
    for folds in if is_lifted { [Folds.ten][..] } else { Folds.all[..] } {
      tab.click("×{folds.count}")
      for is_mirrored in [true, false] {
        tab.click("Mirror")
        piece = exact_outline(tab, [host, far_off])
        outlined = playing.outlined(tab, ".copy-outlines").size
        expect playing.advice(tab)
          == model_advice(piece, host, Symmetry { folds, is_mirrored }, outlined)
      }
    }
  }
}
