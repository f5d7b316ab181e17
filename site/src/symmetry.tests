import ./design { Design }
import ./kaleidoscope
import ./kind { Kind }
import ./pattern
import ./point { Point, Side }
import ./samples

test "a tile that lies on a mirror or in the middle isn't repeated onto itself" {
  symmetry = Symmetry { folds: :ten, is_mirrored: true }
  decagon = samples.lone_decagon().tiles[0]
  expect symmetry.copies_of(decagon, central) == [decagon]
  expect symmetry.copies_of(Tile.against(:pentagon, decagon.sides[0], 0), central).size == 10
  expect symmetry.copies_of(Tile.against(:rhombus, decagon.sides[0], 0), central).size == 20
}

test "tiles keep a symmetry just when every copy of each is among them" {
  symmetry = Symmetry { folds: each(Folds.all), is_mirrored: each(false, true) }
  ring = samples.ringed_decagon(:rhombus).tiles
  for tiles in [
    ring,
    ring[..6],
    Design.rose_court.courtyard().tiles,
    Design.orchard.courtyard().tiles,
  ] {
    copies = tiles.flat_map(tile => symmetry.copies_of(tile, central))
    expect symmetry.is_kept_by(tiles) == copies.all(it => tiles.any(tile => tile.coincides(it)))
  }
}

test "round the center, the copies are the tile's plain turns and then its reflection's" (
  a: i8,
  b: i8,
  kind: Kind,
  heading: Heading,
  symmetry: Symmetry,
) {
  tile = Tile(kind, Side { from: Point { a: a / 16, b: b / 16, c: b % 2, d: a % 2 }, heading })
  var plain = List<Tile>()
  for original in [tile, tile.mirrored()][..if symmetry.is_mirrored { 2 } else { 1 }] {
    for fold in 0..symmetry.folds.count {
      turned = original.turned(fold * 10 / symmetry.folds.count)
      if not plain.any(other => other.coincides(turned)) { plain.push(turned) }
    }
  }

  expect symmetry.copies_of(tile, central) == plain
  expect symmetry.count_off_grid(tile, central) == 0
}

test "round any piece, the copies and the count of those off the grid agree with trigonometry" {
  set_time_limit(120s)
  host = Tile(each(Kind.all), Side { from: Point { a: 3, b: -7, d: 2 }, heading: each(0..10) })
  pivot = Pivot.middle_of(host)
  far_off = Tile(:rhombus, Side { from: Point { c: 9 }, heading: 3 })
  beside = Kind.all.map(kind => Tile.against(kind, host.sides[Int(kind) % 2], kind.postures - 1))
  for tile in beside + [host, far_off] {
    for folds in Folds.all {
      for is_mirrored in [false, true] {
        symmetry = Symmetry { folds, is_mirrored }
        copies = symmetry.copies_of(tile, pivot).map(pattern.outline)
        on_grid = kaleidoscope.copies(pattern.outline(tile), host, symmetry)
        all = kaleidoscope.copies(pattern.outline(tile), host, symmetry, has_all: true)
        expect copies.size == on_grid.size
        for i, shape in copies { expect kaleidoscope.are_alike(shape, on_grid[i]) }
        expect symmetry.count_off_grid(tile, pivot) == all.size - on_grid.size
      }
    }
  }
}

test "the repeat that suits a pivot goes by its piece, and has no copy off the grid" {
  host = Tile(each(Kind.all), Side { from: Point { a: 3, b: -7, d: 2 }, heading: each(0..10) })
  pivot = Pivot.middle_of(host)
  suited = Symmetry.suited_to(pivot)
  mirror = Symmetry { is_mirrored: true }
  is_upright = kaleidoscope.copies(pattern.outline(host), host, mirror, has_all: true).size == 1
  expect suited.folds == if host.kind is :decagon | :pentagon { Folds.five } else { Folds.two }
  expect suited.is_mirrored == is_upright
  expect suited.count_off_grid(Tile.against(:decagon, host.sides[0], 0), pivot) == 0
}
