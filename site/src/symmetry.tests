import ./design { Design }
import ./kind { Kind }
import ./point { Point, Side }
import ./samples

test "a mirrored tile has the mirrored sides" {
  tile = Tile(each(Kind.all), Side { from: Point { a: 2, b: -1, d: 3 }, heading: each(0..10) })
  expect Set.of(tile.mirrored().sides) == Set.of(tile.sides.map(side => side.mirrored()))
}

test "a tile that lies on a mirror or in the middle isn't repeated onto itself" {
  symmetry = Symmetry { folds: :ten, is_mirrored: true }
  decagon = samples.lone_decagon().tiles[0]
  expect symmetry.repeat(decagon) == [decagon]
  expect symmetry.repeat(Tile.against(:pentagon, decagon.sides[0], 0)).size == 10
  expect symmetry.repeat(Tile.against(:rhombus, decagon.sides[0], 0)).size == 20
}

test "tiles keep a symmetry just when every copy of each is among them" {
  symmetry = Symmetry { folds: each(Folds.all), is_mirrored: each(false, true) }
  ring = samples.ringed_decagon(:rhombus).tiles
  for tiles in [
    ring,
    ring[..6],
    Design.rose_court.courtyard().tiles,
    Design.orchard.courtyard().tiles,
  ] {
    copies = tiles.flat_map(tile => symmetry.repeat(tile))
    expect symmetry.is_kept_by(tiles) == copies.all(it => tiles.any(tile => tile.coincides(it)))
  }
}

test "round the center, the copies are the tile's plain turns and then its reflection's" (
  a: i8,
  b: i8,
  kind: Kind,
  heading: Heading,
  symmetry: Symmetry,
) {
  tile = Tile(kind, Side { from: Point { a: a / 16, b: b / 16, c: b % 2, d: a % 2 }, heading })
  var plain = List<Tile>()
  for original in [tile, tile.mirrored()][..if symmetry.is_mirrored { 2 } else { 1 }] {
    for fold in 0..symmetry.folds.count {
      turned = original.turned(fold * 10 / symmetry.folds.count)
      if not plain.any(other => other.coincides(turned)) { plain.push(turned) }
    }
  }

  expect symmetry.repeat(tile, pivot: central) == plain
  expect symmetry.count_off_grid(tile, central) == 0
}
