import ./pivot { central }
import ./samples
import ./symmetry { Folds }

const tenfold = Symmetry { folds: :ten, is_mirrored: true }

test "a piece turns itself to fill a notch" {
  var courtyard = samples.ringed_decagon(:bow_tie)
  seam = courtyard.tiles[1].sides[1]
  ways = moves(courtyard, :hexagon, seam, tenfold, central)
  expect ways.map(move => move.refusal) == [none, some(Refusal.overlap), some(Refusal.overlap)]
  expect ways.map(move => move.tiles.size) == [10, 0, 0]
  expect shared_sides(ways[0].piece, courtyard.tiles) == 4
}

test "copies that have no room are left out" {
  var courtyard = samples.lone_decagon()
  seams = courtyard.free_sides()
  courtyard.lay(Tile.against(:bow_tie, seams[5], 0))
  move = moves(courtyard, :pentagon, seams[0], tenfold, central)[0]
  expect move.tiles.size == 9 and move.copies_without_room == 1
}

test "a move leaves out the copies that are off the grid, and counts them" {
  (folds, laid, left_out) = each((Folds.two, 1, 1), (Folds.five, 5, 0), (Folds.ten, 5, 5))
  host = Tile(:pentagon, Side { from: origin, heading: 1 })
  court = Courtyard().with_tiles([host])
  symmetry = Symmetry { folds, is_mirrored: false }
  move = moves(court, :pentagon, host.sides[0], symmetry, Pivot.middle_of(host))[0]
  expect (move.tiles.size, move.copies_off_grid, move.copies_without_room) == (laid, left_out, 0)
}

test "round a pivot at the edge of the ground, copies that would be too far out are left out" {
  host = Tile(:decagon, Side { from: Point { a: 10_000 }, heading: 0 })
  court = Courtyard().with_tiles([host])
  unmirrored = Symmetry { folds: :ten }
  move = moves(court, :pentagon, host.sides[7], unmirrored, Pivot.middle_of(host))[0]
  expect move.tiles.size + move.copies_without_room == 10 and 0 < move.tiles.size < 10
  expect court.with_tiles(move.tiles).tiles.size == 1 + move.tiles.size
}

test "the courtyard accepts every tile of a move" {
  courtyard = samples.jumble(each(0..4), 12)
  kind = each(Kind.all)
  for move in courtyard.free_sides()
      .flat_map(seam => moves(courtyard, kind, seam, tenfold, central)) {
    var grown = copy courtyard
    for tile in move.tiles { grown.lay(tile) }
    expect move.tiles.is_empty() == (move.refusal is not none)
  }
}

test "a tile is lifted with its copies, but not with another that lies where a copy would" {
  var courtyard = samples.lone_decagon()
  seams = courtyard.free_sides()
  pentagons = [0, 3].map(i => Tile.against(:pentagon, seams[i], 0))
  courtyard = courtyard.with_tiles(pentagons + [Tile.against(:rhombus, seams[6], 0)])
  expect laid_copies(courtyard.tiles, pentagons[0], tenfold, central) == pentagons
}

test "a piece snaps to the side that faces the pointer, unless that's far away" {
  sides = samples.lone_decagon().free_sides()
  expect nearest_seam(sides, Spot { x: 10.0, y: -200.0 }) == sides[0]
  expect nearest_seam(sides, Spot { x: 10.0, y: 200.0 }) == sides[5]
  expect nearest_seam(sides, Spot { x: 10.0, y: 500.0 }) is none
}

test "a bow tie covers its waist, but not the notch beside it" {
  bow_tie = Tile(:bow_tie, Side { from: origin, heading: 0 })
  expect covers(bow_tie, pattern.center(bow_tie)) and covers(bow_tie, Spot { x: 90.0, y: 10.0 })
  expect not covers(bow_tie, Spot { x: 90.0, y: 95.0 })
}

expect Tile.against(:decagon, founding_seam(:decagon), 0) == samples.lone_decagon().tiles[0]
