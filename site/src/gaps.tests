import ./courtyard { clash }
import ./design { Design }
import ./fitting
import ./measuring
import ./pivot { central }
import ./point { Point }
import ./samples

fn walled(design: Design, wall: Wall) -> Courtyard { design.courtyard().with_wall(wall) }

fn has_bare_ground(courtyard: Courtyard) -> Bool {
  measuring.bare_area(courtyard.wall, courtyard.tiles.map(pattern.outline)) > 1e-6
}

expect [13, 12, 11].map(width => is_finished(walled(:rose_court, :round(width))))
  == [false, true, true]

expect dead_ends(walled(:rose_court, :round(13))).is_empty()
expect is_finished(walled(:orchard, :oblong(12, 8))) and is_finished(walled(:orchard, :round(4)))
expect not is_finished(walled(:orchard, :oblong(8, 12)))
expect not is_finished(Design.orchard.courtyard())

test "a courtyard is finished just when its tiles have all of the area inside the wall" {
  set_time_limit(120s)
  design = each(Design.all)
  for size in 4..=20 {
    for wall in [Wall.round(size), :oblong(size, 4), :oblong(7, size), :oblong(size, size)] {
      courtyard = walled(design, wall)
      expect is_finished(courtyard) == not has_bare_ground(courtyard)
    }
  }
}

test "so it is with any one tile lifted, though that may leave only a sliver" {
  whole = walled(:orchard, each(Wall.round(8), :round(9), :oblong(12, 8), :oblong(9, 5)))
  for tile in whole.tiles {
    courtyard = whole.without_tiles([tile])
    expect is_finished(courtyard) == not has_bare_ground(courtyard)
  }
}

test "a ring of tiles that's all outside the wall doesn't finish it" {
  ring = walled(:sun_wheel, :round(4))
  inside = ring.tiles.filter(tile => tile.sides.any(side => ring.wall.is_reached_by(side)))
  hollow = ring.without_tiles(inside)
  expect is_finished(ring) and not is_finished(hollow) and dead_ends(hollow).is_empty()
}

test "the Lace fountain's dead ends are on rhombuses, and only a wide wall takes them in" {
  expect is_finished(walled(:lace_fountain, :round(16)))
  expect dead_ends(walled(:lace_fountain, :round(16))).is_empty()
  expect dead_ends(Design.lace_fountain.courtyard()).is_empty()

  courtyard = walled(:lace_fountain, :round(20))
  owners = dead_ends(courtyard)
    .filter_map(side => { courtyard.tiles.first_where(tile => tile.sides.has(side)) })

  expect owners.map(tile => tile.kind) == List.filled(20, Kind.rhombus)
  lifted = fitting.laid_copies(courtyard.tiles, owners[0], Design.lace_fountain.symmetry(), central)
  rest = courtyard.without_tiles(lifted)
  expect rest.tiles.size == 131 and dead_ends(rest).is_empty()
}

// This tries each side of each kind against the seam, and knows nothing of postures.
fn some_piece_fits(seam: Side, tiles: [Tile]) -> Bool {
  for kind in Kind.all {
    for number in 0..kind.turns().size {
      var first = seam.reversed()
      for tenths in reverse kind.turns()[..number] { first = first.previous(tenths) }
      if clash(Tile(kind, first), tiles) is none { return true }
    }
  }

  false
}

test "a dead end is a free side that reaches inside, and that the courtyard takes no piece against" {
  set_time_limit(120s)
  courtyard = samples.jumble(each(0..6), 60).with_wall(each(Wall.round(9), :oblong(30, 6)))
  expected = courtyard.free_sides().filter(side => {
    measuring.reaches_inside(courtyard.wall, side) and not some_piece_fits(side, courtyard.tiles)
  })

  expect dead_ends(courtyard) == expected and expected.size > 0
}

test "the dead ends that a move is said to make are those that weren't there before it" {
  set_time_limit(120s)
  whole = samples.jumble(each(0..4), 60).with_wall(each(Wall.round(9), :oblong(30, 30)))
  var courtyard = Courtyard().with_wall(whole.wall), made = 0
  for added in whole.tiles.chunks(each(1, 4)) {
    (before, foreseen) = (dead_ends(courtyard), dead_ends_made_by(added, courtyard))
    courtyard = courtyard.with_tiles(added)
    expect foreseen == dead_ends(courtyard).filter(side => not before.has(side))
    made += foreseen.size
  }

  expect made > 0
}

test "no piece reaches as far from its seam as the warning looks" {
  (kind, seam) = (each(Kind.all), Side { from: Point {}, heading: 0 })
  for posture in 0..kind.postures {
    corners = pattern.outline(Tile.against(kind, seam, posture))
    expect corners.all(corner => distance(corner, middle(seam)) + 50.0 < reach_of_a_piece)
  }
}
