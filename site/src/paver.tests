import ./design { Design }
import ./measuring
import ./plan
import ./samples
import ./symmetry { Folds }

fn paved(courtyard: Courtyard, repeat: Symmetry) -> Courtyard {
  added = find(courtyard, repeat) else panic("no paving was found")
  whole = courtyard.with_tiles(added)
  expect measuring.bare_area(whole.wall, whole.tiles.map(pattern.outline)).abs() < 1e-6
  for tile in added {
    sides = repeat.copies_of(tile, central).flat_map(it => it.sides)
    expect sides.any(side => measuring.reaches_inside(whole.wall, side))
  }

  expect has_every_copy(whole, repeat) or not has_every_copy(courtyard, repeat)
  whole
}

fn has_every_copy(courtyard: Courtyard, repeat: Symmetry) -> Bool {
  courtyard.tiles
    .flat_map(tile => repeat.copies_of(tile, central))
    .all(tile => courtyard.tiles.any(other => other.coincides(tile)))
}

fn decagons(courtyard: Courtyard) -> Int { courtyard.tiles.count(tile => tile.kind == :decagon) }

test "each ready-made design is paved to the wall, and keeps its symmetry" {
  set_time_limit(120s)
  design = each(Design.all.filter(it => it != :lace_fountain))
  wall = each(Wall.round(24), :oblong(20, 14), :round(30))
  expect has_every_copy(design.courtyard(), design.symmetry())
  whole = paved(design.courtyard().with_wall(wall), design.symmetry())
  expect decagons(whole) >= decagons(design.courtyard()) + 10
}

test "bare ground is paved at any repeat, from a decagon at the center, and decagons cover most" {
  set_time_limit(120s)
  repeat = Symmetry { folds: each(Folds.all), is_mirrored: each(false, true) }
  wall = each(Wall.round(4), :round(17), :oblong(4, 30), :oblong(30, 30))
  whole = paved(Courtyard().with_wall(wall), repeat)
  expect whole.tiles[0] == samples.lone_decagon().tiles[0]
  covers_most = Kind.all.min_by(kind => {
    measuring.bare_area(wall, whole.tiles.filter(tile => tile.kind == kind).map(pattern.outline))
  })

  expect covers_most == Kind.decagon
}

test "pieces that are all outside stay, and the paving begins at the center and joins them" {
  wheel = Design.sun_wheel.courtyard().with_wall(:round(6))
  inside = wheel.tiles.filter(tile => tile.sides.any(side => wheel.wall.is_reached_by(side)))
  ring = wheel.without_tiles(inside)
  whole = paved(ring, Symmetry {})
  expect whole.tiles[ring.tiles.size] == samples.lone_decagon().tiles[0]
}

test "pieces that lack the repeat's symmetry are paved round all the same" {
  set_time_limit(120s)
  kind = each(Kind.all)
  lone = samples.lone_decagon().with_wall(each(Wall.round(16), :oblong(20, 14)))
  lopsided = lone.with_tiles([Tile.against(kind, lone.free_sides()[1], 0)])
  tenfold = Design.lone_star.symmetry()
  expect not tenfold.is_kept_by(lopsided.tiles)
  _ = paved(lopsided, tenfold)
}

test "holes and islands that lifting has left are paved again" {
  set_time_limit(120s)
  var dice = random.new(each(1, 2, 3))
  whole = Design.five_pavilions.courtyard().with_wall(:round(14))
  share = each(1, 5, 8)
  _ = paved(whole.without_tiles(whole.tiles.filter(_ => dice.below(10) < share)), Symmetry {})
}

// The courtyard, with rhombuses far outside its wall that leave room for just so many more pieces.
fn with_room(courtyard: Courtyard, room: Int) -> Courtyard {
  far_off = samples.rhombus_grid(600 - room - courtyard.tiles.size, 20)
  plan.read("{plan.write(courtyard)} {far_off}") else panic("they have no room")
}

test "a paving may use the very last of the 600 pieces, but no more" {
  set_time_limit(120s)
  whole = Design.rose_court.courtyard().with_wall(:round(12))
  holed = whole.without_tiles(whole.tiles.filter(tile => tile.kind == :decagon))
  expect paved(with_room(holed, 6), Symmetry {}).tiles.size == 600
  expect find(with_room(holed, 5), Symmetry {}) is none
  expect find(with_room(Courtyard().with_wall(:round(4)), 0), Symmetry {}) is none
}

test "it gives up when its effort is spent" {
  expect find(Courtyard().with_wall(:round(24)), Symmetry {}, effort: 100) is none
}

test "whatever has been laid, what it proposes finishes the courtyard" {
  set_time_limit(120s)
  var found = 0
  for seed in 0..40 {
    courtyard = samples.jumble(seed, 2 + seed % 7).with_wall(measuring.walls[seed % 7])
    if find(courtyard, Symmetry {}) is none { continue }
    _ = paved(courtyard, Symmetry {})
    found += 1
  }

  expect found >= 15
}
