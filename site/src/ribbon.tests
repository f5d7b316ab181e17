import ./design { Design }
import ./samples

expect weave([]).is_empty()

test "a lone decagon has ten dry ribbons, which each cross two others" {
  ribbons = weave(samples.lone_decagon().tiles)
  expect ribbons.size == 10
  expect ribbons.all(ribbon => not ribbon.holds_water(:unwalled) and ribbon.crossings().size == 2)
}

test "the last tile of a ring closes a ribbon, and lifting any tile that it runs through drains it" {
  var courtyard = samples.ringed_decagon(:pentagon)
  for pentagon in copy courtyard.tiles[1..] {
    expect not weave(courtyard.tiles).any(ribbon => ribbon.holds_water(:unwalled))
    courtyard.lay(Tile.against(:hexagon, pentagon.sides[2], 0))
  }

  wet = weave(courtyard.tiles).filter(ribbon => ribbon.holds_water(:unwalled))
  expect wet.map(ribbon => ribbon.straps.size) == [20]

  courtyard.lift(each(1..21))
  expect not weave(courtyard.tiles).any(ribbon => ribbon.holds_water(:unwalled))
}

test "each strap is in one ribbon, and two ribbons end at each free side and nowhere else" {
  courtyard = samples.jumble(each(0..20), 60)
  ribbons = weave(courtyard.tiles)
  woven = ribbons.flat_map(ribbon => ribbon.straps)
  for strap in courtyard.tiles.flat_map(straps_of) {
    expect woven.count(other => other == strap or other == strap.reversed()) == 1
  }

  ends = ribbons.flat_map(ribbon => ribbon.loose_ends())
  expect ends.size == 2 * courtyard.free_sides().size
  expect courtyard.free_sides().all(side => ends.count(end => end.side == side) == 2)
}

test "the ribbons that a piece is said to close are as many as fill when it's laid" {
  tiles = Design.rose_court.courtyard().tiles
  for piece in tiles {
    rest = tiles.filter(tile => tile != piece)
    still_wet = weave(rest).count(ribbon => ribbon.holds_water(:unwalled))
    expect closed_by([piece], rest, :unwalled).size == 6 - still_wet
  }
}
