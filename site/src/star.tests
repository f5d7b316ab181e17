import ./samples

test "a star flowers only while it has a neighbor on every side" {
  var courtyard = samples.ringed_decagon(:pentagon)
  stars = stars_of(courtyard.tiles, :unwalled)
  expect stars.map(star => star.is_flower_bed) == [true] + List.filled(10, false)
  expect stars[1].has_neighbor == [true, true, false, false, true]

  courtyard.lift(each(0..11))
  expect not stars_of(courtyard.tiles, :unwalled).any(star => star.is_flower_bed)
}

test "the other three kinds have no star" {
  courtyard = samples.jumble(1, 60)
  expect stars_of(courtyard.tiles, :unwalled).all(star => star.tile.sides.size % 5 == 0)
}
