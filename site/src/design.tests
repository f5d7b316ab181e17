import ./ribbon { weave }
import ./star { stars_of }

// These counts come from a separate program, which worked in floating point.
table expected_counts(design: Design) -> (Int, Int, Int) {
  :bare_ground    => (0, 0, 0)
  :lone_star      => (1, 0, 0)
  :rose_court     => (66, 6, 11)
  :sun_wheel      => (101, 6, 41)
  :winding_stream => (101, 4, 41)
  :five_pavilions => (116, 4, 21)
  :lace_fountain  => (151, 13, 31)
  :orchard        => (45, 2, 7)
}

test "each design has the right numbers of tiles, closed ribbons and flower beds" {
  design = each(Design.all)
  tiles = design.courtyard().tiles
  closed = weave(tiles).count(ribbon => ribbon.holds_water(:unwalled))
  beds = stars_of(tiles, :unwalled).count(star => star.is_flower_bed)
  expect (tiles.size, closed, beds) == expected_counts(design)
}
