import ./kind { Kind }
import ./pattern
import ./plane { distance, spot }
import ./samples

test "the middle of a piece is where it's drawn" (
  a: i8,
  b: i8,
  c: i8,
  d: i8,
  kind: Kind,
  heading: Heading,
) {
  tile = Tile(kind, Side { from: Point { a, b, c, d }, heading })
  expect distance(spot(Pivot.middle_of(tile).sixtieths) / 60.0, pattern.center(tile)) < 1e-6
}

test "a pivot in the middle of the central decagon is the center" {
  expect Pivot.middle_of(samples.lone_decagon().tiles[0]) == central
}
