// The point that Repeat turns round and Mirror reflects through.
import ./point { Heading, Point, origin }
import ./tile { Tile }

// A tile's middle is the mean of its 4, 5, 6 or 10 corners, so it's exact in sixtieths of a step.
pub const parts = 60

pub data Pivot { sixtieths: Point }

pub const central = Pivot { sixtieths: origin }

pub fn Pivot.middle_of(tile: Tile) -> Pivot {
  var total = origin
  for side in tile.sides { total = total.plus(side.from) }
  Pivot { sixtieths: total.times(parts / tile.sides.size) }
}

// Where the pivot goes when the plane is reflected in the y axis.
pub fn Pivot.mirrored(self) -> Pivot { Pivot { sixtieths: @sixtieths.mirrored() } }

// The shift that brings this point to `goal` once the plane has been turned about the origin. It's
// none unless that's a whole number of steps, since anything else takes every corner off the grid.
pub fn Pivot.shift_to(self, goal: Pivot, tenths: Heading) -> Point? {
  Point { a, b, c, d } = goal.sixtieths.minus(@sixtieths.turned(tenths))
  if [a, b, c, d].any(count => count % parts != 0) { return none }
  Point { a: a / parts, b: b / parts, c: c / parts, d: d / parts }
}

// The way from the pivot to each of the tile's corners, in sixtieths.
pub fn Pivot.arms_to(self, tile: Tile) -> List<Point> {
  tile.sides.map(side => side.from.times(parts).minus(@sixtieths))
}
