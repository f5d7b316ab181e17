// The point that Repeat turns round and Mirror reflects through.
import ./geometry { Vector, is_rotation_of, is_swing_of, reflection, rotation, stays_on_grid }
import ./point { Heading, Point, Side, origin }
import ./tile { Tile }

// A tile's middle is the mean of its 4, 5, 6 or 10 corners, so it's exact in sixtieths of a step.
pub const parts = 60

pub data Pivot { sixtieths: Point }

pub const central = Pivot { sixtieths: origin }

const unturned = 0

spec fn sum_of_corners(sides: [Side]) -> Vector {
  Vector {
    a: sides.sum(side => side.from.a),
    b: sides.sum(side => side.from.b),
    c: sides.sum(side => side.from.c),
    d: sides.sum(side => side.from.d),
  }
}

pub fn Pivot.middle_of(tile: Tile) -> Pivot {
  claim Vector.of(result.sixtieths).times(tile.sides.size) == sum_of_corners(tile.sides).times(60)

  var total = origin
  for at, side in tile.sides {
    invariant Vector.of(total) == sum_of_corners(tile.sides[..at])

    total = total.plus(side.from)
  }

  Pivot { sixtieths: total.times(parts / tile.sides.size) }
}

// Where the pivot goes when the plane is reflected in the y axis.
pub fn Pivot.mirrored(self) -> Pivot {
  claim Vector.of(result.sixtieths) == reflection(@sixtieths)

  Pivot { sixtieths: @sixtieths.mirrored() }
}

// The shift that brings this point to `goal` once the plane has been turned about the origin. It's
// none unless that's a whole number of steps, since anything else takes every corner off the grid.
pub fn Pivot.shift_to(self, goal: Pivot, tenths: Heading) -> Point? {
  claim (result is not none) == stays_on_grid(goal, self, tenths)
  claim if result is some(shift) {
    rotation(@sixtieths, tenths).plus(Vector.of(shift).times(60)) == Vector.of(goal.sixtieths)
  }

  Point { a, b, c, d } = goal.sixtieths.minus(@sixtieths.turned(tenths))
  if [a, b, c, d].any(count => count % parts != 0) { return none }
  Point { a: a / parts, b: b / parts, c: c / parts, d: d / parts }
}

// Whether copies that are turned so far round this point stay on the grid.
pub fn Pivot.allows_turn(self, tenths: Heading) -> Bool { @shift_to(self, tenths) is not none }

// The same for a copy that's reflected, and not turned.
pub fn Pivot.allows_mirror(self) -> Bool { @mirrored().shift_to(self, unturned) is not none }

// The way from the pivot to each of the tile's corners, in sixtieths.
pub fn Pivot.arms_to(self, tile: Tile) -> List<Point> {
  tile.sides.map(side => side.from.times(parts).minus(@sixtieths))
}

// No copy that could be stored is ever left out as off the grid.
pub proof fn off_the_grid_is_no_side(
  side: Side,
  pivot: Pivot,
  original: Side,
  hub: Pivot,
  tenths: Heading,
) {
  require not stays_on_grid(pivot, hub, tenths)
  claim not is_swing_of(side, pivot, original, hub, tenths)
}

// With the pivot at the center, the copies are the plain turns and reflections, and none is lost.
pub proof fn the_center_changes_nothing(side: Side, original: Side, tenths: Heading) {
  claim central.mirrored() == central and stays_on_grid(central, central, tenths)
  claim is_swing_of(side, central, original, central, tenths)
    == is_rotation_of(side, original, tenths)
}
