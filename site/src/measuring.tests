// A model of the wall in floating point, which knows nothing of golden numbers. What comes within
// a hair of the wall is taken to touch it.
import ./plane { Spot, spot }
import ./point { Side }
import ./wall { Wall }

const hair = 1e-7

pub const walls: List<Wall> = [
  :round(4), :round(7), :round(10), :round(13), :oblong(4, 4), :oblong(5, 9), :oblong(12, 8),
]

// How far inside a spot is, in the drawing's units. It's negative outside.
pub fn depth(wall: Wall, at: Spot) -> F64 {
  match wall {
    :unwalled => F64.infinity()
    :round(width) => 50.0 * F64(width) - at.length()
    :oblong(width, height) => min(50.0 * F64(width) - at.x.abs(), 50.0 * F64(height) - at.y.abs())
  }
}

pub fn is_inside(wall: Wall, at: Spot) -> Bool { depth(wall, at) > hair }

// The depth along a line has just one peak, which this closes in on.
pub fn reaches_inside(wall: Wall, side: Side) -> Bool {
  var low = spot(side.from), high = spot(side.to())
  for _ in 0..60 {
    (near, far) = (low.mix(high, 1.0 / 3.0), low.mix(high, 2.0 / 3.0))
    if depth(wall, near) < depth(wall, far) { low = near } else { high = far }
  }

  is_inside(wall, low)
}
