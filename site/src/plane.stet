// Where exact points are drawn. Floats serve the picture and the pointer, and no rule reads them.
import math { pi }
import vectors { Vec2 }
import ./point { Point, Side }

pub type Spot = Vec2<F64>

// The length of a tile's side, in the drawing's units.
pub const side_length = 100.0

// The vector of length 1 that is turned by this many tenths of a circle.
pub fn direction(tenths: F64) -> Spot {
  Vec2 { x: (tenths * pi / 5.0).cos(), y: (tenths * pi / 5.0).sin() }
}

const steps: List<Spot> = List.filled_by(4, heading => direction(F64(heading)) * side_length)

pub fn spot(point: Point) -> Spot {
  steps[0] * F64(point.a)
    + steps[1] * F64(point.b)
    + steps[2] * F64(point.c)
    + steps[3] * F64(point.d)
}

pub fn middle(side: Side) -> Spot { (spot(side.from) + spot(side.to())) / 2.0 }

pub fn distance(from: Spot, to: Spot) -> F64 { (to - from).length() }

pub fn distance_to_line(points: [Spot], target: Spot) -> F64 {
  var least = F64.infinity()
  for i in 1..points.size {
    (from, along) = (points[i - 1], points[i] - points[i - 1])
    share = (along.dot(target - from) / along.length_squared()).clamp(0.0, 1.0)
    least = min(least, distance(from + along * share, target))
  }

  least
}
