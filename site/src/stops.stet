// The places that the arrow keys step among.
import ./plane { Spot, direction, middle }
import ./point { Side }

pub table Arrow | x: F64 | y: F64 {
  left          | -1.0   | 0.0
  right         | 1.0    | 0.0
  up            | 0.0    | -1.0
  down          | 0.0    | 1.0
}

pub fn just_outside(side: Side) -> Spot { middle(side) + direction(F64(side.heading) - 2.5) }

// The nearest stop within 45° of the arrow. With nowhere to start from, it's the farthest one.
pub fn next(stops: [Spot], from: Spot?, arrow: Arrow) -> Spot? {
  way = Spot { x: arrow.x, y: arrow.y }
  here = from else return stops.max_by(stop => stop.dot(way))
  ahead = stops.filter(stop => way.dot(stop - here) >= max(way.cross(stop - here).abs(), 0.01))
  ahead.min_by(stop => way.dot(stop - here) + way.cross(stop - here).abs())
}
