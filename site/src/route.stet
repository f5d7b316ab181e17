// The ways that strollers and fish go. A stroller walks a path from gate to gate and back, and a
// fish swims round and round.
import ./pattern { Ray }
import ./picture { crossings_at }
import ./plane { Spot, distance }
import ./ribbon { Ribbon }
import ./wall { Wall }

// `marks` has the distance along the route of each of its points.
pub type Route { points: List<Spot>, marks: List<F64>, underpasses: List<Ray>, is_loop: Bool }

pub data Pose { at: Spot, facing: Spot, opacity: F64 }

pub fn Route.new(ribbon: Ribbon) -> Route {
  points = pattern.course(ribbon)
  var marks: List<F64> = [0.0]
  for i in 1..points.size {
    marks.push(marks[i - 1] + distance(points[i - 1], points[i]))
  }

  Route { points, marks, underpasses: crossings_at(:under, [ribbon]), is_loop: ribbon.is_loop() }
}

pub fn Route.length(self) -> F64 { @marks[@marks.size - 1] }

fn Route.spot_after(self, traveled: F64) -> Spot {
  lap = traveled.floor_mod(if @is_loop { @length() } else { 2.0 * @length() })
  along = min(lap, 2.0 * @length() - lap)
  next = max(@marks.partition_point(mark => mark < along), 1)
  @points[next - 1].mix(
    @points[next],
    (along - @marks[next - 1]) / (@marks[next] - @marks[next - 1]),
  )
}

pub fn Route.pose_after(self, traveled: F64) -> Pose {
  at = @spot_after(traveled)

  // Looking a little each way rounds off the corners.
  facing = (@spot_after(traveled + 6.0) - @spot_after(traveled - 6.0)).normalize_or_zero()

  // Where a ribbon crosses itself, only the direction tells the underpass from the bridge.
  var opacity = 1.0
  for underpass in @underpasses {
    if underpass.along.cross(facing).abs() < 0.5 {
      opacity = min(opacity, max(distance(underpass.from, at) - 10.0, 0.0) / 10.0)
    }
  }

  Pose { at, facing, opacity }
}

// Up to `count` of the longest ribbons that hold water, or of those that don't. Only what's inside
// the wall counts, so a stroller turns back short of it.
pub fn longest(ribbons: [Ribbon], wall: Wall, count: Size, of_water: Bool = false) -> List<Route> {
  chosen = ribbons
    .filter(ribbon => ribbon.holds_water(wall) == of_water)
    .filter_map(ribbon => ribbon.stretch_inside(wall))
    .sorted_by(ribbon => -ribbon.straps.size)
  chosen[..min(count, chosen.size)].map(ribbon => Route(ribbon))
}
