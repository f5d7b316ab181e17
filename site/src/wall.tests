import ./measuring
import ./plane { spot }

// Every point that's up to three steps from the origin along each heading.
fn nearby_points() -> List<Point> {
  List.filled_by(7 * 7 * 7 * 7, i => Point {
    a: i % 7 - 3,
    b: i / 7 % 7 - 3,
    c: i / 49 % 7 - 3,
    d: i / 343 - 3,
  })
}

test "a point is inside just when measuring says so, in whole steps or in halves" {
  (wall, parts) = (each(measuring.walls), each(1, 2))
  for point in nearby_points() {
    expect wall.holds(point, parts) == measuring.is_inside(wall, spot(point) / F64(parts))
  }
}

test "a side reaches inside just when measuring says so" {
  set_time_limit(120s)
  var grazed = Set<Wall>()
  for wall in measuring.walls {
    for from in nearby_points().filter(it => measuring.depth(wall, spot(it)).abs() < 110.0) {
      for heading in 0..10 {
        side = Side { from, heading }
        reaches = wall.is_reached_by(side)
        expect reaches == measuring.reaches_inside(wall, side)
        if reaches and not wall.holds(from, 1) and not wall.holds(side.to(), 1) { grazed.add(wall) }
      }
    }
  }

  // Some reach inside though both of their ends are outside.
  expect grazed.has(:round(4)) and grazed.has(:oblong(12, 8))
}

test "touching isn't enough" {
  wall = each(Wall.round(4), :oblong(4, 9))
  on_the_wall = Point { a: 2 }
  expect not wall.holds(on_the_wall, 1)
  reaching = List.filled_by(10, heading => wall.is_reached_by(Side { from: on_the_wall, heading }))
  expect reaching == [false, false, false, true, true, true, true, true, false, false]
}

test "a corner that takes thousands of steps to reach is judged to a hair" {
  wall = each(Wall.round(4), :oblong(4, 4))

  // These are about a ten thousandth of a side from the wall, inside it and outside.
  expect wall.holds(Point { a: 2 - 4181, c: 6765, d: -6765 }, 1)
  expect not wall.holds(Point { a: 2 - 2584, c: 4181, d: -4181 }, 1)
}

test "the farthest sides are outside any wall, and nothing is outside no wall" {
  far = each(10_004, -10_004)
  side = Side { from: Point { a: far, b: far, c: far, d: each(far, -far) }, heading: each(0..10) }
  expect not Wall.round(30).is_reached_by(side) and not Wall.oblong(30, 30).is_reached_by(side)
  expect Wall.unwalled.is_reached_by(side) and Wall.unwalled.holds(side.from, 1)
}

expect [3, 4, 30, 31].map(size => Span.of(size) is not none) == [false, true, true, false]
