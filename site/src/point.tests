import ./plane { direction, distance, spot }

fn point_of(steps: (i8, i8, i8, i8)) -> Point {
  Point { a: steps.0, b: steps.1, c: steps.2, d: steps.3 }
}

test "a step goes one side's length along its heading" {
  heading = each(0..10)
  expect distance(spot(origin.stepped(heading)), direction(F64(heading)) * 100.0) < 1e-9
}

test "turning agrees with trigonometry" (steps: (i8, i8, i8, i8), tenths: Heading) {
  point = point_of(steps)
  expect distance(spot(point.turned(tenths)), spot(point).rotate(direction(F64(tenths)))) < 1e-6
}

test "an offset tells which side of a line a point is on" (
  steps: (i8, i8, i8, i8),
  heading: Heading,
) {
  point = point_of(steps)
  measured = direction(F64(heading)).cross(spot(point))
  expect (point.offset(heading) > 0) == (measured > 1e-6)
  expect (point.offset(heading) < 0) == (measured < -1e-6)
}

test "a thousand laps of a decagon end exactly where they began" {
  start = Side { from: Point { a: 3, b: -7, c: 2, d: 11 }, heading: 4 }
  var side = start
  for _ in 0..10_000 { side = side.next(1) }
  expect side == start
}
