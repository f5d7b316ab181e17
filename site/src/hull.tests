import ./point { origin }

fn rhombus_at(corner: Point, heading: Heading) -> Hull {
  steps: List<Point> = [origin, Point { a: 1 }, Point { a: 1, c: 1 }, Point { c: 1 }]
  Hull(steps.map(step => corner.plus(step).turned(heading)))
}

test "shapes touch along a side or at a corner, but not across a gap of a thousandth of a step" {
  heading = each(0..10)
  first = rhombus_at(origin, heading)
  for (corner, touches) in [
    (origin, true),
    (Point { a: 1 }, true),
    (Point { a: 1, c: 1 }, true),
    (Point { a: -376, c: 610, d: -610 }, false),
    (Point { c: 2 }, false),
  ] {
    second = rhombus_at(corner, heading)
    expect first.touches(second) == touches and second.touches(first) == touches
  }
}
