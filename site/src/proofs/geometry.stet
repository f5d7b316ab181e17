part of geometry

pub proof fn offset_is_rank_of_height(point: Point, axis: Heading) {
  require is_in_exact_range(point)
  claim point.offset(axis) returns _
  claim point.offset(axis) == rank(height(point, axis).whole, height(point, axis).phis)

  cases axis
  unfold height(point, axis)
}

proof fn opposite_axes(point: Point, other: Point, axis: Heading, opposite: Heading) {
  require (axis - opposite).abs() == 5
  claim is_higher(point, other, axis) == is_higher(other, point, opposite)

  prove height(point, axis).plus(height(point, opposite)) == Length {} by {
    cases axis, opposite
    unfold height(point, axis)
    unfold height(point, opposite)
  }

  prove height(other, axis).plus(height(other, opposite)) == Length {} by {
    cases axis, opposite
    unfold height(other, axis)
    unfold height(other, opposite)
  }
}

pub proof fn slopes(side: Side, end: Point, axis: Heading) {
  require ends_at(side, end)

  spec angle = (side.heading - axis).floor_mod(10)
  claim is_higher(end, side.from, axis) == (0 < angle < 5)
  claim is_higher(side.from, end, axis) == (angle > 5)

  steps_follow_sines(side, end, axis)
  cases side.heading - axis
  unfold is_higher(end, side.from, axis)
  unfold is_higher(side.from, end, axis)
}

// Whether a shape has this side, and some ground on the inside of it.
pub spec fn stands_on(shape: [Point], side: Side) -> Bool {
  shape.has(side.from)
    and (any corner in shape { ends_at(side, corner) })
    and (any corner in shape { is_higher(corner, side.from, side.heading) })
}

// A shape that has both sides of a convex corner stands on each of them.
pub proof fn stands_on_corner(shape: [Point], side: Side, tenths: Int, next: Side, end: Point) {
  require 0 < tenths < 5, leads_to(side, tenths, next), ends_at(next, end)
  require shape.has(side.from), shape.has(next.from), shape.has(end)
  claim stands_on(shape, side) and stands_on(shape, next)

  slopes(next, end, side.heading)
  slopes(side, next.from, next.heading)
  steps_follow_sines(side, next.from, side.heading)
  steps_follow_sines(next, end, next.heading)
  prove is_higher(end, side.from, side.heading)
  prove is_higher(side.from, next.from, next.heading)
}

proof fn neither_lies_before(first: [Point], second: [Point], side: Side, axis: Heading) {
  require stands_on(first, side), stands_on(second, side)
  claim not lies_before(first, second, axis)

  if (side.heading - axis).abs() == 5 {
    prove every corner in second {
      is_higher(corner, side.from, side.heading) == is_higher(side.from, corner, axis)
    } by {
      opposite_axes(corner, side.from, side.heading, axis)
    }
  } else {
    if first.first_where(corner => ends_at(side, corner)) is some(end) and axis != side.heading {
      prove second.has(end)
      slopes(side, end, axis)
    }
  }
}

pub proof fn no_line_parts_shapes_on_one_side(first: [Point], second: [Point], side: Side) {
  require stands_on(first, side), stands_on(second, side)
  claim not has_line_between(first, second)

  prove every axis in 0..5 {
    not lies_before(first, second, axis) and not lies_before(second, first, axis)
  } by {
    neither_lies_before(first, second, side, axis)
    neither_lies_before(second, first, side, axis)
  }
}
