part of geometry

pub proof fn offset_is_rank_of_height(point: Point, axis: Heading) {
  require is_within(point, exact_range)
  claim point.offset(axis) returns _
  claim point.offset(axis) == rank(height(point, axis).whole, height(point, axis).phis)
}

pub proof fn slopes(side: Side, end: Point, axis: Heading) {
  require ends_at(side, end)

  spec angle = (side.heading - axis).floor_mod(10)
  claim is_higher(end, side.from, axis) == (0 < angle < 5)
  claim is_higher(side.from, end, axis) == (angle > 5)

  steps_follow_sines(side, end, axis)
}

// Whether a shape has this side, and some ground on the inside of it.
pub spec fn stands_on(shape: [Point], side: Side) -> Bool {
  shape.has(side.from)
    and (any corner in shape { ends_at(side, corner) })
    and (any corner in shape { is_higher(corner, side.from, side.heading) })
}

// A shape that has both sides of a convex corner stands on each of them.
pub proof fn stands_on_corner(shape: [Point], side: Side, tenths: Int, next: Side, end: Point) {
  require 0 < tenths < 5, leads_to(side, tenths, next), ends_at(next, end)
  require shape.has(side.from), shape.has(next.from), shape.has(end)
  claim stands_on(shape, side) and stands_on(shape, next)

  slopes(next, end, side.heading)
  slopes(side, next.from, next.heading)
  steps_follow_sines(side, next.from, side.heading)
}

proof fn neither_lies_before(first: [Point], second: [Point], side: Side, axis: Heading) {
  require stands_on(first, side), stands_on(second, side)
  claim not lies_before(first, second, axis)

  if (side.heading - axis).abs() == 5 {
    prove every corner in second {
      is_higher(corner, side.from, side.heading) == is_higher(side.from, corner, axis)
    }
  } else {
    if first.first_where(corner => ends_at(side, corner)) is some(end) and axis != side.heading {
      slopes(side, end, axis)
    }
  }
}

pub proof fn no_line_parts_shapes_on_one_side(first: [Point], second: [Point], side: Side) {
  require stands_on(first, side), stands_on(second, side)
  claim not has_line_between(first, second)

  prove every axis in 0..5 {
    not lies_before(first, second, axis) and not lies_before(second, first, axis)
  } by {
    neither_lies_before(first, second, side, axis)
  }
}

// `rise`, for a number of steps that needn't be whole. It uses that φ × φ is φ + 1.
spec fn long_rise(steps: Length, tenths: Int) -> Length {
  (whole, phis) = (rise(steps.whole, tenths), rise(steps.phis, tenths))
  whole.plus(Length { whole: phis.phis, phis: phis.whole + phis.phis })
}

proof fn heights_along_a_line(side: Side, point: Point, axis: Heading) {
  require is_in_line(side, point)
  claim height(point, axis)
    == height(side.from, axis).plus(long_rise(steps_along(side, point), side.heading - axis))
}

proof fn one_step_along_is_the_end(side: Side, point: Point) {
  claim ends_at(side, point)
    == (is_in_line(side, point) and steps_along(side, point) == Length { whole: 1 })

  next = if side.heading == 9 { 0 } else { side.heading + 1 }
  cases side.heading
  unfold height(point, next)
  unfold height(side.from, next)
  unfold height(point, side.heading)
  unfold height(side.from, side.heading)
}

// What offsets say of two opposed sides.
pub proof fn stretch_by_offsets(
  one: Side,
  end: Point,
  other: Side,
  other_end: Point,
  slant: Heading,
) {
  require is_in_exact_range(one.from), is_in_exact_range(other.from)
  require ends_at(one, end), ends_at(other, other_end)
  require (one.heading - other.heading).abs() == 5, slant == (one.heading + 9) % 10
  claim share_only_a_stretch(one, other)
    == (one.from.offset(one.heading) == other.from.offset(one.heading)
      and 0
        < (other_end.offset(slant) - one.from.offset(slant)).abs()
        < end.offset(slant) - one.from.offset(slant))

  offsets_are_exact(one.from, other.from, one.heading)
  if is_in_line(one, other.from) {
    apart = steps_along(one, other.from)
    next = if one.heading == 9 { 0 } else { one.heading + 1 }
    heights_are_in_range(one.from, next)
    heights_are_in_range(other.from, next)
    rank_is_exact(i32(apart.whole), i32(apart.phis))
    rank_is_exact(i32(apart.whole - 1), i32(apart.phis))
    rank_is_exact(i32(2 - apart.whole), i32(-apart.phis))
    one_step_along_is_the_end(one, other.from)
    offset_is_rank_of_height(one.from, slant)
    prove end.offset(slant) - one.from.offset(slant) == rank(1, 0) by {
      steps_follow_sines(one, end, slant)
      offset_is_rank_of_height(end, slant)
    }

    prove other_end.offset(slant) - one.from.offset(slant) == rank(apart.whole - 1, apart.phis) by {
      heights_along_a_line(one, other.from, slant)
      steps_follow_sines(other, other_end, slant)
      offset_is_rank_of_height(other_end, slant)
    }
  }
}

proof fn heights_are_in_range(point: Point, axis: Heading) {
  require is_in_exact_range(point)
  claim height(point, axis).whole.abs() <= exact_range / 2,
    height(point, axis).phis.abs() <= exact_range / 2
}

proof fn times_phi_keeps_the_sign(whole: Int, phis: Int) {
  require is_positive(whole, phis)
  claim not is_positive(-whole, -phis) and not is_positive(-phis, -whole - phis)
}

proof fn stretches_interleave(one: Side, end: Point, other: Side, other_end: Point, axis: Heading) {
  require share_only_a_stretch(one, other), ends_at(one, end), ends_at(other, other_end)
  claim not (is_higher(one.from, other.from, axis) and is_higher(end, other_end, axis))
  claim not (is_higher(other.from, one.from, axis) and is_higher(other_end, end, axis))

  apart = steps_along(one, other.from)
  times_phi_keeps_the_sign(apart.whole, apart.phis)
  times_phi_keeps_the_sign(2 - apart.whole, -apart.phis)
  heights_along_a_line(one, other.from, axis)
  steps_follow_sines(one, end, axis)
  steps_follow_sines(other, other_end, axis)
}

pub proof fn a_shared_stretch_leaves_no_gap(
  first: [Point],
  one: Side,
  second: [Point],
  other: Side,
) {
  require stands_on(first, one), stands_on(second, other), share_only_a_stretch(one, other)
  claim not has_gap_between(first, second)

  if first.first_where(corner => ends_at(one, corner)) is some(end)
      and second.first_where(corner => ends_at(other, corner)) is some(other_end) {
    prove every axis in 0..5 {
      not lies_clear_before(first, second, axis) and not lies_clear_before(second, first, axis)
    } by {
      stretches_interleave(one, end, other, other_end, axis)
    }
  }
}

pub proof fn facing_is_mutual(one: Side, other: Side) {
  require faces(one, other)

  about faces(one, other)
  claim faces(other, one) and (one.heading - other.heading).abs() == 5
}

pub proof fn a_side_faces_one_other(one: Side, other: Side, another: Side) {
  require faces(one, other), faces(one, another)

  about faces(one, other), faces(one, another)
  claim other == another
}

pub proof fn rotation_keeps_corners(
  old_side: Side,
  old_next: Side,
  side: Side,
  next: Side,
  angle: Int,
  tenths: Heading,
) {
  require leads_to(old_side, angle, old_next),
    leads_to(side, angle, next),
    is_rotation_of(side, old_side, tenths)
  claim is_rotation_of(next, old_next, tenths)

  unfold rotation(old_side.from, tenths)
  unfold rotation(old_next.from, tenths)
}

pub proof fn reflection_keeps_corners(
  old_side: Side,
  old_next: Side,
  side: Side,
  previous: Side,
  angle: Int,
) {
  require leads_to(old_side, angle, old_next), leads_to(previous, angle, side)
  claim is_reflection_of(side, old_side) == is_reflection_of(previous, old_next)
}

pub proof fn a_step_adds_its_sine_and_cosine(side: Side, end: Point) {
  require ends_at(side, end)
  claim height(end, 0) == height(side.from, 0).plus(rise(1, side.heading))
  claim twice_along(end, 0) == twice_along(side.from, 0).plus(twice_cosine(side.heading))

  // `twice_along` adds the heights from axes 6 and 9.
  steps_follow_sines(side, end, 0)
  steps_follow_sines(side, end, 6)
  steps_follow_sines(side, end, 9)
}
