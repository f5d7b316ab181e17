// The plane as a geometer would describe it, for claims to be stated in. Its definitions use none
// of the arithmetic that the page runs, so a slip in that can't change what a claim means.
import ./golden { exact_range, is_positive, rank, rank_is_exact }
import ./pivot { Pivot }
import ./point { Heading, Point, Side }
import ./wall { Wall }

part proofs/geometry

// The real number whole + phis × φ.
pub spec data Length { whole: Int = 0, phis: Int = 0 }

spec fn Length.plus(self, other: Length) -> Length {
  Length { whole: @whole + other.whole, phis: @phis + other.phis }
}

// How far some steps rise from an axis that they leave at this angle, in units of sin 36°. The sine
// of 72° is φ of those.
spec fn rise(steps: Int, tenths: Int) -> Length {
  match tenths {
    1 | 4 | -9 | -6 => Length { whole: steps }
    2 | 3 | -8 | -7 => Length { phis: steps }
    -1 | -4 | 9 | 6 => Length { whole: -steps }
    -2 | -3 | 8 | 7 => Length { phis: -steps }
    else => Length {}
  }
}

// How far a point is to one side of the line that leaves the origin along `axis`.
pub spec fn height(point: Point, axis: Heading) -> Length {
  opaque
  rise(point.a, 0 - axis)
    .plus(rise(point.b, 1 - axis))
    .plus(rise(point.c, 2 - axis))
    .plus(rise(point.d, 3 - axis))
}

pub spec fn is_higher(point: Point, other: Point, axis: Heading) -> Bool {
  opaque
  (mine, theirs) = (height(point, axis), height(other, axis))
  is_positive(mine.whole - theirs.whole, mine.phis - theirs.phis)
}

// A Point whose numbers have no limit.
pub spec data Vector { a: Int = 0, b: Int = 0, c: Int = 0, d: Int = 0 }

pub spec fn Vector.of(point: Point) -> Vector {
  Vector { a: point.a, b: point.b, c: point.c, d: point.d }
}

pub spec fn Vector.plus(self, other: Vector) -> Vector {
  Vector { a: @a + other.a, b: @b + other.b, c: @c + other.c, d: @d + other.d }
}

// Steps along the headings 0, 2, 4, 6 and 8 make a pentagon, and so add up to nothing. That gives
// the one along heading 4.
pub spec fn step(heading: Int) -> Vector {
  match heading.floor_mod(10) {
    0 => Vector { a: 1 }
    1 => Vector { b: 1 }
    2 => Vector { c: 1 }
    3 => Vector { d: 1 }
    4 => Vector { a: -1, b: 1, c: -1, d: 1 }
    5 => Vector { a: -1 }
    6 => Vector { b: -1 }
    7 => Vector { c: -1 }
    8 => Vector { d: -1 }
    else => Vector { a: 1, b: -1, c: 1, d: -1 }
  }
}

pub spec fn Vector.times(self, count: Int) -> Vector {
  Vector { a: count * @a, b: count * @b, c: count * @c, d: count * @d }
}

spec fn steps(count: Int, heading: Int) -> Vector { step(heading).times(count) }

// Turning a point turns each of the steps that lead to it.
pub spec fn rotation(point: Point, tenths: Heading) -> Vector {
  opaque
  steps(point.a, tenths)
    .plus(steps(point.b, 1 + tenths))
    .plus(steps(point.c, 2 + tenths))
    .plus(steps(point.d, 3 + tenths))
}

// A mirror on the y axis swaps the headings that add up to 5.
pub spec fn reflection(point: Point) -> Vector {
  steps(point.a, 5).plus(steps(point.b, 4)).plus(steps(point.c, 3)).plus(steps(point.d, 2))
}

pub spec fn is_rotation_of(side: Side, original: Side, tenths: Heading) -> Bool {
  Vector.of(side.from) == rotation(original.from, tenths)
    and side.heading == (original.heading + tenths) % 10
}

pub spec fn is_shift_of(side: Side, original: Side, shift: Point) -> Bool {
  Vector.of(side.from) == Vector.of(original.from).plus(Vector.of(shift))
    and side.heading == original.heading
}

// Whether `side` lies from `pivot` as `original` lies from `hub`, once that has been turned. If the
// two are one point, that's a turn about it. Both are measured in sixtieths of a step.
pub spec fn is_swing_of(
  side: Side,
  pivot: Pivot,
  original: Side,
  hub: Pivot,
  tenths: Heading,
) -> Bool {
  opaque
  Vector.of(side.from).times(60).plus(Vector.of(pivot.sixtieths).times(-1))
      == rotation(original.from, tenths).times(60).plus(rotation(hub.sixtieths, tenths).times(-1))
    and side.heading == (original.heading + tenths) % 10
}

// Whether such a swing leaves corners a whole number of steps from the origin.
pub spec fn stays_on_grid(pivot: Pivot, hub: Pivot, tenths: Heading) -> Bool {
  opaque
  left = Vector.of(pivot.sixtieths).plus(rotation(hub.sixtieths, tenths).times(-1))
  left.a % 60 == 0 and left.b % 60 == 0 and left.c % 60 == 0 and left.d % 60 == 0
}

// A reflected side runs the other way, so it ends at the reflection of the original's start.
pub spec fn is_reflection_of(side: Side, original: Side) -> Bool {
  Vector.of(side.from).plus(step(side.heading)) == reflection(original.from)
    and (side.heading + original.heading) % 10 == 0
}

pub spec fn ends_at(side: Side, end: Point) -> Bool {
  Vector.of(end) == Vector.of(side.from).plus(step(side.heading))
}

// A step rises from each axis by the sine of the angle between them.
pub proof fn steps_follow_sines(side: Side, end: Point, axis: Heading) {
  require ends_at(side, end)
  claim height(end, axis) == height(side.from, axis).plus(rise(1, side.heading - axis))
}

// Whether `next` begins where `side` ends, and turns from it by `tenths`.
pub spec fn leads_to(side: Side, tenths: Int, next: Side) -> Bool {
  ends_at(side, next.from) and next.heading == (side.heading + tenths).floor_mod(10)
}

// Whether the two are one seam, as the tiles on either side of it have it.
pub spec fn faces(one: Side, other: Side) -> Bool {
  opaque
  ends_at(one, other.from) and ends_at(other, one.from)
}

pub spec fn lies_before(first: [Point], second: [Point], axis: Heading) -> Bool {
  opaque
  every near in first {
    every far in second { not is_higher(near, far, axis) }
  }
}

// Whether a straight line, in one of the tiles' five directions, has all of one shape on one side
// and all of the other on the other. The shapes may touch the line.
pub spec fn has_line_between(first: [Point], second: [Point]) -> Bool {
  any axis in 0..5 {
    lies_before(first, second, axis) or lies_before(second, first, axis)
  }
}

pub spec fn lies_clear_before(first: [Point], second: [Point], axis: Heading) -> Bool {
  opaque
  every near in first {
    every far in second { is_higher(far, near, axis) }
  }
}

// The same, but neither shape touches the line.
pub spec fn has_gap_between(first: [Point], second: [Point]) -> Bool {
  any axis in 0..5 {
    lies_clear_before(first, second, axis) or lies_clear_before(second, first, axis)
  }
}

spec fn is_in_line(side: Side, point: Point) -> Bool {
  height(point, side.heading) == height(side.from, side.heading)
}

// How many steps along a side's line a point is. Each step falls one unit from the next heading.
pub spec fn steps_along(side: Side, point: Point) -> Length {
  next = if side.heading == 9 { 0 } else { side.heading + 1 }
  (start, end) = (height(side.from, next), height(point, next))
  Length { whole: start.whole - end.whole, phis: start.phis - end.phis }
}

// Two sides that run toward each other on one line share a stretch if they start less than two
// steps apart. That's the whole of both only if one ends where the other starts.
pub spec fn share_only_a_stretch(one: Side, other: Side) -> Bool {
  opaque
  apart = steps_along(one, other.from)
  (one.heading - other.heading).abs() == 5
    and is_in_line(one, other.from)
    and is_positive(apart.whole, apart.phis)
    and is_positive(2 - apart.whole, -apart.phis)
    and not ends_at(one, other.from)
}

spec fn Length.times(self, other: Length) -> Length {
  Length {
    whole: @whole * other.whole + @phis * other.phis,
    phis: @whole * other.phis + @phis * other.whole + @phis * other.phis,
  }
}

spec fn Length.scaled(self, factor: Int) -> Length {
  Length { whole: @whole * factor, phis: @phis * factor }
}

spec fn Length.is_less(self, other: Length) -> Bool {
  is_positive(other.whole - @whole, other.phis - @phis)
}

spec fn Length.abs(self) -> Length {
  if @is_less(Length {}) { @scaled(-1) } else { self }
}

// Twice how far a point is along `axis`, since sin(θ + 36°) + sin(θ + 144°) is 2 cos θ sin 36°.
pub spec fn twice_along(point: Point, axis: Heading) -> Length {
  opaque
  height(point, (axis + 9) % 10).plus(height(point, (axis + 6) % 10))
}

spec fn twice_cosine(heading: Heading) -> Length { rise(1, heading - 9).plus(rise(1, heading - 6)) }

// The square of twice a height. That of 2 sin 36° is 3 - φ.
spec fn squared_twice(up: Length) -> Length { up.times(up).times(Length { whole: 3, phis: -1 }) }

// Whether twice a height is less than a positive length.
pub spec fn is_under_half(up: Length, limit: Length) -> Bool {
  opaque
  up.is_less(Length {}) or squared_twice(up).is_less(limit.times(limit))
}

pub spec fn lies_in_circle(twice_across: Length, up: Length, width: Int) -> Bool {
  opaque
  twice_across.times(twice_across).plus(squared_twice(up)).is_less(Length { whole: width * width })
}

// Whether a point, whose steps are each one of so many `parts` of a side, is inside the wall and
// doesn't touch it.
pub spec fn lies_inside(point: Point, parts: Int, wall: Wall) -> Bool {
  opaque
  (x, y) = (twice_along(point, 0), height(point, 0))
  match wall {
    :unwalled => true
    :round(across) => lies_in_circle(x, y, across * parts)
    :oblong(across, down) => x.abs().is_less(Length { whole: across * parts })
      and is_under_half(y.abs(), Length { whole: down * parts })
  }
}

// Whether some of a side is inside the wall. That's so for a circle if the side's nearest point is.
// It's so for an oblong unless one of its four walls, or the side's own line, keeps them apart.
pub spec fn reaches_inside(side: Side, wall: Wall) -> Bool {
  opaque
  off_center = height(side.from, side.heading)
  match wall {
    :unwalled => true
    :round(across) => {
      start = twice_along(side.from, side.heading)
      (end, zero) = (start.plus(Length { whole: 2 }), Length {})
      nearest = if zero.is_less(start) { start } else if end.is_less(zero) { end } else { zero }
      lies_in_circle(nearest, off_center, across)
    }
    :oblong(across, down) => {
      sine = rise(1, side.heading)
      (x, y) = (twice_along(side.from, 0), height(side.from, 0))
      (end_x, end_y) = (x.plus(twice_cosine(side.heading)), y.plus(sine))
      (wide, high) = (Length { whole: across }, Length { whole: down })
      (x.is_less(wide) or end_x.is_less(wide))
        and (x.scaled(-1).is_less(wide) or end_x.scaled(-1).is_less(wide))
        and (is_under_half(y, high) or is_under_half(end_y, high))
        and (is_under_half(y.scaled(-1), high) or is_under_half(end_y.scaled(-1), high))
        and is_under_half(
          off_center.abs().scaled(2).plus(sine.abs().scaled(-across)),
          twice_cosine(side.heading).abs().scaled(down),
        )
    }
  }
}

pub spec fn is_within(point: Point, steps: Int) -> Bool {
  -steps <= point.a <= steps
    and -steps <= point.b <= steps
    and -steps <= point.c <= steps
    and -steps <= point.d <= steps
}

// A height's count of φ adds up two coordinates, and a comparison takes two heights.
pub spec fn is_in_exact_range(point: Point) -> Bool { is_within(point, exact_range / 4) }

// Comparing two points' offsets, as the page does, compares their true heights.
pub proof fn offsets_are_exact(point: Point, other: Point, axis: Heading) {
  require is_in_exact_range(point), is_in_exact_range(other)

  about is_higher(point, other, axis)
  claim (point.offset(axis) > other.offset(axis)) == is_higher(point, other, axis)
  claim (point.offset(axis) == other.offset(axis)) == (height(point, axis) == height(other, axis))

  (mine, theirs) = (height(point, axis), height(other, axis))
  (whole, phis) = (mine.whole - theirs.whole, mine.phis - theirs.phis)
  offset_is_rank_of_height(point, axis)
  offset_is_rank_of_height(other, axis)
  rank_is_exact(i32(whole), i32(phis))
}
