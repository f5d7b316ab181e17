// The wall round a courtyard, and exact tests of what's inside it. It's upright, and centered on
// the origin. Whatever only touches it is outside.
import ./geometry {
  Length, is_under_half, lies_in_circle, lies_inside, reaches_inside, twice_along,
}
import ./golden { Golden }
import ./point { Point, Side, origin, turn }

pub const least_span = 4
pub const greatest_span = 30

// An inside measurement, in sides of a tile.
pub type Span = Int where least_span <= it <= greatest_span

pub type Wall = unwalled | round(width: Span) | oblong(width: Span, height: Span)

spec fn exactly(number: Golden) -> Length { Length { whole: number.whole, phis: number.phis } }

// Twice a point's x.
fn across(point: Point) -> Golden {
  claim exactly(result) == twice_along(point, 0)

  Golden { whole: 2 * point.a - point.c + point.d, phis: point.b + point.c - point.d }
}

// Twice a point's y, in units of 2 sin 36°.
fn down(point: Point) -> Golden {
  claim exactly(result) == geometry.height(point, 0)

  Golden { whole: point.b, phis: point.c + point.d }
}

// The square of a length that's in those units. The square of 2 sin 36° is 3 - φ.
fn square_of(slanted: Golden) -> Golden {
  Golden { whole, phis } = slanted.squared()
  Golden { whole: 3 * whole - phis, phis: 2 * phis - whole }
}

// Whether a length in those units is less than a positive one in sides.
fn falls_short(slanted: Golden, limit: Golden) -> Bool {
  claim result == is_under_half(exactly(slanted), exactly(limit))

  slanted.is_below(Golden {}) or square_of(slanted).is_below(limit.squared())
}

fn is_in_circle(x: Golden, y: Golden, width: Int) -> Bool {
  claim result == lies_in_circle(exactly(x), exactly(y), width)

  x.squared().plus(square_of(y)).is_below(Golden { whole: width * width })
}

// Whether a point is inside, where its steps are each one of so many `parts` of a side.
pub fn Wall.holds(self, point: Point, parts: Int) -> Bool {
  claim result == lies_inside(point, parts, self)

  (x, y) = (across(point), down(point))
  match self {
    :unwalled => true
    :round(width) => is_in_circle(x, y, width * parts)
    :oblong(width, height) => x.abs().is_below(Golden { whole: width * parts })
      and falls_short(y.abs(), Golden { whole: height * parts })
  }
}

// Whether some of the side is inside, even if neither of its ends is.
pub fn Wall.is_reached_by(self, side: Side) -> Bool {
  claim result == reaches_inside(side, self)
  claim if self == :unwalled { result }

  match self {
    :unwalled => true
    :round(width) => reaches_into_circle(side, width)
    :oblong(width, height) => reaches_into_oblong(side, width, height)
  }
}

// Where the side starts, once the plane is turned so that it runs along the x axis.
fn level_start(side: Side) -> Point {
  claim twice_along(result, 0) == twice_along(side.from, side.heading)
  claim geometry.height(result, 0) == geometry.height(side.from, side.heading)

  side.from.turned(turn(0, -side.heading))
}

fn reaches_into_circle(side: Side, width: Span) -> Bool {
  claim result == reaches_inside(side, :round(width))

  start = level_start(side)
  (left, right, zero) = (across(start), across(start.stepped(0)), Golden {})
  nearest = if zero.is_below(left) { left } else if right.is_below(zero) { right } else { zero }
  is_in_circle(nearest, down(start), width)
}

// A side misses an oblong just if it's wholly past one of the four walls, or its own line misses.
fn reaches_into_oblong(side: Side, width: Span, height: Span) -> Bool {
  claim result == reaches_inside(side, :oblong(width, height))

  (start, end, step) = (side.from, side.to(), origin.stepped(side.heading))
  (wide, high) = (Golden { whole: width }, Golden { whole: height })
  proof geometry.a_step_adds_its_sine_and_cosine(side, end)
  proof geometry.a_step_adds_its_sine_and_cosine(Side { ..side, from: origin }, step)
  prove twice_along(origin, 0) == Length {} and geometry.height(origin, 0) == Length {}

  // The oblong's corners stand out from the side's line by width × sine + height × cosine.
  past_the_width = down(level_start(side)).abs().times(2).plus(down(step).abs().times(-width))
  (across(start).is_below(wide) or across(end).is_below(wide))
    and (across(start).times(-1).is_below(wide) or across(end).times(-1).is_below(wide))
    and (falls_short(down(start), high) or falls_short(down(end), high))
    and (falls_short(down(start).times(-1), high) or falls_short(down(end).times(-1), high))
    and falls_short(past_the_width, across(step).abs().times(height))
}
