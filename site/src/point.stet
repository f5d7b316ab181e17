// Exact positions. Every side of every tile is one step long, in one of ten directions, and any
// such step is a sum of steps in the first four. So four whole numbers name a corner, with no
// rounding.
import ./geometry {
  Vector, is_reflection_of, is_rotation_of, reflection, rotation, ends_at, faces, leads_to,
}
import ./golden

// A direction, in tenths of a full turn from the x axis toward the y axis.
pub type Heading = Int where 0 <= it < 10

pub fn turn(heading: Heading, tenths: Int) -> Heading { (heading + tenths).floor_mod(10) }

// The numbers of steps along the headings 0, 1, 2 and 3 that lead here from the origin.
pub data Point { a: Int = 0, b: Int = 0, c: Int = 0, d: Int = 0 }

pub const origin = Point {}

pub fn Point.plus(self, other: Point) -> Point {
  Point { a: @a + other.a, b: @b + other.b, c: @c + other.c, d: @d + other.d }
}

pub fn Point.minus(self, other: Point) -> Point { @plus(other.times(-1)) }

pub fn Point.times(self, factor: Int) -> Point {
  Point { a: @a * factor, b: @b * factor, c: @c * factor, d: @d * factor }
}

// The point that this one comes to when the plane is turned about the origin.
pub fn Point.turned(self, tenths: Heading) -> Point {
  claim Vector.of(result) == rotation(self, tenths)

  (a, b, c, d) = match tenths % 5 {
    0 => (@a, @b, @c, @d)
    1 => (-@d, @a + @d, @b - @d, @c + @d)
    2 => (-@c - @d, @c, @a - @c, @b + @c)
    3 => (-@b - @c, @b - @d, -@b, @a + @b)
    else => (-@a - @b, @a - @c, -@a - @d, @a)
  }

  if tenths < 5 { Point { a, b, c, d } } else { Point { a: -a, b: -b, c: -c, d: -d } }
}

// The point's reflection in the y axis.
pub fn Point.mirrored(self) -> Point {
  claim Vector.of(result) == reflection(self)

  Point { a: -@a - @b, b: @b, c: @d - @b, d: @b + @c }
}

pub fn Point.stepped(self, heading: Heading) -> Point { @plus(Point { a: 1 }.turned(heading)) }

// The rank of this point's distance to one side of the line that leaves the origin along `heading`.
// A point's y is (b + (c + d)φ) × sin 36°, and the last factor changes no comparison.
pub fn Point.offset(self, heading: Heading) -> Int {
  level = @turned(turn(0, -heading))
  golden.rank(level.b, level.c + level.d)
}

// A side of a tile. All tiles run the same way round, so two that share a side run along it in
// opposite directions.
pub data Side { from: Point, heading: Heading }

pub fn Side.to(self) -> Point {
  claim ends_at(self, result)

  @from.stepped(@heading)
}

// The same side, as the tile across it has it.
pub fn Side.reversed(self) -> Side {
  claim result.from == @to() and result.to() == @from
  claim faces(self, result)

  Side { from: @to(), heading: turn(@heading, 5) }
}

pub fn Side.is_faced_by(self, sides: Set<Side>) -> Bool {
  claim result == any other in sides { faces(self, other) }

  sides.has(@reversed())
}

pub fn Side.turned(self, tenths: Heading) -> Side {
  claim result.from == @from.turned(tenths) and result.to() == @to().turned(tenths)
  claim is_rotation_of(result, self, tenths)

  Side { from: @from.turned(tenths), heading: turn(@heading, tenths) }
}

// A reflection would make a tile run the wrong way round, so this swaps the side's ends too.
pub fn Side.mirrored(self) -> Side {
  claim result.from == @to().mirrored()
  claim is_reflection_of(result, self)

  Side { from: @to().mirrored(), heading: turn(0, -@heading) }
}

// The side that follows this one round a corner that turns by `tenths`.
pub fn Side.next(self, tenths: Int) -> Side {
  claim leads_to(self, tenths, result)

  Side { from: @to(), heading: turn(@heading, tenths) }
}

// The side that leads to this one round a corner that turns by `tenths`.
pub fn Side.previous(self, tenths: Int) -> Side {
  claim result.next(tenths) == self
  claim leads_to(result, tenths, self)

  heading = turn(@heading, -tenths)
  Side { from: @from.stepped(turn(heading, 5)), heading }
}

// Turns add up exactly, so any that make a full circle bring a point back to where it was.
pub proof fn turns_do_not_drift(point: Point, first: Heading, second: Heading) {
  claim point.turned(first).turned(second) == point.turned(turn(first, second))
  claim point.turned(0) == point and point.mirrored().mirrored() == point
}
