// The lines that are printed on the tiles.
//
// Two straps meet at the middle of each side. The one that leans toward the side's end is always
// over, and the other under. Across a seam, a strap carries straight on into the one that leans the
// same way, so the two tiles agree on which is on top, however they were laid.
import ./geometry { Vector, faces, lies_inside, step }
import ./kind { Kind }
import ./point { Point, Side }
import ./tile { Tile, a_tile_has_each_side_once, has_neighbor, have_distinct_sides, is_laid_side }
import ./wall { Wall }

part proofs/strap

pub type Level = over | under

pub fn Level.opposite(self) -> Level {
  if self == :over { :under } else { :over }
}

// Where a strap meets a side of its tile.
pub data End { side: Side, level: Level }

// Whether a line that leaves by one of these ends carries on by the other.
pub spec fn joins(one: End, other: End) -> Bool {
  one.level == other.level and faces(one.side, other.side)
}

// The end that would continue this one, in the tile across the seam.
pub fn End.across(self) -> End {
  claim joins(self, result)

  End { side: @side.reversed(), level: @level }
}

// A strap, followed in one of its two directions.
pub type Strap { pub readonly kind: Kind, pub readonly entry: End, pub readonly exit: End }
  claim @entry.level != @exit.level

pub fn Strap.reversed(self) -> Strap { Strap { kind: @kind, entry: @exit, exit: @entry } }

pub spec fn Strap.has_end(self, end: End) -> Bool { @entry == end or @exit == end }

// Whether this is the tile's strap that's over at side number `start`, in either direction.
pub spec fn Strap.is_printed_at(self, tile: Tile, start: Int) -> Bool {
  opaque
  0 <= start < tile.sides.size
    and @kind == tile.kind
    and @has_end(End { side: tile.sides[start], level: :over })
    and @has_end(End { side: tile.sides[tile.kind.strap_ends()[start]], level: :under })
}

pub spec fn Strap.is_on(self, tiles: [Tile]) -> Bool {
  opaque
  any tile in tiles {
    any start in 0..tile.sides.size { @is_printed_at(tile, start) }
  }
}

// A tile's straps, each followed from its over end to its under end.
pub fn straps_of(tile: Tile) -> List<Strap> {
  claim result.size == tile.sides.size
  claim every start, strap in result { strap.is_printed_at(tile, start) }

  ends = tile.kind.strap_ends()
  List.filled_by(ends.size, start => Strap {
    kind: tile.kind,
    entry: End { side: tile.sides[start], level: :over },
    exit: End { side: tile.sides[ends[start]], level: :under },
  })
}

// The points of a strap's middle line are exact in steps that are a twentieth of a side.
pub const fine_steps = 20

// The way from the middle of a side along heading 0 to where the strap that's over there bends,
// or to its middle if it's straight. `tenths` is the turn from that side to the strap's other one.
table to_bend(is_in_decagon: Bool, tenths: Int) -> Point {
  true | _ => Point { b: 10, c: 10 }
  _    | 1 => Point { a: 10, d: 10 }
  _    | 2 => Point { a: 4, b: 2, c: 2, d: 4 }
  _    | 3 => Point { a: 5, d: 5 }
  _    | _ => Point { a: -10, b: 10, c: 10, d: -10 }
}

// The strap's middle line runs straight from each of these to the next. They're in fine steps.
pub fn Strap.fine_course(self) -> List<Point> {
  (over, under) = if @entry.level == :over { (@entry, @exit) } else { (@exit, @entry) }
  way = to_bend(@kind == :decagon, (under.side.heading - over.side.heading).floor_mod(10))
  bend = fine_middle(over.side).plus(way.turned(over.side.heading))
  [fine_middle(@entry.side), bend, fine_middle(@exit.side)]
}

fn fine_middle(side: Side) -> Point { side.from.plus(side.to()).times(fine_steps / 2) }

// A wall is convex, so a line stays inside it if its ends and its bend do.
pub fn Strap.stays_inside(self, wall: Wall) -> Bool {
  claim result
    == (wall == :unwalled or every point in @fine_course() { lies_inside(point, 20, wall) })

  wall == :unwalled or @fine_course().all(point => wall.holds(point, fine_steps))
}

// Straps cross at every seam, and those of a decagon also cross twice inside it.
pub type Place = seam | first_inner | second_inner

pub data Crossing { strap: Strap, place: Place, level: Level }

// A strap that enters a decagon over goes under and then over inside it, and the other way round.
pub spec fn crossings_along(strap: Strap) -> List<Crossing> {
  at_seam = Crossing { strap, place: :seam, level: strap.entry.level }
  first = Crossing { strap, place: :first_inner, level: strap.exit.level }
  second = Crossing { strap, place: :second_inner, level: strap.entry.level }
  if strap.kind == :decagon { [at_seam, first, second] } else { [at_seam] }
}

// The crossings along a strap, in order. The one at its exit belongs to the next strap.
pub fn Strap.crossings(self) -> List<Crossing> {
  claim result == crossings_along(self)

  at_seam = Crossing { strap: self, place: :seam, level: @entry.level }
  if @kind != :decagon { return [at_seam] }
  [
    at_seam,
    Crossing { strap: self, place: :first_inner, level: @entry.level.opposite() },
    Crossing { strap: self, place: :second_inner, level: @exit.level.opposite() },
  ]
}

// Twice a crossing's position, which is exact. One on a seam is half a step along it. One inside a
// decagon is half a step in from the corner that the strap's nearer end leans toward.
pub spec fn Crossing.doubled_point(self) -> Vector {
  opaque
  End { side, level } = @nearer_end()
  from = Vector.of(side.from)
  (corner, tenths) = match (@place, level) {
    (:seam, _) => (from, 0)
    (_, :over) => (from.plus(step(side.heading)), 3)
    (_, :under) => (from, 2)
  }

  corner.plus(corner).plus(step(side.heading + tenths))
}

pub spec fn Crossing.nearer_end(self) -> End {
  if @place == :second_inner { @strap.exit } else { @strap.entry }
}
