// A tile in its place on the ground.
import ./geometry {
  faces, is_reflection_of, is_rotation_of, is_shift_of, has_line_between, is_in_exact_range,
  is_within, leads_to, share_only_a_stretch, stands_on,
}
import ./hull { Hull }
import ./kind { Kind }
import ./point { Heading, Point, Side, origin, turn }

part proofs/tile

pub type Tile { pub readonly kind: Kind, pub readonly sides: List<Side>, hulls: List<Hull> }
  claim is_outline_of(@kind, @sides)
  claim @hulls.size == parts_of(@kind, @sides).size
  claim every i, part in parts_of(@kind, @sides) { @hulls[i].corners == part }

// Each side begins exactly where the one before it ends, and the last ends where the first begins.
// Each corner has the angle that the kind gives it.
spec fn is_outline_of(kind: Kind, sides: [Side]) -> Bool {
  turns = kind.turns()
  sides.size == turns.size
    and leads_to(sides[sides.size - 1], turns[sides.size - 1], sides[0])
    and every i in 1..sides.size { leads_to(sides[i - 1], turns[i - 1], sides[i]) }
}

fn outline(kind: Kind, first: Side) -> List<Side> {
  claim is_outline_of(kind, result) and result[0] == first

  var sides = List<Side>(), side = first
  for tenths in kind.turns() {
    sides.push(side)
    side = side.next(tenths)
  }

  sides
}

// The corners of each convex part. Only a bow tie has two, which meet at its waist.
fn convex_parts(kind: Kind, sides: [Side]) -> List<List<Point>> {
  require sides.size == kind.turns().size

  corners = sides.map(side => side.from)
  if kind != :bow_tie { return [corners] }
  [
    [corners[5], corners[0], corners[1], corners[2]],
    [corners[2], corners[3], corners[4], corners[5]],
  ]
}

pub fn Tile.new(kind: Kind, first: Side) -> Tile {
  claim result.kind == kind and result.sides[0] == first

  sides = outline(kind, first)
  Tile { kind, hulls: convex_parts(kind, sides).map(corners => Hull(corners)), sides }
}

// The tile that lies across `seam`, and meets it with the side whose number is `posture`.
pub fn Tile.against(kind: Kind, seam: Side, posture: Int) -> Tile {
  require 0 <= posture < kind.postures
  claim result.kind == kind and result.sides[posture] == seam.reversed()

  var side = seam.reversed()
  for tenths in reverse kind.turns()[..posture] { side = side.previous(tenths) }

  // The outline retraces these steps, of which there are at most two.
  prove match posture {
    0 => side == seam.reversed()
    1 => leads_to(side, kind.turns()[0], seam.reversed())
    else => posture == 2 and any between: Side {
      leads_to(side, kind.turns()[0], between)
        and leads_to(between, kind.turns()[1], seam.reversed())
    }
  }

  Tile(kind, side)
}

pub fn Tile.turned(self, tenths: Heading) -> Tile {
  claim result.kind == @kind
  claim every i in 0..@sides.size { is_rotation_of(result.sides[i], @sides[i], tenths) } by {
    all_sides_turn(self, result, tenths, i)
  }

  Tile(@kind, @sides[0].turned(tenths))
}

pub fn Tile.shifted(take self, shift: Point) -> Tile {
  claim result.kind == (old self).kind
  claim every i in 0..(old self).sides.size {
    is_shift_of(result.sides[i], (old self).sides[i], shift)
  } by {
    all_sides_shift(old self, result, shift, i)
  }

  if shift == origin { return self }
  Tile(@kind, Side { ..@sides[0], from: @sides[0].from.plus(shift) })
}

// A rhombus or a hexagon counts its sides from a sharp corner, so its last side becomes its first.
pub fn Tile.mirrored(self) -> Tile {
  claim result.kind == @kind
  claim every i in 0..@sides.size {
    any side in result.sides { is_reflection_of(side, @sides[i]) }
  } by {
    all_sides_reflect(self, result, opposite_number(@kind, i))
  }

  first = if @kind is :rhombus | :hexagon { @sides.size - 1 } else { 0 }
  Tile(@kind, @sides[first].mirrored())
}

// Whether the two cover the same ground, whichever side each counts from.
pub fn Tile.coincides(self, other: Tile) -> Bool {
  @kind == other.kind and @sides.all(side => other.sides.has(side))
}

// A tile's corners. A bow tie's are split along the line from its third corner to its sixth.
spec fn parts_of(kind: Kind, sides: [Side]) -> List<List<Point>> {
  require sides.size == kind.turns().size

  corners = sides.map(side => side.from)
  if kind == :bow_tie { [corners[5..] + corners[..=2], corners[2..=5]] } else { [corners] }
}

// A straight line runs between each convex part of one tile and each of the other's.
pub spec fn are_apart(first: Tile, second: Tile) -> Bool {
  every one in parts_of(first.kind, first.sides) {
    every other in parts_of(second.kind, second.sides) { has_line_between(one, other) }
  }
}

// Whether all of the tile is in the range where comparisons are exact.
pub spec fn Tile.is_exact(self) -> Bool {
  every side in @sides { is_in_exact_range(side.from) }
}

pub fn Tile.overlaps(self, other: Tile) -> Bool {
  claim if @is_exact() and other.is_exact() { result == not are_apart(self, other) }

  @hulls.any(mine => other.hulls.any(theirs => mine.overlaps(theirs)))
}

// The two meet along only part of a side, where their lines couldn't join.
pub spec fn are_askew(first: Tile, second: Tile) -> Bool {
  any one in first.sides {
    any other in second.sides { share_only_a_stretch(one, other) }
  }
}

pub fn Tile.is_askew_to(self, other: Tile) -> Bool {
  claim if @is_exact() and other.is_exact() { result == are_askew(self, other) }

  proof if @is_exact() and other.is_exact() and are_askew(self, other) {
    askew_tiles_touch(self, other)
  }

  @hulls.any(mine => other.hulls.any(theirs => mine.touches(theirs)))
    and @sides.any(mine => other.sides.any(theirs => meet_partly(mine, theirs)))
}

fn meet_partly(one: Side, other: Side) -> Bool {
  spec is_exact = is_in_exact_range(one.from) and is_in_exact_range(other.from)
  claim if is_exact { result == share_only_a_stretch(one, other) } by {
    if other.heading == turn(one.heading, 5) {
      geometry.stretch_by_offsets(one, one.to(), other, other.to(), turn(one.heading, -1))
    }
  }

  if other.heading != turn(one.heading, 5) { return false }
  if one.from.offset(one.heading) != other.from.offset(one.heading) { return false }

  // They lie on one line. Offsets from a slanting axis measure distances along it.
  slant = turn(one.heading, -1)
  start = one.from.offset(slant)
  0 < (other.to().offset(slant) - start).abs() < one.to().offset(slant) - start
}

pub spec fn is_laid_side(side: Side, tiles: [Tile]) -> Bool {
  any tile in tiles { tile.sides.has(side) }
}

// Whether one of the tiles lies across this side.
pub spec fn has_neighbor(side: Side, tiles: [Tile]) -> Bool {
  any tile in tiles {
    any other in tile.sides { faces(side, other) }
  }
}

// Neighbors run along a seam in opposite directions, so no two tiles have the very same side.
pub spec fn have_distinct_sides(tiles: [Tile]) -> Bool {
  every later in 0..tiles.size {
    every earlier in 0..later { share_no_side(tiles[later], tiles[earlier]) }
  }
}

pub spec fn share_no_side(first: Tile, second: Tile) -> Bool {
  every side in first.sides { not second.sides.has(side) }
}
