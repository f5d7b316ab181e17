part of tile

pub proof fn corners_stay_near(tile: Tile, steps: Int, i: Int) {
  require is_within(tile.sides[0].from, steps), 0 <= i < tile.sides.size
  claim is_within(tile.sides[i].from, steps + i)

  if i > 0 { corners_stay_near(tile, steps, i - 1) }
}

proof fn a_part_stands_on_each_side(tile: Tile, i: Int) {
  require 0 <= i < tile.sides.size
  claim any part in parts_of(tile.kind, tile.sides) { stands_on(part, tile.sides[i]) }

  (sides, turns) = (tile.sides, tile.kind.turns())
  at = if turns[i] < 0 { i - 1 } else { i }
  next = if at + 1 == sides.size { 0 } else { at + 1 }
  last = if next + 1 == sides.size { 0 } else { next + 1 }
  part = parts_of(tile.kind, sides)[if tile.kind == :bow_tie and 2 <= i <= 4 { 1 } else { 0 }]

  geometry.stands_on_corner(part, sides[at], turns[at], sides[next], sides[last].from)
}

// Two tiles that ran the same way along a side would overlap.
pub proof fn apart_tiles_share_no_side(first: Tile, second: Tile) {
  require are_apart(first, second)
  claim share_no_side(first, second)

  prove every i in 0..first.sides.size { not second.sides.has(first.sides[i]) } by {
    side = first.sides[i]
    if second.sides.find(side) is some(j) {
      a_part_stands_on_each_side(first, i)
      a_part_stands_on_each_side(second, j)
      if parts_of(first.kind, first.sides).first_where(part => stands_on(part, side)) is some(one)
          and parts_of(second.kind, second.sides).first_where(part => stands_on(part, side))
            is some(other) {
        geometry.no_line_parts_shapes_on_one_side(one, other, side)
      }
    }
  }
}

proof fn hulls_are_exact(tile: Tile) {
  require tile.is_exact()
  claim every hull in tile.hulls { hull.is_exact() }
}

proof fn askew_tiles_touch(first: Tile, second: Tile) {
  require first.is_exact(), second.is_exact(), are_askew(first, second)
  claim any mine in first.hulls {
    any theirs in second.hulls { mine.touches(theirs) }
  }

  if first.sides.find_where(one => second.sides.any(other => share_only_a_stretch(one, other)))
        is some(i)
      and second.sides.find_where(other => share_only_a_stretch(first.sides[i], other)) is some(j) {
    a_part_stands_on_each_side(first, i)
    a_part_stands_on_each_side(second, j)
    if first.hulls.first_where(hull => stands_on(hull.corners, first.sides[i])) is some(mine)
        and second.hulls.first_where(hull => stands_on(hull.corners, second.sides[j]))
          is some(theirs) {
      geometry.a_shared_stretch_leaves_no_gap(
        mine.corners,
        first.sides[i],
        theirs.corners,
        second.sides[j],
      )
      hulls_are_exact(first)
      hulls_are_exact(second)
      prove mine.touches(theirs)
    }
  }
}

pub proof fn a_tile_has_each_side_once(tile: Tile, i: Int, j: Int) {
  require 0 <= i < tile.sides.size, 0 <= j < tile.sides.size, tile.sides[i] == tile.sides[j]
  claim i == j

  headings_add_up(tile, i)
  headings_add_up(tile, j)
  cases tile.kind, i, j
}

proof fn headings_add_up(tile: Tile, i: Int) {
  require 0 <= i < tile.sides.size
  claim tile.sides[i].heading
    == (tile.sides[0].heading + tile.kind.turns()[..i].sum()).floor_mod(10)

  if i > 0 { headings_add_up(tile, i - 1) }
}

proof fn all_sides_turn(original: Tile, tile: Tile, tenths: Heading, i: Int) {
  require tile.kind == original.kind,
    0 <= i < tile.sides.size,
    is_rotation_of(tile.sides[0], original.sides[0], tenths)
  claim is_rotation_of(tile.sides[i], original.sides[i], tenths)

  if i > 0 {
    all_sides_turn(original, tile, tenths, i - 1)
    (before, after, angle) = (original.sides, tile.sides, tile.kind.turns()[i - 1])
    geometry.rotation_keeps_corners(before[i - 1], before[i], after[i - 1], after[i], angle, tenths)
  }
}

proof fn all_sides_shift(original: Tile, tile: Tile, shift: Point, i: Int) {
  require tile.kind == original.kind,
    0 <= i < tile.sides.size,
    is_shift_of(tile.sides[0], original.sides[0], shift)
  claim is_shift_of(tile.sides[i], original.sides[i], shift)

  if i > 0 { all_sides_shift(original, tile, shift, i - 1) }
}

// The number that a side has in the tile's reflection.
spec fn opposite_number(kind: Kind, i: Int) -> Int {
  first = if kind is :rhombus | :hexagon { kind.turns().size - 1 } else { 0 }
  if i <= first { first - i } else { kind.turns().size - i }
}

proof fn all_sides_reflect(original: Tile, tile: Tile, i: Int) {
  require tile.kind == original.kind, 0 <= i < tile.sides.size
  require is_reflection_of(tile.sides[0], original.sides[opposite_number(tile.kind, 0)])
  claim is_reflection_of(tile.sides[i], original.sides[opposite_number(tile.kind, i)])

  if i > 0 {
    all_sides_reflect(original, tile, i - 1)
    (at, next) = (opposite_number(tile.kind, i), opposite_number(tile.kind, i - 1))
    (before, after, angle) = (original.sides, tile.sides, tile.kind.turns()[i - 1])
    prove tile.kind.turns()[at] == angle
    geometry.reflection_keeps_corners(before[at], before[next], after[i], after[i - 1], angle)
  }
}

// There's no more to a tile than its kind and its first side.
pub proof fn the_first_side_decides(one: Tile, other: Tile) {
  require one.kind == other.kind, one.sides[0] == other.sides[0]
  claim one == other

  prove every i in 0..one.sides.size { one.sides[i] == other.sides[i] } by {
    each_side_decides_the_next(one, other, i)
  }
}

proof fn each_side_decides_the_next(one: Tile, other: Tile, i: Int) {
  require one.kind == other.kind, one.sides[0] == other.sides[0], 0 <= i < one.sides.size
  claim one.sides[i] == other.sides[i]

  if i > 0 { each_side_decides_the_next(one, other, i - 1) }
}
