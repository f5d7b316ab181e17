part of strap

pub proof fn a_laid_strap_ends_at_laid_sides(tiles: [Tile], strap: Strap) {
  require strap.is_on(tiles)
  claim strap.reversed().is_on(tiles)
  claim is_laid_side(strap.entry.side, tiles) and is_laid_side(strap.exit.side, tiles)
}

// The strap that enters a tile by side number `at`, on this level.
pub spec fn entering(tile: Tile, at: Int, level: Level) -> Strap {
  require 0 <= at < tile.sides.size
  claim result.kind == tile.kind and result.entry == End { side: tile.sides[at], level }
  claim any start in 0..tile.sides.size { result.is_printed_at(tile, start) }

  far = if level == :over { tile.kind.strap_ends()[at] } else { start_of(tile.kind, at) }
  strap = Strap {
    kind: tile.kind,
    entry: End { side: tile.sides[at], level },
    exit: End { side: tile.sides[far], level: level.opposite() },
  }

  prove strap.is_printed_at(tile, if level == :over { at } else { far })
  strap
}

// Just one strap arrives at each side.
spec fn start_of(kind: Kind, end: Int) -> Int {
  opaque

  require 0 <= end < kind.turns().size
  claim 0 <= result < kind.turns().size and kind.strap_ends()[result] == end by { cases kind, end }
  claim every start, other in kind.strap_ends() {
    if other == end { start == result }
  } by {
    cases kind, end
  }

  kind.strap_ends().find(end) else -1
}

proof fn one_printed_strap_at_an_end(
  tiles: [Tile],
  one: Strap,
  i: Int,
  start: Int,
  other: Strap,
  j: Int,
  other_start: Int,
) {
  require have_distinct_sides(tiles), 0 <= i < tiles.size, 0 <= j < tiles.size
  require one.is_printed_at(tiles[i], start), other.is_printed_at(tiles[j], other_start)
  require one.entry == other.entry
  claim one == other

  prove tiles[i].sides.has(one.entry.side) and tiles[j].sides.has(one.entry.side)
  prove i == j

  ends = tiles[i].kind.strap_ends()
  if one.entry.level == :over {
    a_tile_has_each_side_once(tiles[i], start, other_start)
  } else {
    a_tile_has_each_side_once(tiles[i], ends[start], ends[other_start])
  }
}

pub proof fn one_strap_at_an_end(tiles: [Tile], one: Strap, other: Strap) {
  require have_distinct_sides(tiles), one.is_on(tiles), other.is_on(tiles), one.entry == other.entry
  claim one == other

  prove every i in 0..tiles.size {
    every start in 0..tiles[i].sides.size {
      every j in 0..tiles.size {
        every other_start in 0..tiles[j].sides.size {
          if one.is_printed_at(tiles[i], start) and other.is_printed_at(tiles[j], other_start) {
            one == other
          }
        }
      }
    }
  } by {
    one_printed_strap_at_an_end(tiles, one, i, start, other, j, other_start)
  }
}

pub proof fn a_strap_carries_on(tiles: [Tile], end: End) {
  require has_neighbor(end.side, tiles)
  claim any strap: Strap { strap.is_on(tiles) and joins(end, strap.entry) }

  if tiles.first_where(tile => tile.sides.any(side => faces(end.side, side))) is some(tile)
      and tile.sides.find_where(side => faces(end.side, side)) is some(at) {
    prove entering(tile, at, end.level).is_on(tiles)
  }
}

pub proof fn a_side_has_both_levels(tiles: [Tile], end: End) {
  require is_laid_side(end.side, tiles)
  claim any strap: Strap { strap.is_on(tiles) and strap.entry == end }

  if tiles.first_where(tile => tile.sides.has(end.side)) is some(tile)
      and tile.sides.find(end.side) is some(at) {
    prove entering(tile, at, end.level).is_on(tiles)
  }
}

// The two ends lean toward the same corner of a decagon.
pub spec fn lean_together(one: End, other: End) -> Bool {
  one.level != other.level
    and if one.level == :over {
      geometry.leads_to(one.side, 1, other.side)
    } else {
      geometry.leads_to(other.side, 1, one.side)
    }
}

pub proof fn a_decagon_has_a_crossing_strap(tiles: [Tile], strap: Strap) {
  require strap.is_on(tiles), strap.kind == :decagon
  claim any other: Strap {
    other.is_on(tiles) and other.kind == :decagon and lean_together(strap.entry, other.entry)
  }

  prove any tile in tiles { tile.kind == :decagon and tile.sides.has(strap.entry.side) }

  if tiles.first_where(tile => tile.kind == :decagon and tile.sides.has(strap.entry.side))
        is some(tile)
      and tile.sides.find(strap.entry.side) is some(at) {
    beside = if strap.entry.level == :over { (at + 1) % 10 } else { (at + 9) % 10 }
    other = entering(tile, beside, strap.exit.level)
    prove other.is_on(tiles) and lean_together(strap.entry, other.entry)
  }
}
