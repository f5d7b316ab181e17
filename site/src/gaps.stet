// The bare ground inside a wall: whether there's any left, and the sides of it that no piece fits.
import ./courtyard { Courtyard, fit_together }
import ./geometry { reaches_inside }
import ./kind { Kind }
import ./pattern
import ./plane { distance, middle, side_length }
import ./point { Side }
import ./tile { Tile, has_neighbor, is_laid_side }
import ./wall { Wall }

// All of a piece is within 3.12 sides of the middle of its seam, and every point of an outline is
// within half a side of a corner. So a tile with no corner this near can't be in a piece's way.
const reach_of_a_piece = 3.7 * side_length

// A free side that reaches inside. There's bare ground inside the wall along it.
spec fn is_open(side: Side, courtyard: Courtyard) -> Bool {
  courtyard.wall != :unwalled
    and reaches_inside(side, courtyard.wall)
    and is_laid_side(side, courtyard.tiles)
    and not has_neighbor(side, courtyard.tiles)
}

fn open_sides(courtyard: Courtyard) -> List<Side> {
  claim every side: Side { result.has(side) == is_open(side, courtyard) }

  if courtyard.wall == :unwalled { return [] }
  those_inside(courtyard.free_sides(), courtyard.wall)
}

fn those_inside(sides: [Side], wall: Wall) -> List<Side> {
  claim every side: Side {
    result.has(side) == (sides.has(side) and reaches_inside(side, wall))
  }

  var inside = List<Side>()
  for next in sides {
    if wall.is_reached_by(next) { inside.push(next) }
  }

  inside
}

// No tile is as wide as a wall, so one that covers any ground inside has a side that reaches there.
pub fn has_piece_inside(courtyard: Courtyard) -> Bool {
  claim result == any tile in courtyard.tiles {
    any side in tile.sides { reaches_inside(side, courtyard.wall) }
  }

  courtyard.tiles.any(tile => tile.sides.any(side => courtyard.wall.is_reached_by(side)))
}

// Where paving meets bare ground there's a free side. So if none reaches inside, the ground there
// is either all paved or all bare.
pub fn is_finished(courtyard: Courtyard) -> Bool {
  spec wall = courtyard.wall
  claim result
    == (wall != :unwalled
      and (any tile in courtyard.tiles {
        any side in tile.sides { reaches_inside(side, wall) }
      })
      and every tile in courtyard.tiles {
        every side in tile.sides {
          has_neighbor(side, courtyard.tiles) or not reaches_inside(side, wall)
        }
      })

  open = open_sides(courtyard)
  prove open.is_empty() or is_open(open[0], courtyard)
  courtyard.wall != :unwalled and has_piece_inside(courtyard) and open.is_empty()
}

// Whether it would overlap the other, or be askew to it.
pub fn clashes(piece: Tile, other: Tile) -> Bool {
  claim if piece.is_exact() and other.is_exact() { result == not fit_together(piece, other) }

  piece.overlaps(other) or piece.is_askew_to(other)
}

// Every piece, however it's turned against this side, would overlap a tile or be askew to it.
spec fn is_blocked(side: Side, tiles: [Tile]) -> Bool {
  every kind: Kind {
    every posture in 0..kind.postures {
      any other in tiles { clashes(Tile.against(kind, side, posture), other) }
    }
  }
}

fn takes_no_piece(side: Side, tiles: [Tile]) -> Bool {
  claim result == is_blocked(side, tiles)

  // The smallest are likeliest to fit, which ends the search.
  [Kind.rhombus, :bow_tie, :pentagon, :hexagon, :decagon].all(
    kind => has_no_room(kind, side, tiles)
  )
}

fn has_no_room(kind: Kind, side: Side, tiles: [Tile]) -> Bool {
  claim result == every posture in 0..kind.postures {
    any other in tiles { clashes(Tile.against(kind, side, posture), other) }
  }

  for posture in 0..kind.postures {
    piece = Tile.against(kind, side, posture)
    if not tiles.any(other => clashes(piece, other)) { return false }
  }

  true
}

spec fn is_dead_end(side: Side, courtyard: Courtyard) -> Bool {
  is_open(side, courtyard) and is_blocked(side, courtyard.tiles)
}

pub fn dead_ends(courtyard: Courtyard) -> List<Side> {
  claim every side: Side { result.has(side) == is_dead_end(side, courtyard) }

  open_sides(courtyard).filter(side => takes_no_piece(side, courtyard.tiles))
}

// The dead ends that laying these tiles would make. It fails with a Refusal if they have no room.
pub fn dead_ends_made_by(added: [Tile], courtyard: Courtyard) -> List<Side> {
  claim if succeeds and courtyard.with_tiles(added) returns grown {
    every side in result {
      is_dead_end(side, grown) and not is_dead_end(side, courtyard)
    }
  }

  after = courtyard.with_tiles(added)
  before = open_sides(courtyard)

  // This runs whenever the aim moves, so it looks only near the new tiles.
  corners = added.flat_map(pattern.outline)
  open_sides(after).filter(side => {
    here = middle(side)
    corners.any(corner => distance(corner, here) < reach_of_a_piece)
      and takes_no_piece(side, after.tiles)
      and not (before.has(side) and takes_no_piece(side, courtyard.tiles))
  })
}
