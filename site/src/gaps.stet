// The bare ground inside a wall: whether there's any left, and the sides of it that no piece fits.
import ./courtyard { Courtyard, fit_together }
import ./kind { Kind }
import ./point { Side }
import ./tile { Tile, has_neighbor, is_laid_side }

// A free side that reaches inside. There's bare ground inside the wall along it.
spec fn is_open(side: Side, courtyard: Courtyard) -> Bool {
  courtyard.wall != :unwalled
    and courtyard.wall.is_reached_by(side)
    and is_laid_side(side, courtyard.tiles)
    and not has_neighbor(side, courtyard.tiles)
}

fn open_sides(courtyard: Courtyard) -> List<Side> {
  claim every side: Side { result.has(side) == is_open(side, courtyard) }

  if courtyard.wall == :unwalled { return [] }
  courtyard.free_sides().filter(side => courtyard.wall.is_reached_by(side))
}

// No tile is as wide as a wall, so one that covers any ground inside has a side that reaches there.
pub fn has_piece_inside(courtyard: Courtyard) -> Bool {
  courtyard.tiles.any(tile => tile.sides.any(side => courtyard.wall.is_reached_by(side)))
}

// Where paving meets bare ground there's a free side. So if none reaches inside, the ground there
// is either all paved or all bare.
pub fn is_finished(courtyard: Courtyard) -> Bool {
  spec wall = courtyard.wall
  claim result
    == (wall != :unwalled
      and (any tile in courtyard.tiles {
        any side in tile.sides { wall.is_reached_by(side) }
      })
      and every tile in courtyard.tiles {
        every side in tile.sides {
          has_neighbor(side, courtyard.tiles) or not wall.is_reached_by(side)
        }
      })

  courtyard.wall != :unwalled and has_piece_inside(courtyard) and open_sides(courtyard).is_empty()
}

// Every piece, in each of the ways that it can be turned against this side.
pub fn pieces_against(side: Side) -> List<Tile> {
  Kind.all.flat_map(kind => List.filled_by(kind.postures, way => Tile.against(kind, side, way)))
}

// Whether it would overlap the other, or be askew to it.
pub fn clashes(piece: Tile, other: Tile) -> Bool {
  claim if piece.is_exact() and other.is_exact() { result == not fit_together(piece, other) }

  piece.overlaps(other) or piece.is_askew_to(other)
}

fn takes_no_piece(side: Side, tiles: [Tile]) -> Bool {
  pieces_against(side).all(piece => tiles.any(other => clashes(piece, other)))
}

pub fn dead_ends(courtyard: Courtyard) -> List<Side> {
  claim every side: Side {
    result.has(side) == (is_open(side, courtyard) and takes_no_piece(side, courtyard.tiles))
  }

  open_sides(courtyard).filter(side => takes_no_piece(side, courtyard.tiles))
}

// The dead ends that laying these tiles would make. It fails with a Refusal if they have no room.
pub fn dead_ends_made_by(added: [Tile], courtyard: Courtyard) -> List<Side> {
  laid = Set.of(courtyard.tiles.flat_map(tile => tile.sides))
  dead_ends(courtyard.with_tiles(added))
    .filter(side => not (laid.has(side) and takes_no_piece(side, courtyard.tiles)))
}
