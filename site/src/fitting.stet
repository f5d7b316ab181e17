// Works out where a piece snaps to, and the ways that it could lie there.
import ./courtyard { Courtyard, Refusal, clash, has_room, max_tiles }
import ./kind { Kind }
import ./pivot { Pivot }
import ./plane { Spot, distance, middle, spot }
import ./point { Point, Side, origin }
import ./pattern
import ./symmetry { Symmetry }
import ./tile { Tile }

// No tile is wider than this, and a piece snaps to a side from as far away.
const widest_tile = 330.0

// One way to lay a piece. `tiles` has the piece and those of its copies that have room, and is
// empty if the piece is refused.
pub data Move {
  piece: Tile,
  refusal: Refusal? = none,
  tiles: List<Tile> = [],
  copies_without_room: Int = 0,
  copies_off_grid: Int = 0,
}

// They're all among `copies`, led by the first, and one is left out only if it has no room.
spec fn are_the_copies_with_room(tiles: [Tile], copies: [Tile], laid: [Tile]) -> Bool {
  opaque
  tiles.first() == copies.first()
    and (every i, tile in tiles {
      copies.has(tile) and has_room(tile, laid) and has_room(tile, tiles[..i])
    })
    and (every tile in copies {
      tiles.has(tile) or not (has_room(tile, laid) and has_room(tile, tiles))
    })
}

pub fn Move.new(courtyard: Courtyard, piece: Tile, symmetry: Symmetry, pivot: Pivot) -> Move {
  spec laid = courtyard.tiles
  spec is_full = result.refusal is some(:full(_, _))
  claim result.piece == piece and result.tiles.is_empty() == (result.refusal is not none)
  claim if result.refusal is none {
    result.tiles[0] == piece
  } else {
    is_full or not has_room(piece, laid)
  }

  // A refusal gives the true reason, and only copies with room count toward a full courtyard.
  claim is_full or result.refusal == clash(piece, laid)
  claim if result.refusal is some(:full(pieces, left)) { left == 600 - laid.size and pieces > left }
  claim if result.refusal is some(:full(pieces, _))
      and symmetry.copies_of(piece, pivot) returns copies {
    any kept: List<Tile> {
      kept.size == pieces and are_the_copies_with_room(kept, copies, laid)
    }
  }

  claim courtyard.has_room_for(result.tiles)

  // Just the copies on the grid that it leaves out are counted as having no room.
  claim if result.refusal is none and symmetry.copies_of(piece, pivot) returns copies {
    are_the_copies_with_room(result.tiles, copies, laid)
      and result.tiles.size + result.copies_without_room == copies.size
      and result.copies_off_grid == symmetry.count_off_grid(piece, pivot)
  }

  if clash(piece, courtyard.tiles) is some(refusal) { return Move { piece, refusal } }

  wanted = symmetry.copies_of(piece, pivot)
  var tiles = List<Tile>()
  for at, tile in wanted {
    invariant tiles.size <= at and (at == 0 or tiles.first() == piece)
    invariant every i, kept in tiles {
      kept.is_exact() and wanted.has(kept) and has_room(kept, laid) and has_room(kept, tiles[..i])
    }

    invariant every tried in wanted[..at] {
      tiles.has(tried) or not (has_room(tried, laid) and has_room(tried, tiles))
    }

    if clash(tile, tiles) is none and clash(tile, courtyard.tiles) is none { tiles.push(tile) }
  }

  prove are_the_copies_with_room(tiles, wanted, laid)
  room = max_tiles - courtyard.tiles.size
  if tiles.size > room { return Move { piece, refusal: :full(tiles.size, room) } }
  copies_off_grid = symmetry.count_off_grid(piece, pivot)
  Move { piece, copies_without_room: wanted.size - tiles.size, copies_off_grid, tiles }
}

// Each way to set a piece against `seam`. Those that fit come first, led by the snuggest.
pub fn moves(
  courtyard: Courtyard,
  kind: Kind,
  seam: Side,
  symmetry: Symmetry,
  pivot: Pivot,
) -> List<Move> {
  ways = List.filled_by(kind.postures, posture => {
    Move(courtyard, Tile.against(kind, seam, posture), symmetry, pivot)
  })

  ways.sorted_by(move => {
    left_out = move.copies_without_room + move.copies_off_grid
    (move.refusal is not none, left_out, -shared_sides(move.piece, courtyard.tiles))
  })
}

fn shared_sides(piece: Tile, others: [Tile]) -> Int {
  piece.sides.map(side => side.reversed()).count(seam => others.any(tile => tile.sides.has(seam)))
}

// On bare ground, a piece snaps to this imaginary side. It puts a decagon's middle at the center of
// symmetry, and any other piece's corner.
pub fn founding_seam(kind: Kind) -> Side {
  corner = if kind == :decagon { Point { b: -1, d: -1 } } else { origin }
  Side { from: corner, heading: if kind == :decagon { 0 } else { 1 } }.reversed()
}

// The nearest of the sides that face `target`, if it's near enough.
pub fn nearest_seam(free_sides: [Side], target: Spot) -> Side? {
  facing = free_sides.filter(side => not is_inward_of(spot(side.from), spot(side.to()), target))
  nearest = try facing.min_by(side => distance(middle(side), target))
  if distance(middle(nearest), target) <= widest_tile { nearest } else { none }
}

fn is_inward_of(from: Spot, to: Spot, target: Spot) -> Bool {
  (to - from).cross(target - from) >= -1e-6
}

// Even a bow tie can be cut into triangles that fan out from its middle.
pub fn covers(tile: Tile, target: Spot) -> Bool {
  if distance(spot(tile.sides[0].from), target) > widest_tile { return false }
  center = pattern.center(tile)
  tile.sides.any(side => {
    (from, to) = (spot(side.from), spot(side.to()))
    is_inward_of(center, from, target)
      and is_inward_of(from, to, target)
      and is_inward_of(to, center, target)
  })
}

// The laid tiles that are lifted together with `tile`: itself, and any of its copies.
pub fn laid_copies(laid: [Tile], tile: Tile, symmetry: Symmetry, pivot: Pivot) -> List<Tile> {
  copies = symmetry.copies_of(tile, pivot)
  laid.filter(other => copies.any(it => it.coincides(other)))
}
