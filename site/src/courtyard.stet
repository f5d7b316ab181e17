// The tiles that have been laid, and the wall round them. Only this file can change them, so its
// claims hold everywhere.
import ./geometry { faces, is_in_exact_range, is_within }
import ./point { Point, Side }
import ./tile {
  Tile, are_apart, are_askew, apart_tiles_share_no_side, corners_stay_near, has_neighbor,
  have_distinct_sides, is_laid_side, share_no_side,
}
import ./wall { Wall }

// With more tiles than this, the page would be slow to redraw.
pub const max_tiles = 600

// No tile starts more steps than this from the origin, along any heading.
const max_steps = 10_000

// `full` has how many pieces were to be laid, and how many more the courtyard can hold.
pub type Refusal = overlap | askew | too_far | full(pieces: Int, room: Int) | spent

pub fn Refusal.reason(self) -> Text {
  match self {
    :overlap => "That piece would overlap another."
    :askew => "Pieces have to meet along a whole side."
    :too_far => "That's too far from the middle of the courtyard."
    :full(_, 0) => "The courtyard has no room for more pieces."
    :full(pieces, room) => "This move lays {pieces} pieces, and the courtyard has room for only {room} more. Try fewer repeats."
    :spent => "You have no more of those."
  }
}

pub spec fn fit_together(first: Tile, second: Tile) -> Bool {
  opaque
  are_apart(first, second) and not are_askew(first, second)
}

pub type Courtyard { pub readonly tiles: List<Tile> = [], pub readonly wall: Wall = :unwalled }
  claim every later in 0..@tiles.size {
    every earlier in 0..later { fit_together(@tiles[later], @tiles[earlier]) }
  }
  claim every tile in @tiles { is_within(tile.sides[0].from, max_steps) and tile.is_exact() }
  claim have_distinct_sides(@tiles)
  claim @tiles.size <= max_tiles
  claim every pub method { @wall == old @wall }

pub fn Courtyard.new() -> Courtyard { Courtyard {} }

// A wall never moves or removes a tile.
pub fn Courtyard.with_wall(self, wall: Wall) -> Courtyard {
  claim result.tiles == @tiles and result.wall == wall

  Courtyard { ..self, wall }
}

pub fn is_in_reach(point: Point) -> Bool {
  claim result == is_within(point, max_steps)

  [point.a, point.b, point.c, point.d].all(steps => -max_steps <= steps <= max_steps)
}

// The limit keeps every comparison that a courtyard makes in the range where it's exact.
proof fn reach_is_exact(tile: Tile) {
  require is_within(tile.sides[0].from, max_steps)
  claim tile.is_exact()

  prove every i in 0..tile.sides.size { is_in_exact_range(tile.sides[i].from) } by {
    corners_stay_near(tile, max_steps, i)
  }
}

// This and `lay` spell out the limits that README.md promises, so the constants are checked too.
pub spec fn has_room(tile: Tile, others: [Tile]) -> Bool {
  is_within(tile.sides[0].from, 10_000) and every other in others { fit_together(tile, other) }
}

// Why `tile` can't lie among `others`, or none if it can.
pub fn clash(tile: Tile, others: [Tile]) -> Refusal? {
  spec is_near = is_within(tile.sides[0].from, max_steps)
  claim (result == :too_far) == not is_near, result is not some(:full(_, _))
  claim if result is none { tile.is_exact() }
  claim if is_near and every other in others { other.is_exact() } {
    (result == :overlap) == (any other in others { not are_apart(tile, other) })
      and (result is none) == has_room(tile, others)
  }

  // This goes first, since the other tests are exact only within reach.
  if not is_in_reach(tile.sides[0].from) { return :too_far }
  proof reach_is_exact(tile)
  if others.any(other => tile.overlaps(other)) { return :overlap }
  if others.any(other => tile.is_askew_to(other)) { return :askew }
  none
}

pub fn Courtyard.lay(edit self, tile: Tile) {
  claim succeeds == (old @tiles.size < 600 and has_room(tile, old @tiles))
  claim if fails { identical(self, old self) } else { @tiles == old @tiles + [tile] }

  if @tiles.size >= max_tiles { fail Refusal.full(1, 0) }
  if clash(tile, @tiles) is some(refusal) { fail refusal }
  prove every other in @tiles { share_no_side(tile, other) } by {
    apart_tiles_share_no_side(tile, other)
  }

  @tiles.push(tile)
}

pub fn Courtyard.lift(edit self, index: Int) {
  require 0 <= index < @tiles.size
  claim @tiles == (old @tiles)[..index] + (old @tiles)[index + 1..]

  _ = @tiles.remove(index)
}

// The courtyard with all of these tiles added. It fails with a Refusal if one of them has no room.
pub fn Courtyard.with_tiles(self, tiles: [Tile]) -> Courtyard {
  claim if succeeds { result.tiles == @tiles + tiles and result.wall == @wall }
  claim succeeds == @has_room_for(tiles)
  claim if fails :full(pieces, left) { pieces == tiles.size and left == 600 - @tiles.size }

  room = max_tiles - @tiles.size
  if tiles.size > room { fail Refusal.full(tiles.size, room) }
  var grown = self
  for at, tile in tiles {
    invariant grown.tiles == @tiles + tiles[..at] and @has_room_for(tiles[..at])

    grown.lay(tile)
  }

  grown
}

pub spec fn Courtyard.has_room_for(self, tiles: [Tile]) -> Bool {
  @tiles.size + tiles.size <= max_tiles
    and every i, tile in tiles { has_room(tile, @tiles) and has_room(tile, tiles[..i]) }
}

pub fn Courtyard.without_tiles(self, tiles: [Tile]) -> Courtyard {
  claim result.tiles == @tiles.filter(tile => not tiles.has(tile)) and result.wall == @wall

  var rest = self
  for index, tile in reverse @tiles {
    invariant rest.tiles == @tiles[..index] + @tiles[index..].filter(it => not tiles.has(it))

    if tiles.has(tile) { rest.lift(index) }
  }

  rest
}

// Whether the two have the same wall and the same pieces, in whatever order those were laid.
pub fn Courtyard.coincides(self, other: Courtyard) -> Bool {
  @wall == other.wall
    and @tiles.size == other.tiles.size
    and @tiles.all(tile => other.tiles.any(it => it.coincides(tile)))
}

// The sides that have no tile across them.
pub fn Courtyard.free_sides(self) -> List<Side> {
  claim every side: Side {
    result.has(side) == (is_laid_side(side, @tiles) and not has_neighbor(side, @tiles))
  }

  sides = @tiles.flat_map(tile => tile.sides)
  prove every side: Side { sides.has(side) == is_laid_side(side, @tiles) }
  taken = Set.of(sides)
  prove every side: Side {
    has_neighbor(side, @tiles) == any other in taken { faces(side, other) }
  }

  free = sides.filter(side => not side.is_faced_by(taken))
  prove every side in free { not has_neighbor(side, @tiles) }
  free
}
