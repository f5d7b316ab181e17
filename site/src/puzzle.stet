// Puzzles. Each has a ruined courtyard, a few pieces and a goal. Any way of reaching the goal
// counts, and the answer that's listed here serves only for the stock of pieces and the hints.
import json { Json }
import ./courtyard { Courtyard, Refusal }
import ./design { Design, unfold }
import ./kind { Kind }
import ./symmetry { Symmetry }
import ./tally { Tally }
import ./tile { Tile }

pub table Puzzle | title: Str         | channels: Int | beds: Int | story: Str {
  broken_basin   | "The broken basin" | 1             | 1         | "Mend the rim, and the water will come back."
  dry_roses      | "The dry roses"    | 6             | 11        | "Five streams drain away through one hole."
  single_thread  | "A single thread"  | 1             | 11        | "One long ribbon once watered all of this."
  fallen_star    | "The fallen star"  | 1             | 6         | "There's no decagon to spare, and not every patch holds water."
  sunken_floor   | "The sunken floor" | 2             | 10        | "Pave it with nothing but bow ties and hexagons."
  little_pool    | "The little pool"  | 1             | 0         | "Seven pieces are enough to close a ribbon."
}

pub Puzzle is Json

const twofold = Symmetry { folds: :two, is_mirrored: true }

const basin = "d0:0,-1,0,-1 b1:1,0,1,-1 r4:2,0,2,-2 h2:1,1,1,-1 d0:-1,1,0,1 p1:2,0,2,-2"

const terraces = """
  r4:1,2,2,0 p0:1,1,2,-1 r4:3,0,3,-3 b1:0,2,1,1 r4:2,2,3,-1 p1:1,2,2,0 b4:0,4,2,1 d0:3,0,3,-3
  h1:-1,4,0,2 d0:-2,3,0,3
  """

const knot = """
  d0:0,-1,0,-1 p0:-1,1,0,1 p1:1,0,1,0 p0:1,0,1,-1 r1:1,1,1,0 r4:2,1,2,-1 r4:-1,3,0,2 b4:0,2,2,1
  h0:0,1,1,1 h0:2,0,1,-1 r4:4,0,2,-2 b4:-1,4,1,2 r2:4,0,2,-2 p1:-2,4,-1,3 h4:1,3,2,1 d0:2,1,2,-1
  """

fn Puzzle.before_ruin(self) -> Courtyard {
  match self {
    :broken_basin => unfold(basin, twofold)
    :dry_roses => Design.rose_court.courtyard()
    :single_thread => unfold(knot, twofold)
    :fallen_star => Design.orchard.courtyard()
    :sunken_floor => unfold("{basin} {terraces}", twofold)
    :little_pool => unfold("h3:2,-1,1,-2", Symmetry {})
  }
}

fn Puzzle.answer(self) -> List<Tile> {
  tiles = match self {
    :broken_basin => "b4:2,-1,2,-2 b1:1,0,1,-1 r4:2,0,2,-2"
    :dry_roses => "b4:0,-1,0,-1 b1:2,-2,1,-3 r1:2,-3,0,-4 r2:1,-3,-1,-3 p1:2,-4,0,-4 d0:1,-3,0,-3"
    :single_thread => "h0:2,0,1,-1 r4:2,1,2,-1 h3:4,-1,2,-3 r4:3,-1,2,-3 p0:1,0,1,-1 p1:2,-1,1,-2"
    :fallen_star => "h2:1,0,0,-1 h4:1,0,0,-1 h1:-1,0,-1,0 b0:-1,1,-1,0"
    :sunken_floor => """
      h4:2,-1,2,-2 b2:2,-2,1,-2 b4:0,-1,1,0 b4:-1,1,0,1 h1:0,-2,0,-1 h4:1,0,1,0 b3:1,0,1,-1
      b1:1,0,1,-1
      """
    :little_pool => "b4:2,0,2,-1 b4:1,-1,1,-2 h2:3,-2,2,-3 h0:1,-2,0,-2 h0:0,0,0,0 h2:0,0,-1,-1"
  }

  unfold(tiles, Symmetry {}).tiles
}

pub fn Puzzle.is_solved_by(self, tally: Tally) -> Bool {
  tally.channels >= @channels and tally.beds >= @beds
}

// A puzzle that has been set out, ready to play.
pub type Site { pub readonly puzzle: Puzzle, pub readonly ruin: Courtyard, answer: List<Tile> }

pub fn Site.new(puzzle: Puzzle) -> Site {
  answer = puzzle.answer()
  var ruin = puzzle.before_ruin()
  for index in reverse 0..ruin.tiles.size {
    if answer.any(tile => tile.overlaps(ruin.tiles[index])) { ruin.lift(index) }
  }

  Site { puzzle, ruin, answer }
}

pub fn Site.is_fixed(self, tile: Tile) -> Bool { @ruin.tiles.has(tile) }

pub fn Site.pieces_left(self, kind: Kind, laid: [Tile]) -> Int {
  count_of(kind, @ruin.tiles) + count_of(kind, @answer) - count_of(kind, laid)
}

fn count_of(kind: Kind, tiles: [Tile]) -> Int { tiles.count(tile => tile.kind == kind) }

// A puzzle that's being played. Its ruin stays whole, and its stock is never overdrawn.
pub type Attempt { pub readonly site: Site, pub readonly court: Courtyard }
  claim @site.ruin.tiles.is_prefix_of(@court.tiles)
  claim every kind: Kind { @site.pieces_left(kind, @court.tiles) >= 0 }

pub fn Attempt.new(take site: Site) -> Attempt {
  claim result.site == site and result.court == site.ruin

  Attempt { court: site.ruin, site }
}

pub fn Attempt.with_tiles(self, tiles: [Tile]) -> Attempt {
  claim if succeeds {
    result.site == @site and result.court.tiles == @court.tiles + tiles
  }

  claim succeeds == (@court.has_room_for(tiles) and @has_in_stock(tiles))

  if Kind.all.any(kind => count_of(kind, tiles) > @site.pieces_left(kind, @court.tiles)) {
    fail Refusal.spent
  }

  Attempt { site: @site, court: @court.with_tiles(tiles) }
}

// With those that the player has laid, these come to no more of any kind than the answer has.
pub spec fn Attempt.has_in_stock(self, tiles: [Tile]) -> Bool {
  played = @court.tiles[@site.ruin.tiles.size..] + tiles
  every kind: Kind {
    played.count(tile => tile.kind == kind) <= @site.answer.count(tile => tile.kind == kind)
  }
}

// Any of the tiles that belong to the ruin stay.
pub fn Attempt.without_tiles(self, tiles: [Tile]) -> Attempt {
  claim result.site == @site
  claim result.court.tiles
    == @court.tiles.filter(tile => @site.ruin.tiles.has(tile) or not tiles.has(tile))

  loose = tiles.filter(tile => not @site.is_fixed(tile))
  proof {
    ruin = @site.ruin.tiles
    filter_same(
      @court.tiles,
      tile => not loose.has(tile),
      tile => ruin.has(tile) or not tiles.has(tile),
    )
  }

  Attempt { site: @site, court: @court.without_tiles(loose) }
}

// A tile to lay next, or else one that the answer has no place for.
pub data Hint { tile: Tile, is_misplaced: Bool }

pub fn Site.hint(self, courtyard: Courtyard) -> Hint? {
  for tile in reverse courtyard.tiles {
    if not @is_fixed(tile) and not @answer.any(it => it.coincides(tile)) {
      return Hint { tile, is_misplaced: true }
    }
  }

  free = courtyard.free_sides()
  next = try @answer.first_where(tile => tile.sides.any(side => free.has(side.reversed())))
  Hint { tile: next, is_misplaced: false }
}
