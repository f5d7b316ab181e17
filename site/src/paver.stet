// Searches for tiles that would finish a walled courtyard. It only proposes them, and the courtyard
// checks them as it does any others, so it's free to use floats to tell which tiles are near.
//
// It fills the most pressing gap first. When no piece fits one, it goes straight back to the latest
// step that's to blame. If an attempt drags on, it starts again with what it has learned.
import random
import ./courtyard { Courtyard, max_tiles }
import ./fitting
import ./gaps { clashes, has_piece_inside }
import ./kind { Kind }
import ./pattern
import ./pivot { central }
import ./plane { Spot, distance, middle, side_length }
import ./point { Side }
import ./symmetry { Symmetry }
import ./tile { Tile }
import ./wall { Wall }

// Trying a piece costs `effort_of_a_try`, and one more for each copy of it.
const effort_of_a_try = 4
pub const most_effort = 100_000
const first_attempt = 2_000

// If pavings come easily, it finds several, and takes the one that has the most decagons.
const most_pavings = 12
const effort_for_choice = 10_000

// A piece that's set against a side can't touch a tile whose center is farther from it than this.
// That's three times a decagon's radius.
const reach = 4.86 * side_length

// Bow ties and hexagons leave gaps that decagons fit.
table rank(kind: Kind) -> Int {
  :decagon              => 0
  :bow_tie or :hexagon  => 1
  :pentagon or :rhombus => 2
}

// The steps of the search count from 1, and the tiles that it starts with were laid at step 0.
type Step = Int

data Piece { tile: Tile, center: Spot, radius: F64 }

fn Piece.of(take tile: Tile) -> Piece {
  center = pattern.center(tile)
  var radius = 0.0
  for corner in pattern.outline(tile) { radius = max(radius, distance(corner, center)) }
  Piece { tile, center, radius }
}

fn Piece.clashes(self, other: Piece) -> Bool {
  is_near(@center, other.center, @radius + other.radius) and clashes(@tile, other.tile)
}

fn is_near(one: Spot, other: Spot, limit: F64) -> Bool {
  (x, y) = (one.x - other.x, one.y - other.y)
  x * x + y * y < limit * limit + 1.0
}

// What's known of a side, whichever tiles are laid. `pieces` has each one that can be set against
// it, starting with the decagon, and `last_choice` is the one that lay there most recently.
data Seam {
  side: Side,
  middle: Spot,
  pieces: List<Piece>,
  last_choice: Int? = none,
  failures: Int = 0,
}

// A free side that has to be filled. `blocked_at` has the first step to get in each piece's way.
data Gap { seam: Int, opened_at: Step, blocked_at: List<Step?>, is_filled: Bool = false }

data Laid { piece: Piece, step: Step }

// A change to a gap, for taking a step back.
type Change = filled(gap: Int) | blocked(gap: Int, way: Int)

// `stuck` has the steps that are to blame. There's no paving that keeps all of them.
type Outcome = paved | stuck(Set<Step>) | tired

type Search {
  wall: Wall,
  symmetry: Symmetry,
  dice: random.Rng = random.new(1),
  seams: List<Seam> = [],
  seam_numbers: Map<Side, Int?> = Map(),
  laid: List<Laid> = [],
  gaps: List<Gap> = [],
  changes: List<Change> = [],
  effort_left: Int = 0,
  has_run_out_of_room: Bool = false,
  // How many sides' lengths it will go out of its way for a gap that a decagon fits.
  greed: F64 = 10.0,
}

// The tiles to add, or none if it found no way.
pub fn find(courtyard: Courtyard, repeat: Symmetry, effort: Int = most_effort) -> List<Tile>? {
  var start = courtyard
  if not has_piece_inside(courtyard) {
    start.lay(Tile.against(:decagon, fitting.founding_seam(:decagon), 0)) catch _ { return none }
  }

  var search = Search {
    wall: start.wall,
    symmetry: if repeat.is_kept_by(start.tiles) { repeat } else { Symmetry {} },
    laid: start.tiles.map(tile => Laid { piece: Piece.of(tile), step: 0 }),
  }

  for side in start.free_sides() { search.open(side, 0) }
  gap_count = search.gaps.size
  var spent = 0, pavings = List<List<Tile>>()
  while spent < effort and pavings.size < most_pavings {
    if spent > effort_for_choice and not pavings.is_empty() { break }
    allowed = min(first_attempt + spent / 4, effort - spent)
    search.effort_left = allowed
    match search.fill(1) {
      :paved => {
        pavings.push(search.laid[courtyard.tiles.size..].map(laid => laid.piece.tile))
        search.go_back(start.tiles.size, gap_count, 0)
        search.forget()
      }
      :stuck(_) => break
      :tired => search.change_tack()
    }

    spent += allowed - search.effort_left
  }

  pavings.max_by(tiles => tiles.count(tile => tile.kind == :decagon))
}

// Small pieces fit more easily, but only large ones can cover a wide courtyard within the limit.
fn Search.change_tack(edit self) {
  if replace(edit @has_run_out_of_room, false) { @forget() } else { @greed *= 0.7 }
}

fn Search.forget(edit self) {
  for edit seam in @seams { (seam.last_choice, seam.failures) = (none, 0) }
}

// Fills every gap, or else leaves the tiles as they were.
fn Search.fill(edit self, step: Step) -> Outcome {
  gap = copy @gaps[@most_pressing_gap() else return :paved]
  var blame = Set.of(gap.blocked_at.filter_map(it => it) + [gap.opened_at])
  for way in @ways_to_try(gap) {
    if @effort_left <= 0 { return :tired }
    copies = @symmetry.copies_of(@seams[gap.seam].pieces[way].tile, central).map(Piece.of)
    @effort_left -= effort_of_a_try + copies.size
    if copies[1..].any(other => copies[0].clashes(other)) { continue }
    if @laid.size + copies.size > max_tiles {
      @has_run_out_of_room = true
      for earlier in 0..step { blame.add(earlier) }
      continue
    }

    (tile_count, gap_count, change_count) = (@laid.size, @gaps.size, @changes.size)
    for piece in copies { @lay(piece, step) }

    // The copies need no gaps of their own, since those are filled along with the first one's.
    for side in copies[0].tile.sides { @open(side, step) }
    outcome = @fill(step + 1)
    if outcome is :paved { return :paved }
    @go_back(tile_count, gap_count, change_count)
    :stuck(culprits) = outcome else return :tired
    if not culprits.has(step) { return :stuck(culprits) }
    for culprit in culprits.keys().filter(it => it != step) { blame.add(culprit) }
  }

  @seams[gap.seam].failures += 1
  :stuck(blame)
}

// One that leaves no choice comes first. Then it favors those that have given trouble before, that
// a decagon fits, that few pieces fit, and that are near the center.
fn Search.most_pressing_gap(self) -> Int? {
  var best: Int? = none, least = F64.infinity()
  for number, gap in @gaps {
    if gap.is_filled { continue }
    choices = F64(gap.blocked_at.count(step => step is none))
    if choices == 0.0 { return number }
    seam = @seams[gap.seam]
    detour = if gap.blocked_at[0] is none { 0.0 } else { @greed }
    ease = choices + seam.middle.length() / side_length + detour
    slack = if choices == 1.0 { 0.0 } else { ease / F64(1 + seam.failures) }
    if slack < least { (best, least) = (number, slack) }
  }

  best
}

// The last choice comes first, which soon restores any good work that had to be taken back.
fn Search.ways_to_try(edit self, gap: Gap) -> List<Int> {
  var ways =
    List.filled_by(gap.blocked_at.size, way => way).filter(way => gap.blocked_at[way] is none)
  @dice.shuffle(edit ways)
  seam = @seams[gap.seam]
  ways.sorted_by(way => (seam.last_choice != way, rank(seam.pieces[way].tile.kind)))
}

fn Search.lay(edit self, piece: Piece, step: Step) {
  @laid.push(Laid { piece, step })
  for number, edit gap in @gaps {
    if gap.is_filled { continue }
    edit seam = @seams[gap.seam]
    if not is_near(seam.middle, piece.center, reach) { continue }
    if piece.tile.sides.has(seam.side.reversed()) {
      seam.last_choice = seam.pieces.find_where(other => other.tile.coincides(piece.tile))
      gap.is_filled = true
      @changes.push(:filled(number))
      continue
    }

    for way, other in seam.pieces {
      if gap.blocked_at[way] is none and piece.clashes(other) {
        gap.blocked_at[way] = step
        @changes.push(:blocked(number, way))
      }
    }
  }
}

// Adds a gap at this side, if it's free and has to be filled.
fn Search.open(edit self, side: Side, step: Step) {
  (here, across) = (middle(side), side.reversed())
  var near = List<Int>()
  for number, laid in @laid {
    if not is_near(here, laid.piece.center, reach) { continue }
    if laid.piece.tile.sides.has(across) { return }
    near.push(number)
  }

  seam = @seam_at(side) else return
  blocked_at = @seams[seam].pieces.map(piece => {
    near.first_where(it => piece.clashes(@laid[it].piece)).map(it => @laid[it].step)
  })

  @gaps.push(Gap { seam, opened_at: step, blocked_at })
}

// This is none if neither the side nor any copy of it reaches inside.
fn Search.seam_at(edit self, side: Side) -> Int? {
  if @seam_numbers.get(side) is some(known) { return known }
  var number: Int? = none
  if @symmetry.copies_of_side(side).any(it => @wall.is_reached_by(it)) {
    pieces = Kind.all.flat_map(kind => {
      List.filled_by(kind.postures, posture => Piece.of(Tile.against(kind, side, posture)))
    })

    number = @seams.size
    @seams.push(Seam { side, middle: middle(side), pieces })
  }

  @seam_numbers[side] = number
  number
}

fn Search.go_back(edit self, tile_count: Int, gap_count: Int, change_count: Int) {
  for change in @changes[change_count..] {
    match change {
      :filled(gap) => @gaps[gap].is_filled = false
      :blocked(gap, way) => @gaps[gap].blocked_at[way] = none
    }
  }

  @changes.truncate(change_count)
  @gaps.truncate(gap_count)
  @laid.truncate(tile_count)
}
