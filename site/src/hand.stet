// What the player is holding, where it's aimed, and what comes of using it.
import ./fitting { Move }
import ./kind { Kind }
import ./plane { Spot }
import ./point { Side }
import ./symmetry { Folds, Symmetry }
import ./tally
import ./yard

// What the last click did. It shows until the hand is aimed at something else.
pub data Report { text: Text, is_refusal: Bool = false }

pub var held = Kind.decagon
pub var repeat = Symmetry { folds: :five, is_mirrored: true }
pub var report: Report? = none
var target: Spot? = none
var turns = 0

live tile_index = tile_under(@target)
live seam = find_seam()

live ways = if @seam is some(seam) {
  fitting.moves(yard.court, @held, seam, @repeat)
} else {
  List<Move>()
}

pub live move: Move? = if @ways.is_empty() { none } else { @ways[@turns % @ways.size] }

fn tile_under(spot: Spot?) -> Int? {
  place = try spot
  try yard.court.tiles.find_where(tile => fitting.covers(tile, place))
}

fn find_seam() -> Side? {
  spot = try @target
  if yard.court.tiles.is_empty() { return fitting.founding_seam(@held) }
  if @tile_index is none { fitting.nearest_seam(yard.free_sides, spot) } else { none }
}

pub fn aim(spot: Spot?) {
  before = copy @seam
  @target = spot
  if @seam != before { @turns = 0 }
  if @seam is not none { @report = none }
}

pub fn pick_up(kind: Kind) {
  @held = kind
  @turns = 0
  @report = none
}

pub fn turn() { @turns += 1 }

pub fn set_folds(folds: Folds) { @repeat.folds = folds }

pub fn set_mirrored(is_mirrored: Bool) { @repeat.is_mirrored = is_mirrored }

pub fn use() {
  if @target is none { return }
  before = copy yard.totals
  chosen = copy @move else return refuse(
    if @tile_index is none {
      "Bring the piece nearer to a free edge."
    } else {
      "That ground is taken. Try beside a free edge."
    }
  )
  if chosen.refusal is some(refusal) { return refuse(refusal.reason) }
  yard.lay(chosen.tiles) catch refusal { return refuse(refusal.reason) }

  // With no aim left, the second half of a double click does nothing.
  aim(none)
  @report = Report { text: tally.describe_change(before, yard.totals) }
}

fn refuse(reason: Str) { @report = Report { text: reason, is_refusal: true } }
