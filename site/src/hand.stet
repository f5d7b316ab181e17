// What the player is holding, what it would do where it's aimed, and what comes of using it.
import ./aim
import ./camera
import ./courtyard { Refusal }
import ./fitting { Move }
import ./gaps
import ./kind { Kind }
import ./message
import ./pattern
import ./pivot { central }
import ./plane { Spot, distance, distance_to_line }
import ./point { Side }
import ./puzzle { Hint }
import ./ribbon { Ribbon, closed_by }
import ./scene
import ./stops { Arrow }
import ./symmetry { Symmetry }
import ./tally { Tally, describe_change }
import ./tile { Tile }
import ./wall { Wall }
import ./yard

pub type Tool = piece(Kind) | lift | trace | pivot

pub var held = Tool.piece(:decagon)
pub var hint: Hint? = none
var turns = 0

live pointed_tile = find_tile()
live seam = find_seam()
live ways = find_ways()

pub live move: Move? = if @ways.is_empty() { none } else { @ways[@turns % @ways.size] }
pub live has_run_out = @held is :piece(kind) and yard.pieces_left(kind) == 0
pub live can_turn = @ways.size > 1
pub live to_lift = find_tiles_to_lift()
pub live to_pivot_on: Tile? = if @held == :pivot { @pointed_tile } else { none }
pub live traced = find_ribbon()
pub live would_fill = find_ribbons_to_fill()
pub live new_dead_ends = find_new_dead_ends()

fn find_tile() -> Tile? {
  spot = try aim.target
  yard.court.tiles.first_where(tile => fitting.covers(tile, spot))
}

fn find_seam() -> Side? {
  spot = try aim.target
  :piece(kind) = @held else return none
  if @has_run_out { return none }
  if yard.court.tiles.is_empty() { return fitting.founding_seam(kind) }
  if @pointed_tile is none { fitting.nearest_seam(scene.free_sides, spot) } else { none }
}

fn find_ways() -> List<Move> {
  :piece(kind) = @held else return []
  moves = fitting.moves(yard.court, kind, @seam else return [], yard.repeat, yard.pivot)

  // A piece turns itself to match a hint.
  moves.sorted_by(it => not (@hint is some(hint) and hint.tile.coincides(it.piece)))
}

fn find_tiles_to_lift() -> List<Tile> {
  if @held != :lift { return [] }
  tile = @pointed_tile else return []
  if yard.is_fixed(tile) { return [] }
  fitting.laid_copies(yard.court.tiles, tile, yard.repeat, yard.pivot)
}

fn find_ribbon() -> Ribbon? {
  if @held != :trace or @pointed_tile is none { return none }
  spot = try aim.target
  scene.ribbons.min_by(it => distance_to_line(pattern.course(it), spot))
}

fn find_ribbons_to_fill() -> List<Ribbon> {
  closed_by((@move else return []).tiles, yard.court.tiles, yard.wall)
}

fn find_new_dead_ends() -> List<Side> {
  if yard.wall == :unwalled { return [] }
  gaps.dead_ends_made_by((@move else return []).tiles, yard.court) catch _ {
    panic("the courtyard accepts all of a move's tiles")
  }
}

pub fn aim_at(spot: Spot?, cause: aim.Cause) {
  if move_aim(spot, cause) { message.player_moved_on() }
}

// The view has brought `spot` under a resting mouse, which isn't the same as aiming again.
pub fn follow(spot: Spot?) {
  if move_aim(spot, :hover) { message.view_moved_on() }
}

// Returns whether there's something there for the advice to speak of. The Pivot tool stays aimed at
// the piece that it has chosen, so for that it takes another piece.
fn move_aim(spot: Spot?, cause: aim.Cause) -> Bool {
  (seam_before, piece_before) = (copy @seam, copy @to_pivot_on)
  aim.move_to(spot, cause)
  if @seam != seam_before { @turns = 0 }
  match @held {
    :piece(_) => @seam is not none
    :lift => not @to_lift.is_empty()
    :trace => @traced is not none
    :pivot => @to_pivot_on is not none and @to_pivot_on != piece_before
  }
}

// Aims at the next place that way. If there's none, it settles for the nearest.
pub fn step(arrow: Arrow) {
  places = places_to_aim()
  here = aim.last_target else Spot.zero()
  nearest = places.min_by(place => distance(place, here)) else Spot.zero()
  spot = stops.next(places, aim.last_target, arrow) else nearest
  aim_at(spot, :arrows)
  camera.bring_into_view(spot)
}

fn places_to_aim() -> List<Spot> {
  match @held {
    :piece(_) => scene.free_sides.map(stops.just_outside)
    :lift | :pivot => yard.court.tiles.map(pattern.center)
    :trace => scene.ribbons.map(it => pattern.course(it)[1])
  }
}

// Whether `spot` is on the piece that's about to be laid or lifted.
pub fn is_poised_at(spot: Spot) -> Bool {
  if @move is some(move) { return fitting.covers(move.piece, spot) }
  @to_lift.any(tile => fitting.covers(tile, spot))
}

// Forgets the aim, the message and the hint, for when the courtyard has changed under them.
pub fn rest() {
  aim_at(none, :unpinning)
  message.player_moved_on()
  @hint = none
}

pub fn pick_up(tool: Tool) {
  if @held == tool { return }
  @held = tool
  @turns = 0
  message.player_moved_on()
}

// Picks up the first kind of piece that hasn't run out, if there is one.
pub fn pick_up_any_piece() {
  pick_up(:piece(Kind.all.first_where(kind => yard.pieces_left(kind) != 0) else return))
}

pub fn ask_for_hint() {
  site = yard.site else return
  given = site.hint(yard.court) else return
  pick_up(if given.is_misplaced { :lift } else { :piece(given.tile.kind) })
  verb = if given.is_misplaced { "lifting the" } else { "a" }
  name = given.tile.kind.label.lower_ascii()
  message.say(:courtyard, "Try {verb} {name} in the dotted outline.")
  @hint = given
  camera.show_outline(given.tile)
}

pub fn turn() {
  @turns += 1
  message.player_moved_on()
}

pub fn set_repeat(symmetry: Symmetry) {
  yard.set_repeat(symmetry)
  message.player_moved_on()
}

pub fn set_wall(wall: Wall) {
  before = copy scene.totals
  yard.set_wall(wall)
  finish(before)
}

pub fn use() {
  if aim.target is none { return }
  match @held {
    :piece(_) => lay()
    :lift => lift()
    :trace => {}
    :pivot => choose_pivot()
  }
}

fn lay() {
  if @has_run_out { return message.refuse(:place, Refusal.spent.reason()) }
  if @pointed_tile is not none {
    return message.refuse(:place, "That ground is taken. Try beside a free edge.")
  }

  chosen = copy @move else return message.refuse(:place, "Bring the piece nearer to a free edge.")
  if chosen.refusal is some(refusal) { return message.refuse(:place, refusal.reason()) }
  before = copy scene.totals
  yard.lay(chosen.tiles) catch refusal { return message.refuse(:place, refusal.reason()) }
  finish(before)
}

fn lift() {
  if @pointed_tile is none {
    return message.refuse(:place, "There's no piece there to lift.")
  }

  if @to_lift.is_empty() {
    return message.refuse(:place, "In a puzzle, you can lift only your own pieces.")
  }

  before = copy scene.totals
  yard.lift(copy @to_lift)
  finish(before)
}

// The aim stays, so that the same piece can be chosen again.
fn choose_pivot() {
  was_central = yard.pivot == central
  yard.choose_pivot(@pointed_tile)
  text: Text = if @pointed_tile is some(tile) and yard.pivot != central {
    "The pivot is in the middle of that {tile.kind.label.lower_ascii()}."
  } else if was_central {
    "The pivot is at the center."
  } else {
    "The pivot is back at the center."
  }

  message.say(:place, text)
}

// With no aim left, a second press of Enter does nothing.
pub fn finish(before: Tally) {
  rest()
  if @has_run_out { pick_up_any_piece() }
  camera.make_room()

  // A new wall may change none of the totals.
  text = describe_change(before, scene.totals)
  if not text.is_empty() { message.say(:courtyard, text) }
}
