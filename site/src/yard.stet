// The courtyard that's being worked on, which is either a puzzle or the player's own. The browser
// keeps the player's own between visits.
import json
import storage
import extra/undo { History }
import ./courtyard { Courtyard }
import ./design { Design }
import ./kind { Kind }
import ./picture { Picture }
import ./plan
import ./puzzle { Puzzle, Site }
import ./ribbon { weave }
import ./symmetry { Symmetry }
import ./tally { Tally }
import ./tile { Tile }

const first_design = Design.rose_court
const undo_steps = 200

live saved_plan =
  storage.slot<Text>("plan", "", from_text: checked_plan, on.outside_change: reload())

live saved_symmetry = storage.slot("symmetry", first_design.symmetry())
live saved_solved = storage.slot("solved", List<Puzzle>())

pub var court = saved_courtyard()
var history = History<Courtyard>.new(max_steps: undo_steps)

// While a puzzle is being played, the player's own courtyard and its history wait here.
pub var site: Site? = none
var set_aside: (Courtyard, History<Courtyard>)? = none

pub live repeat = if @site is none { @saved_symmetry.value } else { Symmetry {} }
pub live solved = @saved_solved.value
pub live is_solved = @site is some(site) and site.puzzle.is_solved_by(@totals)
pub live can_undo = @history.can_undo()
pub live can_redo = @history.can_redo()
pub live free_sides = @court.free_sides()
pub live ribbons = weave(@court.tiles)
pub live drawn = Picture(@court.tiles)

pub live totals = Tally {
  pieces: @court.tiles.size,
  channels: @drawn.channels.size,
  beds: @drawn.bed_count(),
  paths: @drawn.path_count,
}

// The slot sets aside any text that this rejects, so that the next save doesn't destroy it.
fn checked_plan(saved: Str) -> Text? {
  text = try json.try_decode<Text>(saved)
  if plan.read(text) is none { none } else { text }
}

fn saved_courtyard() -> Courtyard {
  text = @saved_plan.found else return first_design.courtyard()
  plan.read(text) else panic("a plan that was checked can't be read")
}

// The history goes too, or Undo could erase what was done in another tab.
fn reload() {
  fresh = (saved_courtyard(), History<Courtyard>.new(max_steps: undo_steps))
  if @site is none { (@court, @history) = fresh } else { @set_aside = fresh }
}

fn save() {
  current = @site?.puzzle else return @saved_plan.set(plan.write(@court))
  if @is_solved and not @solved.has(current) { @saved_solved.change(it => it.push(current)) }
}

pub fn attempt(choice: Puzzle) {
  if @site is none { @set_aside = (@court, @history) }
  fresh = Site(choice)
  @court = fresh.ruin
  @site = fresh
  @history.clear()
}

pub fn go_home() {
  (@court, @history) = @set_aside.take() else return
  @site = none
}

pub fn start_over(courtyard: Courtyard) {
  go_home()
  advance_to(courtyard)
}

// This is none outside a puzzle, where there's no limit.
pub fn pieces_left(kind: Kind) -> Int? { (try @site).pieces_left(kind, @court.tiles) }

pub fn is_fixed(tile: Tile) -> Bool { @site is some(site) and site.is_fixed(tile) }

pub fn set_repeat(symmetry: Symmetry) { @saved_symmetry.set(symmetry) }

// Lays all of the tiles, or fails with a Refusal and lays none.
pub fn lay(tiles: [Tile]) { advance_to(@court.with_tiles(tiles)) }

pub fn lift(tiles: [Tile]) { advance_to(@court.without_tiles(tiles)) }

pub fn undo() {
  if @history.undo(edit @court) { save() }
}

pub fn redo() {
  if @history.redo(edit @court) { save() }
}

fn advance_to(take next: Courtyard) {
  if next == @court { return }
  @history.record(replace(edit @court, next))
  save()
}
