// The courtyard that's being worked on. The browser keeps it between visits.
import json
import storage
import extra/undo { History }
import ./courtyard { Courtyard }
import ./design { Design }
import ./picture { Picture }
import ./plan
import ./ribbon { weave }
import ./symmetry { Symmetry }
import ./tally { Tally }
import ./tile { Tile }

const first_design = Design.rose_court

live saved_plan =
  storage.slot<Text>("plan", "", from_text: checked_plan, on.outside_change: reload())

live saved_symmetry = storage.slot("symmetry", first_design.symmetry())

pub var court = saved_courtyard()
var history = History<Courtyard>.new(max_steps: 200)

pub live repeat = @saved_symmetry.value
pub live can_undo = @history.can_undo()
pub live can_redo = @history.can_redo()
pub live free_sides = @court.free_sides()
pub live ribbons = weave(@court.tiles)
pub live drawn = Picture(@court.tiles)

pub live totals = Tally {
  pieces: @court.tiles.size,
  channels: @drawn.channels.size,
  beds: @drawn.bed_count(),
  paths: @drawn.path_count,
}

// The slot sets aside any text that this rejects, so that the next save doesn't destroy it.
fn checked_plan(saved: Str) -> Text? {
  text = try json.try_decode<Text>(saved)
  if plan.read(text) is none { none } else { text }
}

fn saved_courtyard() -> Courtyard {
  text = @saved_plan.found else return first_design.courtyard()
  plan.read(text) else panic("a plan that was checked can't be read")
}

// The history goes too, or Undo could erase what was done in another tab.
fn reload() {
  @court = saved_courtyard()
  @history.clear()
}

fn save() { @saved_plan.set(plan.write(@court)) }

pub fn set_repeat(symmetry: Symmetry) { @saved_symmetry.set(symmetry) }

// Lays all of the tiles, or fails with a Refusal and lays none.
pub fn lay(tiles: [Tile]) {
  var grown = @court
  for tile in tiles { grown.lay(tile) }
  advance_to(grown)
}

pub fn lift(tiles: [Tile]) {
  var rest = @court
  for index, tile in reverse @court.tiles {
    if tiles.has(tile) { rest.lift(index) }
  }

  advance_to(rest)
}

pub fn undo() {
  if @history.undo(edit @court) { save() }
}

pub fn redo() {
  if @history.redo(edit @court) { save() }
}

pub fn advance_to(take next: Courtyard) {
  if next == @court { return }
  @history.record(replace(edit @court, next))
  save()
}
