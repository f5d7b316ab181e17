// The courtyard that's being worked on, which is either a puzzle or the player's own. The browser
// keeps the player's own between visits.
import json
import storage
import ./courtyard { Courtyard }
import ./design { Design }
import ./game { Game }
import ./gaps
import ./kind { Kind }
import ./picture { Picture }
import ./pivot { Pivot }
import ./plan
import ./puzzle { Puzzle, Site }
import ./ribbon { weave }
import ./shelf { Shelf }
import ./symmetry { Symmetry }
import ./tally { Tally }
import ./tile { Tile }
import ./wall { Wall }

const first_design = Design.rose_court

// The player's work is kept in :unsent, which is the only area that outlasts a crash.
live saved_plan = storage.slot<Text>(
  "plan",
  "",
  from_text: checked_plan,
  area: :unsent,
  on.outside_change: reload(),
)

// A slot whose save has failed holds on to that value, and stops hearing other tabs. So the shelf
// is written through one slot, and what's really stored is read through another.
live saved_shelf = storage.slot("shelf", Shelf {}, area: :unsent)
live stored_shelf = storage.slot("shelf", Shelf {}, area: :unsent)

live saved_solved = storage.slot("solved", List<Puzzle>(), area: :unsent)

live saved_symmetry =
  storage.slot("symmetry", first_design.symmetry(), on.outside_change: reload_repeat())

// What earlier versions of the page saved. These are only read.
live former_plan = storage.slot<Text>("plan", "")
live former_solved = storage.slot("solved", List<Puzzle>())

var game = Game(
  saved_courtyard() else former_courtyard() else first_design.courtyard(),
  @saved_symmetry.value,
)

// A courtyard of the player's that a new start has replaced, and the start that it grew from.
data Replaced { plan: Text, repeat: Symmetry, start: Size }

// Those that there's been no room to list, oldest first. One that's back on the board needn't be.
var unlisted = List<Replaced>()
live to_list = @unlisted.filter(it => it.start != @game.start())

// How often the board has changed by something other than this tab's own commands.
pub var outside_changes = 0

pub live court: Courtyard = @game.court()
pub live wall = @court.wall
pub live site: Site? = @game.attempt?.site
pub live repeat = if @site is none { @game.repeat() } else { Symmetry {} }
pub live pivot: Pivot = @game.pivot
pub live earlier = whole_shelf()
pub live solved = @former_solved.value + @saved_solved.value
pub live is_solved = @site is some(site) and site.puzzle.is_solved_by(@totals)
pub live can_undo = @game.can_undo()
pub live can_redo = @game.can_redo()
pub live free_sides = @court.free_sides()
pub live is_finished = gaps.is_finished(@court)
pub live can_pave = @wall != :unwalled and not @is_finished
pub live dead_ends = gaps.dead_ends(@court)
pub live ribbons = weave(@court.tiles)
pub live drawn = Picture(@court.tiles, @wall)

pub live totals = Tally {
  pieces: @court.tiles.size,
  channels: @drawn.channels.size,
  beds: @drawn.bed_count(),
  paths: @drawn.path_count,
}

// The slot sets aside any text that this rejects, so that the next save doesn't destroy it.
fn checked_plan(saved: Str) -> Text? {
  text = try json.try_decode<Text>(saved)
  if plan.read(text) is none { none } else { text }
}

fn saved_courtyard() -> Courtyard? {
  plan.read(try @saved_plan.found) else panic("a plan that was checked can't be read")
}

fn former_courtyard() -> Courtyard? { plan.read(try @former_plan.found) }

fn whole_shelf() -> Shelf {
  var shelf = copy @stored_shelf.value
  for work in @to_list { shelf.put_away(work.plan, work.repeat) }
  shelf
}

// If the saved copy is gone or damaged, the one in this tab is all that's left, so it stays.
fn reload() {
  @game.reload(saved_courtyard() else return)
  @unlisted.clear()
  if @site is none { @outside_changes += 1 }
}

fn reload_repeat() { @game.set_repeat(@saved_symmetry.value) }

// A tab that was asleep may have missed another's moves. Call this before any change that's saved.
pub fn catch_up() {
  @saved_plan.read_again()
  @stored_shelf.read_again()
  @saved_symmetry.read_again()
}

fn save() {
  if @site is none or not @to_list.is_empty() { save_own() }
  current = @site?.puzzle else return
  if @is_solved and not @solved.has(current) { @saved_solved.change(it => it.push(current)) }
}

// Saves the shelf and the courtyard together, or leaves both as they were. The shelf goes first, so
// that nothing is saved over before it's listed.
fn save_own() {
  shelf_before = copy @stored_shelf.value
  is_listing = not @to_list.is_empty()
  if is_listing or @saved_shelf.has_failed { @saved_shelf.set(@earlier) }
  if is_listing and @saved_shelf.has_failed { return }
  save_plan(plan.write(@game.own_court()))
  if not @saved_plan.has_failed {
    @unlisted.retain(it => it.start == @game.start())
  } else if is_listing {
    @saved_shelf.set(shelf_before)
  }

  @stored_shelf.read_again()
  save_repeat()
}

// After a failure, `change` won't erase what another tab has saved since. But it would also take a
// cleared storage for that.
fn save_plan(text: Str) {
  if Storage.get(:unsent, "plan") is none { return @saved_plan.set(text) }
  @saved_plan.change(it => it = text)
}

// The saved repeat belongs to the saved courtyard, so it waits while the board can't be saved.
fn save_repeat() {
  if @to_list.is_empty() and not @saved_plan.has_failed { @saved_symmetry.set(@game.repeat()) }
}

pub fn attempt(choice: Puzzle) { @game.begin(Site(choice)) }

pub fn go_home() { @game.go_home() }

// Undo doesn't outlast the page, so the player's work goes on the shelf before it's saved over.
// A courtyard that comes with no repeat leaves the present one alone.
pub fn start_over(courtyard: Courtyard, symmetry: Symmetry?) {
  catch_up()
  if not courtyard.coincides(@game.own_court()) {
    work = Replaced {
      plan: plan.write(@game.own_court()),
      repeat: @game.repeat(),
      start: @game.start(),
    }

    @unlisted.retain(it => it.start != work.start)
    if not Design.all.any(design => design.courtyard() == @game.own_court()) {
      @unlisted.push(work)
    }
  }

  @game.start_over(courtyard, symmetry else @game.repeat())

  // The player may be going back to one that's still waiting to be listed.
  for edit work in @unlisted {
    if work.plan == plan.write(courtyard) { work.start = @game.start() }
  }

  save()
}

// This is none outside a puzzle, where there's no limit.
pub fn pieces_left(kind: Kind) -> Int? { (try @site).pieces_left(kind, @court.tiles) }

pub fn is_fixed(tile: Tile) -> Bool { @game.is_fixed(tile) }

pub fn set_repeat(symmetry: Symmetry) {
  @game.set_repeat(symmetry)
  save_repeat()
}

pub fn choose_pivot(piece: Tile?) { @game.choose_pivot(piece) }

// Lays all of the tiles, or fails with a Refusal and lays none.
pub fn lay(tiles: [Tile]) {
  catch_up()
  @game.lay(tiles)
  save()
}

pub fn lift(tiles: [Tile]) {
  catch_up()
  @game.lift(tiles)
  save()
}

// Returns false, and changes nothing, unless the tiles have room and finish the courtyard.
pub fn pave(tiles: [Tile]) -> Bool {
  catch_up()
  if not @game.pave(tiles) { return false }
  save()
  true
}

pub fn set_wall(chosen: Wall) {
  catch_up()
  @game.set_wall(chosen)
  save()
}

pub fn undo() {
  catch_up()
  if @game.undo() { save() }
}

pub fn redo() {
  catch_up()
  if @game.redo() { save() }
}
