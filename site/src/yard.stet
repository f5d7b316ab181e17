// The game in play, and the changes to it. Each one that's kept catches up with other tabs first,
// and is saved afterward.
import storage
import ./courtyard { Courtyard }
import ./game { Game }
import ./gaps
import ./keeping
import ./kind { Kind }
import ./picture { Picture }
import ./pivot { Pivot }
import ./puzzle { Puzzle, Site }
import ./ribbon { weave }
import ./symmetry { Symmetry }
import ./tally { Tally }
import ./tile { Tile }
import ./wall { Wall }

live saved_solved = storage.slot("solved", List<Puzzle>(), area: :unsent)

// What the page's first version saved. This is only read.
live former_solved = storage.slot("solved", List<Puzzle>())

pub var game = Game(keeping.opening_courtyard(), keeping.opening_repeat())

// How often the board has changed by something other than this tab's own commands.
pub var outside_changes = 0

pub live court: Courtyard = @game.court()
pub live wall = @court.wall
pub live site: Site? = @game.attempt?.site
pub live repeat = if @site is none { @game.repeat() } else { Symmetry {} }
pub live pivot: Pivot = @game.pivot
pub live start = @game.start()
pub live solved = @former_solved.value + @saved_solved.value
pub live is_solved = @site is some(site) and site.puzzle.is_solved_by(@totals)
pub live can_undo = @game.can_undo()
pub live can_redo = @game.can_redo()
pub live free_sides = @court.free_sides()
pub live is_finished = gaps.is_finished(@court)
pub live can_pave = @wall != :unwalled and not @is_finished
pub live dead_ends = gaps.dead_ends(@court)
pub live ribbons = weave(@court.tiles)
pub live drawn = Picture(@court.tiles, @wall)

pub live totals = Tally {
  pieces: @court.tiles.size,
  channels: @drawn.channels.size,
  beds: @drawn.bed_count(),
  paths: @drawn.path_count,
}

// These two take what another tab has saved.
pub fn take_outside_courtyard(take courtyard: Courtyard) {
  @game.reload(courtyard)
  if @site is none { @outside_changes += 1 }
}

pub fn take_outside_repeat(symmetry: Symmetry) { @game.set_repeat(symmetry) }

fn save() {
  keeping.save()
  current = @site?.puzzle else return
  if @is_solved and not @solved.has(current) { @saved_solved.change(it => it.push(current)) }
}

pub fn attempt(choice: Puzzle) { @game.begin(Site(choice)) }

pub fn go_home() { @game.go_home() }

// Undo doesn't outlast the page, so the player's work goes on the shelf before it's saved over.
// A courtyard that comes with no repeat leaves the present one alone.
pub fn start_over(courtyard: Courtyard, symmetry: Symmetry?) {
  keeping.catch_up()
  keeping.note_new_start(courtyard)
  @game.start_over(courtyard, symmetry else @game.repeat())
  save()
}

// This is none outside a puzzle, where there's no limit.
pub fn pieces_left(kind: Kind) -> Int? { (try @site).pieces_left(kind, @court.tiles) }

pub fn is_fixed(tile: Tile) -> Bool { @game.is_fixed(tile) }

pub fn set_repeat(symmetry: Symmetry) {
  @game.set_repeat(symmetry)
  keeping.save_repeat()
}

pub fn choose_pivot(piece: Tile?) { @game.choose_pivot(piece) }

// Lays all of the tiles, or fails with a Refusal and lays none.
pub fn lay(tiles: [Tile]) {
  keeping.catch_up()
  @game.lay(tiles)
  save()
}

pub fn lift(tiles: [Tile]) {
  keeping.catch_up()
  @game.lift(tiles)
  save()
}

// Returns false, and changes nothing, unless the tiles have room and finish the courtyard.
pub fn pave(tiles: [Tile]) -> Bool {
  keeping.catch_up()
  if not @game.pave(tiles) { return false }
  save()
  true
}

pub fn set_wall(chosen: Wall) {
  keeping.catch_up()
  @game.set_wall(chosen)
  save()
}

pub fn undo() {
  keeping.catch_up()
  if @game.undo() { save() }
}

pub fn redo() {
  keeping.catch_up()
  if @game.redo() { save() }
}
