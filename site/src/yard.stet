// The game in play, and the changes to it. Each one that's kept catches up with other tabs first,
// and is saved afterward.
import ./courtyard { Courtyard }
import ./game { Game }
import ./keeping
import ./kind { Kind }
import ./pivot { Pivot }
import ./progress
import ./puzzle { Puzzle, Site }
import ./symmetry { Symmetry }
import ./tile { Tile }
import ./wall { Wall }

pub var game = Game(keeping.opening_courtyard(), keeping.opening_repeat())

// How often the board has changed by something other than this tab's own commands.
pub var outside_changes = 0

pub live court: Courtyard = @game.court()
pub live wall = @court.wall
pub live site: Site? = @game.attempt?.site
pub live repeat = if @site is none { @game.repeat() } else { Symmetry {} }
pub live pivot: Pivot = @game.pivot
pub live start = @game.start()
pub live can_undo = @game.can_undo()
pub live can_redo = @game.can_redo()

// These two take what another tab has saved.
pub fn take_outside_courtyard(take courtyard: Courtyard) {
  @game.reload(courtyard)
  if @site is none { @outside_changes += 1 }
}

pub fn take_outside_repeat(symmetry: Symmetry) { @game.set_repeat(symmetry) }

fn save() {
  keeping.save()
  progress.save()
}

pub fn attempt(choice: Puzzle) { @game.begin(Site(choice)) }

pub fn go_home() { @game.go_home() }

// Undo doesn't outlast the page, so the player's work goes on the shelf before it's saved over.
// A courtyard that comes with no repeat leaves the present one alone.
pub fn start_over(courtyard: Courtyard, symmetry: Symmetry?) {
  keeping.catch_up()
  keeping.note_new_start(courtyard)
  @game.start_over(courtyard, symmetry else @game.repeat())
  save()
}

// This is none outside a puzzle, where there's no limit.
pub fn pieces_left(kind: Kind) -> Int? { (try @site).pieces_left(kind, @court.tiles) }

pub fn is_fixed(tile: Tile) -> Bool { @game.is_fixed(tile) }

pub fn set_repeat(symmetry: Symmetry) {
  @game.set_repeat(symmetry)
  keeping.save_repeat()
}

pub fn choose_pivot(piece: Tile?) { @game.choose_pivot(piece) }

// Lays all of the tiles, or fails with a Refusal and lays none.
pub fn lay(tiles: [Tile]) {
  keeping.catch_up()
  @game.lay(tiles)
  save()
}

pub fn lift(tiles: [Tile]) {
  keeping.catch_up()
  @game.lift(tiles)
  save()
}

// Returns false, and changes nothing, unless the tiles have room and finish the courtyard.
pub fn pave(tiles: [Tile]) -> Bool {
  keeping.catch_up()
  if not @game.pave(tiles) { return false }
  save()
  true
}

pub fn set_wall(chosen: Wall) {
  keeping.catch_up()
  @game.set_wall(chosen)
  save()
}

pub fn undo() {
  keeping.catch_up()
  if @game.undo() { save() }
}

pub fn redo() {
  keeping.catch_up()
  if @game.redo() { save() }
}
