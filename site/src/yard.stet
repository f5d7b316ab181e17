// The courtyard that's being worked on.
import extra/undo { History }
import ./courtyard { Courtyard }
import ./design { Design }
import ./picture { Picture }
import ./tally { Tally }
import ./tile { Tile }

pub var court = Design.rose_court.courtyard()
var history = History<Courtyard>.new(max_steps: 200)

pub live can_undo = @history.can_undo()
pub live can_redo = @history.can_redo()
pub live free_sides = @court.free_sides()
pub live drawn = Picture(@court.tiles)

pub live totals = Tally {
  pieces: @court.tiles.size,
  channels: @drawn.channels.size,
  beds: @drawn.bed_count(),
  paths: @drawn.path_count,
}

// Lays all of the tiles, or fails with a Refusal and lays none.
pub fn lay(tiles: [Tile]) {
  var grown = @court
  for tile in tiles { grown.lay(tile) }
  advance_to(grown)
}

pub fn lift(tiles: [Tile]) {
  var rest = @court
  for index, tile in reverse @court.tiles {
    if tiles.has(tile) { rest.lift(index) }
  }

  advance_to(rest)
}

pub fn undo() { @history.undo(edit @court) }

pub fn redo() { @history.redo(edit @court) }

fn advance_to(take next: Courtyard) { @history.record(replace(edit @court, next)) }
