// The courtyard that's being worked on.
import ./courtyard { Courtyard }
import ./design { Design }
import ./picture { Picture }
import ./tally { Tally }
import ./tile { Tile }

pub var court = Design.rose_court.courtyard()

pub live free_sides = @court.free_sides()
pub live drawn = Picture(@court.tiles)

pub live totals = Tally {
  pieces: @court.tiles.size,
  channels: @drawn.channels.size,
  beds: @drawn.bed_count(),
  paths: @drawn.path_count,
}

// Lays all of the tiles, or fails with a Refusal and lays none.
pub fn lay(tiles: [Tile]) {
  var grown = @court
  for tile in tiles { grown.lay(tile) }
  @court = grown
}
