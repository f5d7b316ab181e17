// What follows from the courtyard that's on the board.
import ./gaps
import ./picture { Picture }
import ./ribbon { weave }
import ./tally { Tally }
import ./yard

pub live free_sides = yard.court.free_sides()
pub live is_finished = gaps.is_finished(yard.court)
pub live can_pave = yard.wall != :unwalled and not @is_finished
pub live dead_ends = gaps.dead_ends(yard.court)
pub live ribbons = weave(yard.court.tiles)
pub live drawn = Picture(yard.court.tiles, yard.wall)

pub live totals = Tally {
  pieces: yard.court.tiles.size,
  channels: @drawn.channels.size,
  beds: @drawn.bed_count(),
  paths: @drawn.path_count,
}
