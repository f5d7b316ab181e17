// Repeats a tile round the middle of the courtyard, as a kaleidoscope would.
import json { Json }
import ./tile { Tile }

pub table Folds | count: Int {
  one           | 1
  two           | 2
  five          | 5
  ten           | 10
}

pub data Symmetry { folds: Folds = :one, is_mirrored: Bool = false }
pub Symmetry is Json

// The tile itself, and then each different copy of it. The turned copies come before the mirrored
// ones, so that a tile which overlaps its own reflection still makes a pinwheel.
pub fn Symmetry.repeat(self, tile: Tile) -> List<Tile> {
  originals: List<Tile> = if @is_mirrored { [tile, tile.mirrored()] } else { [tile] }
  var tiles = List<Tile>()
  for original in originals {
    for tenths in 0..10 by 10 / @folds.count {
      turned = original.turned(tenths)
      if not tiles.any(other => other.coincides(turned)) { tiles.push(turned) }
    }
  }

  tiles
}
