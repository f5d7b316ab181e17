// The lines that are printed on the tiles.
//
// Two straps meet at the middle of each side. The one that leans toward the side's end is always
// over, and the other under. Across a seam, a strap carries straight on into the one that leans the
// same way, so the two tiles agree on which is on top, however they were laid.
import ./kind { Kind }
import ./point { Side }
import ./tile { Tile }

pub type Level = over | under

pub fn Level.opposite(self) -> Level {
  if self == :over { :under } else { :over }
}

// Where a strap meets a side of its tile.
pub data End { side: Side, level: Level }

// The end that would continue this one, in the tile across the seam.
pub fn End.across(self) -> End { End { side: @side.reversed(), level: @level } }

// A strap, followed in one of its two directions.
pub type Strap { pub readonly kind: Kind, pub readonly entry: End, pub readonly exit: End }
  claim @entry.level != @exit.level

pub fn Strap.reversed(self) -> Strap { Strap { kind: @kind, entry: @exit, exit: @entry } }

// A tile's straps, each followed from its over end to its under end.
pub fn straps_of(tile: Tile) -> List<Strap> {
  ends = tile.kind.strap_ends()
  List.filled_by(ends.size, start => Strap {
    kind: tile.kind,
    entry: End { side: tile.sides[start], level: :over },
    exit: End { side: tile.sides[ends[start]], level: :under },
  })
}

// Straps cross at every seam, and those of a decagon also cross twice inside it.
pub type Place = seam | first_inner | second_inner

pub data Crossing { strap: Strap, place: Place, level: Level }

// The crossings along a strap, in order. The one at its exit belongs to the next strap.
pub fn Strap.crossings(self) -> List<Crossing> {
  at_seam = Crossing { strap: self, place: :seam, level: @entry.level }
  if @kind != :decagon { return [at_seam] }
  [
    at_seam,
    Crossing { strap: self, place: :first_inner, level: @entry.level.opposite() },
    Crossing { strap: self, place: :second_inner, level: @exit.level.opposite() },
  ]
}
