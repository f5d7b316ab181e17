// The five girih tiles. `postures` counts the different ways to set one against a given side.
pub table Kind | label: Str     | postures: Int {
  decagon      | "Decagon"      | 1
  pentagon     | "Pentagon"     | 1
  bow_tie      | "Bow tie"      | 3
  rhombus      | "Rhombus"      | 2
  hexagon      | "Long hexagon" | 3
}

// How far the outline turns at the end of each side, in tenths of a circle.
pub fn Kind.turns(self) -> List<Int> {
  match self {
    :decagon => [1, 1, 1, 1, 1, 1, 1, 1, 1, 1]
    :pentagon => [2, 2, 2, 2, 2]
    :bow_tie => [3, -1, 3, 3, -1, 3]
    :rhombus => [2, 3, 2, 3]
    :hexagon => [1, 1, 3, 1, 1, 3]
  }
}

// A strap leaves the middle of each side, leaning toward that side's end. This gives the side at
// whose middle each one arrives.
pub fn Kind.strap_ends(self) -> List<Int> {
  match self {
    :decagon => [2, 3, 4, 5, 6, 7, 8, 9, 0, 1]
    :pentagon => [1, 2, 3, 4, 0]
    :bow_tie => [1, 5, 3, 4, 2, 0]
    :rhombus => [1, 2, 3, 0]
    :hexagon => [1, 2, 3, 4, 5, 0]
  }
}
