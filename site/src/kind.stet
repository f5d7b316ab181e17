// The five girih tiles. `postures` counts the different ways to set one against a given side.
pub table Kind | label: Str     | postures: Int {
  decagon      | "Decagon"      | 1
  pentagon     | "Pentagon"     | 1
  bow_tie      | "Bow tie"      | 3
  rhombus      | "Rhombus"      | 2
  hexagon      | "Long hexagon" | 3
}

// How far the outline turns at the end of each side, in tenths of a circle.
pub fn Kind.turns(self) -> List<Int> {
  match self {
    :decagon => [1, 1, 1, 1, 1, 1, 1, 1, 1, 1]
    :pentagon => [2, 2, 2, 2, 2]
    :bow_tie => [3, -1, 3, 3, -1, 3]
    :rhombus => [2, 3, 2, 3]
    :hexagon => [1, 1, 3, 1, 1, 3]
  }
}
