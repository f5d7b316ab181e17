// Courtyards for the other tests to work on.
import random
import ./courtyard { Courtyard }
import ./kind { Kind }
import ./point { Point, Side }
import ./tile { Tile }

// One decagon, with its middle at the origin.
pub fn lone_decagon() -> Courtyard {
  var courtyard = Courtyard()
  courtyard.lay(Tile(:decagon, Side { from: Point { b: -1, d: -1 }, heading: 0 }))
  courtyard
}

// That decagon, with a tile against each of its sides.
pub fn ringed_decagon(kind: Kind, posture: Int = 0) -> Courtyard {
  var courtyard = lone_decagon()
  for seam in courtyard.free_sides() { courtyard.lay(Tile.against(kind, seam, posture)) }
  courtyard
}

// What comes of trying to lay tiles at random, with all its gaps and narrow misses.
pub fn jumble(seed: Int, tries: Int) -> Courtyard {
  var courtyard = lone_decagon(), dice = random.new(u64(seed))
  for _ in 0..tries {
    seams = courtyard.free_sides()
    kind = Kind.all[dice.below(Kind.all.size)]
    tile = Tile.against(kind, seams[dice.below(seams.size)], dice.below(kind.postures))
    courtyard.lay(tile) catch _ { continue }
  }

  courtyard
}

// The Lone star's decagon, as a plan.
pub const lone_star = "d0:0,-1,0,-1"

// A plan of rhombuses in rows of 25. The first is so many sides to the right of the center.
pub fn rhombus_grid(count: Int, sides_away: Int) -> Text {
  List.filled_by(count, i => "r0:{sides_away + i % 25},0,{i / 25},0").join(" ")
}

// A plan of that decagon, and rhombuses that are far from it and lower down.
pub fn star_and_rhombuses(count: Int) -> Text { "{lone_star} {rhombus_grid(count, 20)}" }
