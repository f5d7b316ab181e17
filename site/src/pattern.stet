// Where the lines, the crossings and the shapes between them lie in the drawing.
import ./plane { Spot, direction, middle, side_length, spot }
import ./ribbon { Ribbon }
import ./strap { Crossing, End, Strap, straps_of }
import ./tile { Tile }

// How far a decagon's strap runs from either end before it crosses another.
const inner_crossing_depth = side_length * direction(1.0).y

// A point on a line, and the line's direction.
pub data Ray { from: Spot, along: Spot }

pub fn Ray.at(self, distance: F64) -> Spot { @from + @along * distance }

// A strap enters its tile at 54° to the side.
fn inward(end: End) -> Ray {
  lean = if end.level == :over { 1.5 } else { 3.5 }
  Ray { from: middle(end.side), along: direction(F64(end.side.heading) + lean) }
}

// Every strap is symmetrical, so if it bends, it does so where it's equally far from both ends.
fn halfway(strap: Strap) -> Spot {
  ray = inward(strap.entry)
  chord = middle(strap.exit.side) - ray.from
  ray.at(chord.length_squared() / (2.0 * chord.dot(ray.along)))
}

// The points that a ribbon runs through. A closed one ends at its first point again.
pub fn course(ribbon: Ribbon) -> List<Spot> {
  var points: List<Spot> = [middle(ribbon.straps[0].entry.side)]
  for strap in ribbon.straps { points.extend([halfway(strap), middle(strap.exit.side)]) }
  points
}

pub fn locate(crossing: Crossing) -> Ray {
  (end, depth) = match crossing.place {
    :seam => (crossing.strap.entry, 0.0)
    :first_inner => (crossing.strap.entry, inner_crossing_depth)
    :second_inner => (crossing.strap.exit, inner_crossing_depth)
  }

  ray = inward(end)
  Ray { ..ray, from: ray.at(depth) }
}

pub fn outline(tile: Tile) -> List<Spot> { tile.sides.map(side => spot(side.from)) }

pub fn center(tile: Tile) -> Spot {
  var total = Spot.zero()
  for corner in outline(tile) { total += corner }
  total / F64(tile.sides.size)
}

// The shapes that a tile's straps draw round, such as a bow tie's two kites.
pub fn inlays(tile: Tile) -> List<List<Spot>> {
  (straps, ends) = (straps_of(tile), tile.kind.strap_ends())
  var shapes = List<List<Spot>>(), is_drawn = List.filled(straps.size, false)
  for first in 0..straps.size {
    var shape = List<Spot>(), next = first
    while not is_drawn[next] {
      is_drawn[next] = true
      shape.extend([middle(straps[next].entry.side), halfway(straps[next])])
      next = ends[next]
    }

    if not shape.is_empty() { shapes.push(shape) }
  }

  shapes
}

// The star of a decagon or a pentagon. A decagon's is where its two inlays overlap.
pub fn star_outline(tile: Tile) -> List<Spot> {
  tip_depth = if tile.kind == :decagon { inner_crossing_depth } else { 0.0 }
  var points = List<Spot>()
  for strap in straps_of(tile) {
    points.extend([inward(strap.entry).at(tip_depth), halfway(strap)])
  }

  points
}
