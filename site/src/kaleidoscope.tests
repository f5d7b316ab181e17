// A model of copies round a pivot in floating point, which knows nothing of the grid's arithmetic.
import ./pattern
import ./plane { Spot, direction, distance }
import ./symmetry { Symmetry }
import ./tile { Tile }

pub type Shape = List<Spot>

pub fn are_alike(one: Shape, other: Shape) -> Bool {
  one.size == other.size and one.all(corner => other.any(it => distance(it, corner) < 1e-6))
}

// The different copies of a shape round the middle of `host`, in order. Unless it `has_all`, it
// leaves out those that are off the grid, whose turn and reflection don't bring `host` onto itself.
pub fn copies(shape: Shape, host: Tile, symmetry: Symmetry, has_all: Bool = false) -> List<Shape> {
  (own, about) = (pattern.outline(host), pattern.center(host))
  var found = List<Shape>()
  for flip in if symmetry.is_mirrored { [1.0, -1.0][..] } else { [1.0][..] } {
    for fold in 0..symmetry.folds.count {
      way = direction(F64(fold * 10 / symmetry.folds.count))
      [copied, moved_host] = [shape, own].map(corners => {
        corners.map(
          at => about + Spot { x: (at.x - about.x) * flip, y: at.y - about.y }.rotate(way)
        )
      }) else panic("there are two")

      if not has_all and not are_alike(moved_host, own) { continue }
      if not found.any(it => are_alike(it, copied)) { found.push(copied) }
    }
  }

  found
}
