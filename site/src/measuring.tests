// A model of the wall in floating point, which knows nothing of golden numbers. What comes within
// a hair of the wall is taken to touch it.
import math { pi }
import ./plane { Spot, spot }
import ./point { Side }
import ./wall { Wall }

const hair = 1e-7

pub const walls: List<Wall> = [
  :round(4), :round(7), :round(10), :round(13), :oblong(4, 4), :oblong(5, 9), :oblong(12, 8),
]

// How far inside a spot is, in the drawing's units. It's negative outside.
pub fn depth(wall: Wall, at: Spot) -> F64 {
  match wall {
    :unwalled => F64.infinity()
    :round(width) => 50.0 * F64(width) - at.length()
    :oblong(width, height) => min(50.0 * F64(width) - at.x.abs(), 50.0 * F64(height) - at.y.abs())
  }
}

pub fn is_inside(wall: Wall, at: Spot, by_more_than: F64 = hair) -> Bool {
  depth(wall, at) > by_more_than
}

pub fn reaches_inside(wall: Wall, side: Side) -> Bool {
  is_inside(wall, deepest(wall, spot(side.from), spot(side.to())))
}

// The depth along a line has just one peak, which this closes in on.
pub fn deepest(wall: Wall, from: Spot, to: Spot) -> Spot {
  var low = from, high = to
  for _ in 0..60 {
    (near, far) = (low.mix(high, 1.0 / 3.0), low.mix(high, 2.0 / 3.0))
    if depth(wall, near) < depth(wall, far) { low = near } else { high = far }
  }

  low
}

// The area that's inside the wall, and that none of these outlines covers. They mustn't overlap.
pub fn bare_area(wall: Wall, outlines: [List<Spot>]) -> F64 {
  var bare = match wall {
    :unwalled => F64.infinity()
    :round(width) => pi * 2500.0 * F64(width * width)
    :oblong(width, height) => 10_000.0 * F64(width * height)
  }

  for outline in outlines {
    for i, from in outline {
      bare -= swept_area(wall, from, outline[(i + 1) % outline.size])
    }
  }

  bare
}

// The signed area, inside the wall, of the triangle that a line makes with the center.
fn swept_area(wall: Wall, from: Spot, to: Spot) -> F64 {
  match wall {
    :unwalled => from.cross(to) / 2.0
    :round(width) => swept_in_circle(from, to, 50.0 * F64(width))
    :oblong(width, height) => {
      var shape: List<Spot> = [Spot.zero(), from, to], area = 0.0
      for way in [1.0, -1.0] {
        shape = cut_off(shape, Spot { x: way, y: 0.0 }, 50.0 * F64(width))
        shape = cut_off(shape, Spot { x: 0.0, y: way }, 50.0 * F64(height))
      }

      for i, corner in shape { area += corner.cross(shape[(i + 1) % shape.size]) / 2.0 }
      area
    }
  }
}

fn swept_in_circle(from: Spot, to: Spot, radius: F64) -> F64 {
  along = to - from
  nearest = -from.dot(along) / along.length_squared()
  spare = max(radius * radius - from.mix(to, nearest).length_squared(), 0.0).sqrt() / along.length()
  [enters, leaves] = [nearest - spare, nearest + spare].map(it => from.mix(to, it.clamp(0.0, 1.0)))
    else panic("there are two")
  angle = from.cross(enters).atan2(from.dot(enters)) + leaves.cross(to).atan2(leaves.dot(to))
  (enters.cross(leaves) + radius * radius * angle) / 2.0
}

fn cut_off(shape: [Spot], way: Spot, limit: F64) -> List<Spot> {
  var kept = List<Spot>()
  for i, corner in shape {
    next = shape[(i + 1) % shape.size]
    (here, there) = (limit - corner.dot(way), limit - next.dot(way))
    if here >= 0.0 { kept.push(corner) }
    if (here >= 0.0) != (there >= 0.0) { kept.push(corner.mix(next, here / (here - there))) }
  }

  kept
}
