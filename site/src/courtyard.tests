import ./kind { Kind }
import ./plane { Spot, spot }
import ./point { origin }
import ./samples

test "a ring of ten pentagons, each set against the last, closes exactly" {
  var courtyard = Courtyard(), tile = Tile(:pentagon, Side { from: origin, heading: 0 })
  for _ in 0..10 {
    courtyard.lay(tile)
    tile = Tile.against(:pentagon, tile.sides[2], 0)
  }

  expect tile == courtyard.tiles[0]
  expect courtyard.free_sides().size == 30
  expect courtyard.lay(tile) fails Refusal.overlap

  courtyard.lay(Tile.against(:decagon, tile.sides[1], 0))
  expect courtyard.free_sides().size == 20
}

test "a tile that is askew or out of reach is refused" {
  var courtyard = Courtyard()
  courtyard.lay(Tile(:rhombus, Side { from: origin, heading: 0 }))
  slipped = Tile(:rhombus, Side { from: Point { c: 1, d: -1 }, heading: 5 })
  expect courtyard.lay(slipped) fails Refusal.askew
  distant = Tile(:rhombus, Side { from: Point { a: 10_001 }, heading: 0 })
  expect courtyard.lay(distant) fails Refusal.too_far
}

test "the farthest tiles are still told apart, and one step more is too far" {
  steps = each(10_000, -10_000)
  corner = Point { a: steps, b: steps, c: steps, d: steps }
  var courtyard = Courtyard()
  courtyard.lay(Tile(:rhombus, Side { from: corner, heading: 0 }))
  expect courtyard.lay(Tile(:rhombus, Side { from: corner, heading: 1 })) fails Refusal.overlap
  courtyard.lay(Tile(:rhombus, Side { from: corner, heading: 2 }))

  beyond = corner.stepped(each(0..4) + if steps > 0 { 0 } else { 5 })
  expect courtyard.lay(Tile(:decagon, Side { from: beyond, heading: 3 })) fails Refusal.too_far
}

fn rhombus_in_row(place: Int) -> Tile {
  Tile(:rhombus, Side { from: Point { a: place }, heading: 0 })
}

test "a full courtyard takes another tile only after one is lifted" {
  var courtyard = Courtyard()
  for place in 0..600 { courtyard.tiles.push(rhombus_in_row(place)) }
  expect courtyard.lay(rhombus_in_row(600)) fails Refusal.full(1, 0)
  courtyard.lift(7)
  courtyard.lay(rhombus_in_row(600))
}

// The model below knows nothing of hulls or offsets. It clips triangles, and measures what's left.
fn triangles(tile: Tile) -> List<List<Spot>> {
  var center = Spot.zero()
  for side in tile.sides { center += spot(side.from) / F64(tile.sides.size) }
  tile.sides.map(side => [center, spot(side.from), spot(side.to())])
}

fn clipped(shape: [Spot], from: Spot, to: Spot) -> List<Spot> {
  var kept = List<Spot>()
  for i, corner in shape {
    next = shape[(i + 1) % shape.size]
    (here, there) = ((to - from).cross(corner - from), (to - from).cross(next - from))
    if here >= 0.0 { kept.push(corner) }
    if (here >= 0.0) != (there >= 0.0) { kept.push(corner.mix(next, here / (here - there))) }
  }

  kept
}

fn shared_area(first: Tile, second: Tile) -> F64 {
  var area = 0.0
  windows = triangles(second)
  for triangle in triangles(first) {
    for window in windows {
      var shape = copy triangle
      for i in 0..3 { shape = clipped(shape, window[i], window[(i + 1) % 3]) }
      for i, corner in shape { area += corner.cross(shape[(i + 1) % shape.size]) / 2.0 }
    }
  }

  area
}

test "two tiles overlap just when they share some area" {
  courtyard = samples.jumble(each(0..8), 20)
  kind = each(Kind.all)
  for number, seam in courtyard.free_sides() {
    tile = Tile.against(kind, seam, number % kind.postures)
    for other in courtyard.tiles {
      expect tile.overlaps(other) == (shared_area(tile, other) > 1e-4)
    }
  }
}

// Nor does this model. It measures the stretch that two sides have in common.
fn shared_length(one: Side, other: Side) -> F64 {
  start = spot(one.from)
  way = (spot(one.to()) - start) / 100.0
  (near, far) = (spot(other.to()) - start, spot(other.from) - start)
  if way.cross(near).abs() > 1e-6 or way.cross(far).abs() > 1e-6 { return 0.0 }
  min(way.dot(far), 100.0) - max(way.dot(near), 0.0)
}

fn measured_clash(tile: Tile, other: Tile) -> Refusal? {
  if shared_area(tile, other) > 1e-4 { return :overlap }
  lengths = tile.sides.flat_map(mine => other.sides.map(theirs => shared_length(mine, theirs)))
  if lengths.any(length => 1e-6 < length < 100.0 - 1e-6) { :askew } else { none }
}

// The side, moved along its own line by whole + parts × 0.618 steps.
fn slid(side: Side, whole: Int, parts: Int) -> Side {
  Side {
    ..side,
    from: side.from.plus(Point { a: whole, c: parts, d: -parts }.turned(side.heading)),
  }
}

test "a tile that slides along any side of any other is refused just as measuring says" {
  laid = Tile(each(Kind.all), Side { from: Point { a: 3, b: -2, d: 5 }, heading: each(0..10) })
  kind = each(Kind.all)
  var askew = 0
  for number, seam in laid.sides {
    // These are 0, 0.001, 0.382, 0.618, 0.999, 1, 1.001 and 1.618 steps.
    for (whole, parts) in [
      (0, 0), (-377, 610), (1, -1), (0, 1), (378, -610), (1, 0), (-376, 610), (1, 1),
    ] {
      for way in [1, -1] {
        tile = Tile.against(kind, slid(seam, whole * way, parts * way), number % kind.postures)
        expected = measured_clash(tile, laid)
        expect clash(tile, [laid]) == expected and clash(laid, [tile]) == expected
        if expected == :askew { askew += 1 }
      }
    }
  }

  expect askew > 0
}
