import ./courtyard { is_in_reach }
import ./geometry { Vector }
import ./kind { Kind }
import ./plane { distance }
import ./point { Point, Side, origin }
import ./ribbon { weave }
import ./samples

test "every strap meets both of its sides at 54 degrees" {
  tile = Tile(each(Kind.all), Side { from: origin, heading: each(0..10) })
  for strap in straps_of(tile) {
    for side in [strap.entry.side, strap.exit.side] {
      leaving = (halfway(strap) - middle(side)).normalize_or_zero()
      expect direction(F64(side.heading)).cross(leaving).is_near(54.0.to_radians().sin(), 1e-9)
    }
  }
}

test "a ribbon runs straight across every seam" {
  for ribbon in weave(samples.jumble(each(0..10), 40).tiles) {
    points = course(ribbon)
    for seam in 2..points.size - 1 by 2 {
      before = (points[seam] - points[seam - 1]).normalize_or_zero()
      after = (points[seam + 1] - points[seam]).normalize_or_zero()
      expect distance(before, after) < 1e-9
    }
  }
}

test "at each crossing, one ribbon is over and one is under" {
  crossings = weave(samples.jumble(each(0..10), 30).tiles).flat_map(ribbon => ribbon.crossings())
  located = crossings.map(crossing => (locate(crossing).from, crossing.level))
  for (here, _) in located {
    meeting = located.filter(((there, _)) => distance(here, there) < 1e-6)
    expect meeting.size == 2 and meeting[0].1 != meeting[1].1
  }
}

// Searches the points that are half a step from a corner for the one where the crossing is drawn.
fn doubled_point_as_drawn(crossing: Crossing) -> Point? {
  require is_in_reach(crossing.strap.entry.side.from), is_in_reach(crossing.strap.exit.side.from)
  tested claim if result is some(point) { Vector.of(point) == crossing.doubled_point() }

  sides = [crossing.strap.entry.side, crossing.strap.exit.side]
  corners = sides.flat_map(side => [side.from, side.to()])
  points =
    corners.flat_map(corner => List.filled_by(10, heading => corner.plus(corner).stepped(heading)))
  points.first_where(point => distance(spot(point) / 2.0, locate(crossing).from) < 1e-9)
}

test "each crossing is drawn at the exact point that the proofs speak of" {
  for crossing in weave(samples.jumble(each(0..10), 30).tiles)
      .flat_map(ribbon => ribbon.crossings()) {
    expect doubled_point_as_drawn(crossing) is not none
  }
}

test "a decagon's star has ten equal points, and a bow tie has two inlays" {
  radii = star_outline(samples.lone_decagon().tiles[0]).map(point => point.length().round())
  expect radii == List.filled_by(20, i => if i % 2 == 0 { 112.0 } else { 95.0 })
  expect inlays(Tile(:bow_tie, Side { from: origin, heading: 0 })).size == 2
}

test "each strap is drawn through the exact points that the wall is tested against" {
  tile = Tile(each(Kind.all), Side { from: Point { a: 3, c: -2, d: 1 }, heading: each(0..10) })
  for strap in straps_of(tile).flat_map(it => [it, it.reversed()]) {
    drawn = [middle(strap.entry.side), halfway(strap), middle(strap.exit.side)]
    expect strap.fine_course().size == 3
    for i, point in strap.fine_course() { expect distance(spot(point) / 20.0, drawn[i]) < 1e-9 }
  }
}
