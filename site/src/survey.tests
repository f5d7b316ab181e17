// Reads the board back from what's drawn, and works out what the page should say about it. It knows
// nothing of exact points, straps or stars.
import json
import test_tabs { BrowserTab, css }
import ./kind { Kind }
import ./picture { outlines_of }
import ./plan
import ./plane { Spot }
import ./tile { Tile }

// A tile's corners, as the SVG spells them.
pub type Shape = List<Text>

// Two corners, in the order in which a tile has them.
type Edge = (Text, Text)

pub fn shapes_in(outlines: Str) -> List<Shape> {
  outlines.replace("Z", "")
    .split('M')
    .list()[1..]
    .map(shape => shape.split('L').list().map(corner => Text(corner)))
}

pub fn drawn_shapes(tab: BrowserTab) -> List<Shape> {
  // Each kind has one path for its tiles, and then one for their inlays.
  outlines = List.filled_by(tab.count(css("#garden .tiles")), i => {
    tab.attribute(css("#garden .tiles:nth-child({2 * i + 1})"), "d") else panic("it has no outline")
  })

  shapes_in(outlines.join("")).sorted()
}

pub fn saved_tiles(tab: BrowserTab) -> List<Tile> {
  text = json.decode<Text>(tab.stored(:unsent, "plan") else panic("no plan is saved"))
  (plan.read(text) else panic("the plan can't be read")).tiles
}

pub fn saved_shapes(tab: BrowserTab) -> List<Shape> {
  shapes_in(outlines_of(saved_tiles(tab))).sorted()
}

pub fn corner_at(shape: Shape, i: Int) -> Spot {
  [x, y] = shape[i % shape.size].words().list().filter_map(word => word.to_float())
    else panic("not a corner")
  Spot { x, y }
}

fn edge_at(shape: Shape, i: Int) -> Edge { (shape[i % shape.size], shape[(i + 1) % shape.size]) }

fn ends_at_a_waist(shape: Shape, i: Int) -> Bool {
  corner = corner_at(shape, i + 1)
  (corner - corner_at(shape, i)).cross(corner_at(shape, i + 2) - corner) < 0.0
}

pub fn kind_of(shape: Shape) -> Kind {
  match shape.size {
    10 => :decagon
    5 => :pentagon
    4 => :rhombus
    else => if [0, 1, 2].any(i => ends_at_a_waist(shape, i)) { :bow_tie } else { :hexagon }
  }
}

// The numbers of closed ribbons, flower beds, paths and pieces.
pub fn totals_of(shapes: [Shape]) -> List<Int> {
  // A line is known by the edge that it meets, and the corner that it leans toward.
  var far_end = Map<(Edge, Text), (Edge, Text)>(), edges = Set<Edge>()
  for shape in shapes {
    for i in 0..shape.size {
      skip = if shape.size == 10 { 2 } else if ends_at_a_waist(shape, i) { 4 } else { 1 }
      (from, to) = (edge_at(shape, i), edge_at(shape, i + skip))
      far_end[(from, from.1)] = (to, to.0)
      far_end[(to, to.0)] = (from, from.1)
      edges.add(from)
    }
  }

  // Each loop is found twice, once in each direction.
  var laps = 0, seen = Set<(Edge, Text)>()
  for start, _ in far_end {
    var end = copy start
    while not seen.has(end) and far_end.get(end) is some(((from, to), lean)) {
      seen.add(end)

      // It runs straight on, so across the seam it leans toward the other corner.
      end = ((to, from), if lean == to { from } else { to })
      if end == start { laps += 1 }
    }
  }

  // A path has two ends, and two end at each free edge.
  free = Set.of(edges.keys().filter(((from, to)) => not edges.has((to, from))))
  beds = shapes.count(
    shape => shape.size % 5 == 0 and every i in 0..shape.size { not free.has(edge_at(shape, i)) }
  )
  [laps / 2, beds, free.size, shapes.size]
}

pub fn numbers_in(tab: BrowserTab, selector: Str) -> List<Int> {
  tab.texts(css(selector)).map(text => text.words().list()[0].to_int() else panic("not a number"))
}

// What has to be so after any step at all.
pub fn expect_agreement(tab: BrowserTab) {
  shapes = drawn_shapes(tab)
  totals = totals_of(shapes)
  expect numbers_in(tab, ".totals li") == totals
  expect [tab.count(css("#garden .channel")), tab.count(css("#garden .bed"))] == totals[..2]
  expect numbers_in(tab, ".stock").all(left => left >= 0)
  expect tab.count(css(".puzzle")) == 1 or saved_shapes(tab) == shapes

  // Only a setting may be kept where a crash can lose it.
  expect tab.stored_keys(:local).filter(key => key != "symmetry") == []
}
