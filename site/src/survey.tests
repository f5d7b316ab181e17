// Reads the board back from what's drawn, and works out what the page should say about it. It knows
// nothing of exact points, straps or stars.
import json
import test_tabs { BrowserTab, css }
import ./kind { Kind }
import ./measuring
import ./picture { outlines_of }
import ./plan
import ./plane { Spot, direction }
import ./tile { Tile }
import ./wall { Span, Wall }

// Corners are drawn to a hundredth, so what comes this near the wall is taken to touch it.
const rounding = 0.02

// A tile's corners, as the SVG spells them.
pub type Shape = List<Text>

// Two corners, in the order in which a tile has them.
type Edge = (Text, Text)

// One of the separate lines or shapes in an SVG path.
pub data Stroke { corners: List<Text>, is_closed: Bool = false }

pub fn strokes_in(outlines: Str) -> List<Stroke> {
  outlines.split('M').list()[1..].map(stroke => Stroke {
    corners: stroke.replace("Z", "").split('L').list().map(corner => Text(corner)),
    is_closed: stroke.ends_with("Z"),
  })
}

pub fn shapes_in(outlines: Str) -> List<Shape> { strokes_in(outlines).map(it => it.corners) }

// The points that it passes. A closed one ends back at its first.
pub fn Stroke.course(self) -> List<Spot> {
  List.filled_by(@corners.size + Int(@is_closed), i => corner_at(@corners, i))
}

pub fn outline_of(tab: BrowserTab, selector: Str) -> Text {
  tab.attribute(css(selector), "d") else panic("it has no outline")
}

pub fn drawn_shapes(tab: BrowserTab) -> List<Shape> {
  // Each kind has one path for its tiles, and then one for their inlays.
  outlines = List.filled_by(tab.count(css("#garden .tiles")), i => {
    outline_of(tab, "#garden .tiles:nth-child({2 * i + 1})")
  })

  shapes_in(outlines.join("")).sorted()
}

pub fn saved_plan(tab: BrowserTab) -> Text {
  json.decode<Text>(tab.stored(:unsent, "plan") else panic("no plan is saved"))
}

pub fn saved_tiles(tab: BrowserTab) -> List<Tile> {
  (plan.read(saved_plan(tab)) else panic("the plan can't be read")).tiles
}

pub fn saved_shapes(tab: BrowserTab) -> List<Shape> {
  shapes_in(outlines_of(saved_tiles(tab))).sorted()
}

pub fn corner_at(shape: Shape, i: Int) -> Spot {
  [x, y] = shape[i % shape.size].words().list().filter_map(word => word.to_float())
    else panic("not a corner")
  Spot { x, y }
}

fn edge_at(shape: Shape, i: Int) -> Edge { (shape[i % shape.size], shape[(i + 1) % shape.size]) }

fn ends_at_a_waist(shape: Shape, i: Int) -> Bool {
  corner = corner_at(shape, i + 1)
  (corner - corner_at(shape, i)).cross(corner_at(shape, i + 2) - corner) < 0.0
}

pub fn kind_of(shape: Shape) -> Kind {
  match shape.size {
    10 => :decagon
    5 => :pentagon
    4 => :rhombus
    else => if [0, 1, 2].any(i => ends_at_a_waist(shape, i)) { :bow_tie } else { :hexagon }
  }
}

// The wall, as its settings have it.
fn shown_wall(tab: BrowserTab) -> Wall {
  match tab.texts(css(`.tray .wall-settings [aria-pressed="true"]`)).join("") {
    "Round" => :round(shown_span(tab, 1))
    "Oblong" => :oblong(shown_span(tab, 1), shown_span(tab, 2))
    else => :unwalled
  }
}

fn shown_span(tab: BrowserTab, number: Int) -> Span {
  size = tab.value(css(".tray .spans label:nth-child({number}) input")).to_int()
  Span.of(size else panic("not a number")) else panic("not a size")
}

fn edge_reaches_inside(shape: Shape, i: Int, wall: Wall) -> Bool {
  deepest = measuring.deepest(wall, corner_at(shape, i), corner_at(shape, i + 1))
  measuring.is_inside(wall, deepest, by_more_than: rounding)
}

// The line from one edge to another leaves at 54°, and bends where it's equally far from both.
fn line_stays_inside(shape: Shape, first: Int, last: Int, wall: Wall) -> Bool {
  start = corner_at(shape, first).mix(corner_at(shape, first + 1), 0.5)
  end = corner_at(shape, last).mix(corner_at(shape, last + 1), 0.5)
  way = (corner_at(shape, first + 1) - start).rotate(direction(1.5))
  bend = start + way * ((end - start).length_squared() / (2.0 * (end - start).dot(way)))
  [start, bend, end].all(at => measuring.is_inside(wall, at, by_more_than: rounding))
}

// The numbers of ribbons of water, flower beds, paths and pieces.
pub fn totals_of(shapes: [Shape], wall: Wall) -> List<Int> {
  // A line is known by the edge that it meets, and the corner that it leans toward.
  var far_end = Map<(Edge, Text), (Edge, Text)>(), edges = Set<Edge>()
  var cut = Set<(Edge, Text)>()
  for shape in shapes {
    for i in 0..shape.size {
      skip = if shape.size == 10 { 2 } else if ends_at_a_waist(shape, i) { 4 } else { 1 }
      (from, to) = (edge_at(shape, i), edge_at(shape, i + skip))
      far_end[(from, from.1)] = (to, to.0)
      far_end[(to, to.0)] = (from, from.1)
      edges.add(from)
      if not line_stays_inside(shape, i, i + skip, wall) {
        cut.add((from, from.1))
        cut.add((to, to.0))
      }
    }
  }

  // Each loop is found twice, once in each direction.
  var wet_laps = 0, dry_laps = 0, seen = Set<(Edge, Text)>()
  for start, _ in far_end {
    var end = copy start, is_cut = false
    while not seen.has(end) and far_end.get(end) is some(((from, to), lean)) {
      seen.add(end)
      if cut.has(end) { is_cut = true }

      // It runs straight on, so across the seam it leans toward the other corner.
      end = ((to, from), if lean == to { from } else { to })
      if end != start { continue }
      if is_cut { dry_laps += 1 } else { wet_laps += 1 }
    }
  }

  // An open path has two ends, and two end at each free edge.
  free = Set.of(edges.keys().filter(((from, to)) => not edges.has((to, from))))
  beds = shapes.filter(shape => shape.size % 5 == 0).count(shape => {
    inside = List.filled_by(shape.size, i => i).filter(i => edge_reaches_inside(shape, i, wall))
    inside.size > 0 and not inside.any(i => free.has(edge_at(shape, i)))
  })

  [wet_laps / 2, beds, free.size + dry_laps / 2, shapes.size]
}

pub fn is_all_paved(shapes: [Shape], wall: Wall) -> Bool {
  outlines = shapes.map(shape => List.filled_by(shape.size, i => corner_at(shape, i)))
  measuring.bare_area(wall, outlines).abs() < 1e-3
}

pub fn numbers_in(tab: BrowserTab, selector: Str) -> List<Int> {
  tab.texts(css(selector)).map(text => text.words().list()[0].to_int() else panic("not a number"))
}

// What has to be so after any step at all.
pub fn expect_agreement(tab: BrowserTab) {
  shapes = drawn_shapes(tab)
  wall = shown_wall(tab)
  totals = totals_of(shapes, wall)
  expect (tab.texts(css(".standing")) == ["Finished"]) == is_all_paved(shapes, wall)
  expect tab.count(css("#garden .wall")) == Int(wall != :unwalled)
  expect numbers_in(tab, ".totals li") == totals
  expect [tab.count(css("#garden .channel")), tab.count(css("#garden .bed"))] == totals[..2]
  expect numbers_in(tab, ".stock").all(left => left >= 0)
  expect tab.count(css(".puzzle")) == 1 or saved_shapes(tab) == shapes

  // Only a setting may be kept where a crash can lose it.
  expect tab.stored_keys(:local).filter(key => key != "symmetry") == []
}
