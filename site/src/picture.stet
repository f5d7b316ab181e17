// Everything that's drawn for a courtyard, as SVG paths. garden.stet gives them their colors.
import ./kind { Kind }
import ./path
import ./pattern { Ray }
import ./plane { direction, middle }
import ./ribbon { Ribbon, weave }
import ./star { Star, has_enclosed_star, stars_of }
import ./strap { Level }
import ./tile { Tile }
import ./wall { Wall }

// One or more ribbons. Where they pass over others, a short bridge is drawn again on top. Its deck
// is longer than its edges, so that it hides their cut ends.
pub data Band { key line: Text, bridge_edges: Text, bridge_decks: Text }

pub data Paving { key kind: Kind, outlines: Text, inlays: Text }

pub data Picture {
  paving: List<Paving>,
  stars: List<Star>,
  paths: Band,
  path_count: Int,
  channels: List<Band>,
  shadows: Text,
  gates: Text,
}

pub fn Picture.new(tiles: [Tile], wall: Wall) -> Picture {
  // Just the ribbons that hold water are drawn so, and all the others as paths.
  claim if weave(tiles) returns woven {
    result.channels
        == woven.filter(ribbon => ribbon.holds_water(wall)).map(ribbon => band_of([ribbon]))
      and result.paths == band_of(woven.filter(ribbon => not ribbon.holds_water(wall)))
  }

  claim if weave(tiles) returns woven {
    result.channels.size == woven.count(ribbon => ribbon.holds_water(wall))
      and result.path_count == woven.count(ribbon => not ribbon.holds_water(wall))
  }

  claim result.bed_count() == tiles.count(tile => has_enclosed_star(tile, tiles, wall))

  ribbons = weave(tiles)
  dry = ribbons.filter(ribbon => not ribbon.holds_water(wall))
  Picture {
    paving: Kind.all.filter_map(kind => paving_of(kind, tiles)),
    stars: stars_of(tiles, wall),
    paths: band_of(dry),
    path_count: dry.size,
    channels: ribbons.filter(ribbon => ribbon.holds_water(wall)).map(ribbon => band_of([ribbon])),
    shadows: crossings_at(:under, ribbons).map(shadow).join(""),
    gates: gates_of(dry),
  }
}

pub fn Picture.bed_count(self) -> Int { @stars.count(star => star.is_flower_bed) }

pub fn outlines_of(tiles: [Tile]) -> Text {
  tiles.map(tile => path.polygon(pattern.outline(tile))).join("")
}

pub fn line_of(ribbon: Ribbon) -> Text {
  points = pattern.course(ribbon)
  if ribbon.is_loop() { path.polygon(points[1..]) } else { path.line(points) }
}

fn paving_of(kind: Kind, tiles: [Tile]) -> Paving? {
  alike = tiles.filter(tile => tile.kind == kind)
  if alike.is_empty() { return none }
  inlays = alike.flat_map(pattern.inlays).map(shape => path.polygon(shape))
  Paving { kind, outlines: outlines_of(alike), inlays: inlays.join("") }
}

pub fn crossings_at(level: Level, ribbons: [Ribbon]) -> List<Ray> {
  crossings = ribbons.flat_map(ribbon => ribbon.crossings())
  crossings.filter(crossing => crossing.level == level).map(pattern.locate)
}

fn band_of(ribbons: [Ribbon]) -> Band {
  bridges = crossings_at(:over, ribbons)
  Band {
    line: ribbons.map(line_of).join(""),
    bridge_edges: spans(bridges, 14.0),
    bridge_decks: spans(bridges, 19.0),
  }
}

// The shadow that a bridge casts on the ribbon below, which it always crosses at 72°.
fn shadow(below: Ray) -> Text {
  slant = below.along.rotate(direction(-2.0)) * 7.0
  (near, far) = (below.at(-14.0), below.at(14.0))
  path.polygon([near - slant, near + slant, far + slant, far - slant])
}

fn spans(rays: [Ray], reach: F64) -> Text {
  rays.map(ray => path.line([ray.at(-reach), ray.at(reach)])).join("")
}

// Two paths end at each free side, one over and one under, and they share a gate.
fn gates_of(ribbons: [Ribbon]) -> Text {
  ends = ribbons.flat_map(ribbon => ribbon.loose_ends())
  path.dots(ends.filter(end => end.level == :over).map(end => middle(end.side)))
}
