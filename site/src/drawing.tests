import test_tabs
import ./design { Design }
import ./plane { Spot, distance }
import ./playing
import ./survey { strokes_in }

with test_tabs

fn saved_file(design: Design) -> Text { playing.save_drawing(playing.start(design.title)).text() }

test "a drawing reads back as the same courtyard, unless it's cut short" {
  design = each(Design.bare_ground, Design.sun_wheel)
  file = saved_file(design)
  expect read(file) == design.courtyard()
  expect read(file.cut_text("</desc>").0) is none
}

// The lines of each path in `markup` that has this class, as lists of points.
fn lines_in(markup: Str, class: Str) -> List<List<Spot>> {
  tags = markup.split('<').list().filter(tag => tag.contains("class=\"{class}\""))
  outlines = tags.map(tag => Text((tag.cut_text(" d=\"").1 else "").cut('"').0))
  outlines.flat_map(outline => strokes_in(outline)).map(stroke => stroke.course())
}

// Whether the line is on top at each bridge that it comes to, judged only by what's drawn.
fn levels_along(line: [Spot], bridges: [List<Spot>]) -> List<Bool> {
  var levels = List<Bool>()
  for i in 1..line.size {
    (from, to) = (line[i - 1], line[i])
    way = (to - from).normalize_or_zero()
    met = bridges.filter(bridge => {
      offset = bridge[0].mix(bridge[1], 0.5) - from
      way.cross(offset).abs() < 0.1 and 1.0 < way.dot(offset) < distance(from, to) + 1.0
    })

    for bridge in met.sorted_by(it => way.dot(it[0] + it[1])) {
      levels.push(way.cross(bridge[1] - bridge[0]).abs() < 0.1)
    }
  }

  levels
}

test "as it's drawn, every ribbon alternates, and just the closed ones are water" {
  file = saved_file(each(Design.rose_court, Design.orchard))
  (ribbons, some(on_top)) = file.cut_text("class=\"bridges\"") else panic("there are no bridges")
  (paths, channels) = (lines_in(ribbons, "path"), lines_in(ribbons, "water"))
  expect paths.size > 40 and paths.all(line => line.first() != line.last())
  expect channels.size > 1 and channels.all(line => line.first() == line.last())

  bridges = lines_in(on_top, "path") + lines_in(on_top, "water")
  var crossings = 0
  for line in paths + channels {
    levels = levels_along(line, bridges)
    for i in 1..levels.size { expect levels[i] != levels[i - 1] }
    if line.first() == line.last() { expect levels.first() != levels.last() }
    crossings += levels.size
  }

  expect crossings == 2 * bridges.size and crossings > 300
}

test "each shadow lies across its bridge, on the ribbon below" {
  drawn = Picture(Design.lone_star.courtyard().tiles, :unwalled)
  bridges = strokes_in(drawn.paths.bridge_decks).map(stroke => stroke.course())
  shadows = strokes_in(drawn.shadows).map(stroke => stroke.course())
  expect shadows.size == 10
  for shadow in shadows {
    center = shadow[0].mix(shadow[2], 0.5)
    bridge = bridges.first_where(it => distance(it[0].mix(it[1], 0.5), center) < 0.1)
      else panic("no bridge casts it")
    way = (bridge[1] - bridge[0]).normalize_or_zero()
    expect way.cross(shadow[1] - shadow[0]).abs() < 0.1
      and way.cross(shadow[2] - shadow[1]).abs() > 20.0
  }
}
