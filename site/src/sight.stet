// Finds a view that shows all of an outline, though buttons and advice lie over the ground.
import page { Rect }
import ./frame { Frame }
import ./pattern
import ./plane { Spot, direction }
import ./tile { Tile }

// An outline is well in sight if it has this many pixels to spare all round.
const ample_room = 8.0

// How far a hint's dots reach beyond its outline, in the drawing's units.
const dot_radius = 3.5

const zoom_step = 0.96
const most_zoom_steps = 100

// Places to try, as shares of the ground's spare width and height. The middlemost come first.
const places: List<Spot> = List
  .filled_by(17 * 17, i => Spot { x: F64(i % 17 - 8), y: F64(i / 17 - 8) } / 16.0)
  .sorted_by(place => place.length())

// Every side of a tile or of a box faces one of these ways.
const facings: List<Spot> = List.filled_by(20, i => direction(F64(i) / 2.0))

// Where the ground is in the window, and what covers it.
pub data Sight { ground: Rect, covers: List<Rect> }

// This is `start` if the tile is well in sight. Otherwise it pans, and zooms out if it must.
pub fn Sight.frame_showing(self, tile: Tile, start: Frame) -> Frame {
  var frame = start
  for _ in 0..most_zoom_steps {
    frame = @best_pan(tile, frame)
    if @room_round(tile, frame) > 0.0 { break }
    frame = frame.zoomed(zoom_step)
  }

  frame
}

fn Sight.best_pan(self, tile: Tile, start: Frame) -> Frame {
  screen = size_of(@ground)
  box = Frame.around([tile], 0.0)
  spare = screen * start.scale(screen) - box.size
  var best = start, most_room = @room_round(tile, start)
  for place in places {
    if most_room >= ample_room { break }
    frame = Frame { ..start, center: box.center + spare.times(place) }
    room = @room_round(tile, frame)
    if room > most_room { (best, most_room) = (frame, room) }
  }

  best
}

// The pixels from the outline to the nearest cover or edge. It's negative if any of it is hidden.
fn Sight.room_round(self, tile: Tile, frame: Frame) -> F64 {
  scale = frame.scale(size_of(@ground))
  [low, _, high, _] = corners_of(@ground)
  outline = pattern.outline(tile).map(it => (low + high) / 2.0 + (it - frame.center) / scale)
  var room = F64.infinity()
  for corner in outline {
    inset = (corner - low).min(high - corner)
    room = min(room, min(inset.x, inset.y))
  }

  for cover in @covers { room = min(room, gap_between(outline, corners_of(cover))) }
  room - dot_radius / scale
}

// The width of the widest straight strip that runs between two shapes.
fn gap_between(one: [Spot], other: [Spot]) -> F64 {
  var gap = -F64.infinity()
  for facing in facings { gap = max(gap, -reach(one, facing) - reach(other, -facing)) }
  gap
}

fn reach(corners: [Spot], facing: Spot) -> F64 {
  var farthest = -F64.infinity()
  for corner in corners { farthest = max(farthest, corner.dot(facing)) }
  farthest
}

fn size_of(box: Rect) -> Spot { Spot { x: box.width, y: box.height } }

fn corners_of(box: Rect) -> [Spot; 4] {
  low = Spot { x: box.x, y: box.y }
  high = low + size_of(box)
  [low, Spot { x: high.x, y: low.y }, high, Spot { x: low.x, y: high.y }]
}
