import ./kind { Kind }
import ./point { Heading, Side, origin }

type Length = Int where 140 <= it <= 1000
type Span = Int where 200 <= it <= 900
type Offset = Int where -600 <= it <= 600

// The zoom buttons are in one corner, and tall advice in another.
fn sight_of(width: F64, height: F64) -> Sight {
  Sight {
    ground: Rect { x: 256.0, y: 44.0, width, height },
    covers: [
      Rect { x: 216.0 + width, y: 52.0, width: 32.0, height: 104.0 },
      Rect { x: 262.0, y: 14.0 + height, width: 120.0, height: 76.0 },
    ],
  }
}

fn is_in(box: Rect, pixel: Spot, grown_by: F64) -> Bool {
  -grown_by <= pixel.x - box.x <= box.width + grown_by
    and -grown_by <= pixel.y - box.y <= box.height + grown_by
}

// Walks along the outline, and asks that each point has `margin` pixels to spare.
fn is_seen(sight: Sight, tile: Tile, frame: Frame, margin: F64) -> Bool {
  Rect { x, y, width, height } = sight.ground
  zoom = min(width / frame.size.x, height / frame.size.y)
  corners = pattern.outline(tile)
  every i in 0..20 * corners.size {
    point = corners[i / 20].mix(corners[(i / 20 + 1) % corners.size], F64(i % 20) / 20.0)
    pixel = Spot { x: x + width / 2.0, y: y + height / 2.0 } + (point - frame.center) * zoom
    is_in(sight.ground, pixel, -margin) and not sight.covers.any(it => is_in(it, pixel, margin))
  }
}

test "any tile is brought into sight, with no zoom or pan that it doesn't need" (
  kind: Kind,
  heading: Heading,
  screen: (Length, Length),
  size: (Span, Span),
  center: (Offset, Offset),
) {
  tile = Tile(kind, Side { from: origin, heading })
  sight = sight_of(F64(screen.0), F64(screen.1))
  start = Frame {
    center: Spot { x: F64(center.0), y: F64(center.1) },
    size: Spot { x: F64(size.0), y: F64(size.1) },
  }.zoomed(1.0)  // This keeps it within the limits of zooming.

  end = sight.frame_showing(tile, start)
  expect is_seen(sight, tile, end, 0.0) and sight.frame_showing(tile, end) == end
  expect end.size.x >= start.size.x and end.size.y >= start.size.y
  if is_seen(sight, tile, start, 20.0) { expect end == start }
  if end.size == start.size { return }
  for i in 0..41 * 41 {
    other = pattern.center(tile) + Spot { x: F64(i % 41 - 20), y: F64(i / 41 - 20) } * 15.0
    expect not is_seen(sight, tile, Frame { ..start, center: other }, 12.0)
  }
}

test "a decagon that's too large for the ground is zoomed out only until it fits" {
  tile = Tile(:decagon, Side { from: origin, heading: 0 })
  start = Frame { center: Spot.zero(), size: Spot { x: 400.0, y: 200.0 } }

  // With its dots, it's 315 units high.
  expect 314.0 < sight_of(800.0, 224.0).frame_showing(tile, start).size.y < 330.0
}
