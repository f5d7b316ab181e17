// The part of the ground that's in view. A browser fits it to the element, and centers it there.
import ./masonry
import ./path
import ./pattern
import ./plane { Spot }
import ./tile { Tile }
import ./wall { Wall }

// The limits of zooming, as the longer side of the frame.
const narrowest = 400.0
const widest = 20_000.0

pub data Frame { center: Spot, size: Spot }

// The smallest frame that shows all the tiles and the wall with `margin` to spare, and is at least
// `least` across.
pub fn Frame.around(tiles: [Tile], margin: F64, least: F64 = 0.0, wall: Wall = :unwalled) -> Frame {
  corners = tiles.flat_map(pattern.outline) + masonry.extent(wall)
  var low = corners.first() else Spot.zero()
  var high = low
  for corner in corners { (low, high) = (low.min(corner), high.max(corner)) }
  Frame { center: (low + high) / 2.0, size: (high - low + 2.0 * margin).map(it => max(it, least)) }
}

// The same, for a picture that's cut off at the wall.
pub fn Frame.cut_off(tiles: [Tile], wall: Wall, margin: F64, least: F64 = 0.0) -> Frame {
  Frame.around(if wall == :unwalled { tiles } else { [] }, margin, least: least, wall: wall)
}

pub fn Frame.corner(self) -> Spot { @center - @size / 2.0 }

pub fn Frame.view_box(self) -> Text { "{path.pair(@corner())} {path.pair(@size)}" }

// The drawing's units for each pixel, in an element whose size is `screen`.
pub fn Frame.scale(self, screen: Spot) -> F64 {
  max(@size.x / max(screen.x, 1.0), @size.y / max(screen.y, 1.0))
}

pub fn Frame.spot_at(self, pixel: Spot, screen: Spot) -> Spot {
  @center + (pixel - screen / 2.0) * @scale(screen)
}

pub fn Frame.holds(self, other: Frame) -> Bool {
  slack = (@size - other.size) / 2.0 - (@center - other.center).abs()
  slack.x >= 0.0 and slack.y >= 0.0
}

pub fn Frame.toward(self, other: Frame, share: F64) -> Frame {
  Frame { center: @center.mix(other.center, share), size: @size.mix(other.size, share) }
}

fn Frame.span(self) -> F64 { max(@size.x, @size.y) }

pub fn Frame.can_zoom_in(self) -> Bool { @span() > narrowest + 1.0 }

// Zooms about the frame's center, as far as the limits allow. Show all may have gone past them.
pub fn Frame.zoomed(self, factor: F64) -> Frame {
  span = (@span() / factor).clamp(narrowest, max(widest, @span()))
  Frame { ..self, size: @size * (span / @span()) }
}

// Pans so that `spot` is drawn at `pixel`.
pub fn Frame.showing_at(self, spot: Spot, pixel: Spot, screen: Spot) -> Frame {
  Frame { ..self, center: @center + spot - @spot_at(pixel, screen) }
}
