// The part of the ground that's in view. A browser fits it to the element, and centers it there.
import ./path
import ./pattern
import ./plane { Spot }
import ./tile { Tile }

pub data Frame { center: Spot, size: Spot }

// The smallest frame that shows all the tiles with `margin` to spare, and is at least `least`
// across.
pub fn Frame.around(tiles: [Tile], margin: F64, least: F64 = 0.0) -> Frame {
  corners = tiles.flat_map(pattern.outline)
  var low = corners.first() else Spot.zero()
  var high = low
  for corner in corners { (low, high) = (low.min(corner), high.max(corner)) }
  Frame { center: (low + high) / 2.0, size: (high - low + 2.0 * margin).map(it => max(it, least)) }
}

pub fn Frame.corner(self) -> Spot { @center - @size / 2.0 }

pub fn Frame.view_box(self) -> Text { "{path.pair(@corner())} {path.pair(@size)}" }

// The drawing's units for each pixel, in an element whose size is `screen`.
fn Frame.scale(self, screen: Spot) -> F64 {
  max(@size.x / max(screen.x, 1.0), @size.y / max(screen.y, 1.0))
}

pub fn Frame.spot_at(self, pixel: Spot, screen: Spot) -> Spot {
  @center + (pixel - screen / 2.0) * @scale(screen)
}
