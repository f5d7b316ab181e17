// What's in view. The camera backs away as the courtyard grows, until the player takes it over.
import page
import extra/gestures { Motion }
import ./frame { Frame }
import ./plane { Spot }
import ./sight { Sight }
import ./tile { Tile }
import ./yard

const glide_milliseconds = 350.0

// What can lie over the ground. The last two are Turn, and Lay it or Lift it.
const over_the_ground: List<Text> = [
  ".zoomable-buttons",
  ".advice",
  ".turn-tip",
  "main > footer button",
  "main > footer .primary",
]

pub var shown = whole_courtyard()

// Where the view will come to rest, which is what a command goes by.
var goal = whole_courtyard()
var is_following = true

fn whole_courtyard() -> Frame {
  Frame.around(yard.court.tiles, 130.0, least: 1000.0, wall: yard.wall)
}

pub fn follow(motion: Motion, screen: Spot) {
  glide.stop()
  @is_following = false
  pixel = Spot { x: motion.x, y: motion.y }
  held = @shown.spot_at(pixel - Spot { x: motion.dx, y: motion.dy }, screen)
  @shown = @shown.zoomed(motion.scale).showing_at(held, pixel, screen)
  @goal = @shown
}

pub fn zoom(factor: F64) {
  @is_following = false
  glide(@goal.zoomed(factor))
}

pub fn show_all() {
  @is_following = true
  glide(whole_courtyard())
}

pub fn make_room() {
  if @is_following and not @goal.holds(Frame.around(yard.court.tiles, 40.0, wall: yard.wall)) {
    show_all()
  }
}

// The element shows more than the frame does, unless the two are the same shape.
pub fn is_in_sight(spot: Spot, screen: Spot) -> Bool {
  visible = Frame { ..@shown, size: screen * @shown.scale(screen) }
  visible.holds(Frame { center: spot, size: Spot.zero() })
}

pub fn bring_into_view(spot: Spot) {
  if not @goal.holds(Frame { center: spot, size: Spot.zero() }) {
    glide(Frame { ..@goal, center: spot })
  }
}

// Brings all of a tile's outline into sight, clear of the advice and the buttons.
pub action show_outline(tile: Tile) {
  restart if running

  // The advice may have just changed its size, and in a tiny window the page may have scrolled.
  await next_draw()
  Window.scroll_into_view("ground")
  ground = page.rect("#ground") else panic("the ground isn't on the page")
  covers = over_the_ground.filter_map(selector => page.rect(selector))
  frame = Sight { ground, covers }.frame_showing(tile, @goal)
  if frame != @goal { glide(frame) }
}

action glide(end: Frame) {
  restart if running

  @goal = end
  if not Window.matches_media("(prefers-reduced-motion: reduce)") {
    start = @shown
    started_at = await Window.next_frame()
    loop {
      progress = (await Window.next_frame() - started_at) / glide_milliseconds
      if progress >= 1.0 { break }
      @shown = start.toward(end, 1.0 - (1.0 - progress).powi(3))
    }
  }

  @shown = end
}
