// What's in view. The camera backs away as the courtyard grows, until the player takes it over.
import extra/gestures { Motion }
import ./frame { Frame }
import ./plane { Spot }
import ./yard

const glide_milliseconds = 350.0

pub var shown = whole_courtyard()

// Where the view will come to rest, which is what a command goes by.
var goal = whole_courtyard()
var is_following = true

fn whole_courtyard() -> Frame { Frame.around(yard.court.tiles, 130.0, least: 1000.0) }

pub fn follow(motion: Motion, screen: Spot) {
  glide.stop()
  @is_following = false
  pixel = Spot { x: motion.x, y: motion.y }
  held = @shown.spot_at(pixel - Spot { x: motion.dx, y: motion.dy }, screen)
  @shown = @shown.zoomed(motion.scale).showing_at(held, pixel, screen)
  @goal = @shown
}

pub fn zoom(factor: F64) {
  @is_following = false
  glide(@goal.zoomed(factor))
}

pub fn show_all() {
  @is_following = true
  glide(whole_courtyard())
}

pub fn make_room() {
  if @is_following and not @goal.holds(Frame.around(yard.court.tiles, 40.0)) { show_all() }
}

pub fn bring_into_view(spot: Spot) {
  if not @goal.holds(Frame { center: spot, size: Spot.zero() }) {
    glide(Frame { ..@goal, center: spot })
  }
}

action glide(end: Frame) {
  restart if running

  @goal = end
  if not Window.matches_media("(prefers-reduced-motion: reduce)") {
    start = @shown
    started_at = await Window.next_frame()
    loop {
      progress = (await Window.next_frame() - started_at) / glide_milliseconds
      if progress >= 1.0 { break }
      @shown = start.toward(end, 1.0 - (1.0 - progress).powi(3))
    }
  }

  @shown = end
}
