// Turns the mouse and the fingers into aiming, laying, panning and zooming.
import page
import extra/gestures
import ./camera
import ./hand
import ./plane { Spot }

var on_ground = gestures.Pointers.new()
var from_tray = gestures.Pointers.new()
var clicks = gestures.Taps.new()
var pivot_taps = gestures.Taps.new()

fn screen_of(event: PointerEvent) -> Spot { Spot { x: event.width, y: event.height } }

// The spot on the ground that the pointer is over, if it's over the ground at all.
fn spot_under(event: PointerEvent) -> Spot? {
  box = try page.rect("#ground")
  pixel = Spot { x: event.client_x - box.x, y: event.client_y - box.y }
  if not (0.0 <= pixel.x <= box.width and 0.0 <= pixel.y <= box.height) { return none }
  camera.shown.spot_at(pixel, Spot { x: box.width, y: box.height })
}

// On a Mac, a click with Ctrl held is a right click, and its release may never be reported.
fn is_main_button(event: PointerEvent) -> Bool { event.button == 0 and not event.ctrl }

pub fn press(event: PointerEvent) {
  if is_main_button(event) { @on_ground.press(event) } else { hand.turn() }
}

pub fn move(event: PointerEvent) {
  if @on_ground.move(event) is some(motion) {
    camera.follow(motion, screen_of(event))
  } else if not event.touch and @on_ground.count() == 0 {
    hand.aim(spot_under(event))
  }
}

// A finger can't hover, and nor can every pen, so one tap shows the move and a second makes it.
pub fn release(event: PointerEvent) {
  if not @on_ground.lift(event) { return }
  spot = spot_under(event) else return
  if hand.held == :pivot {
    // This has nothing to show first. The second of a double tap would put the pivot back.
    if @pivot_taps.is_double(event) { return }
    hand.aim(spot)
    hand.use()
  } else if event.touch or event.pen {
    if hand.is_poised_at(spot) { hand.use() } else { hand.pin(spot) }
  } else if not @clicks.is_double(event) {
    hand.use()
  }
}

pub fn leave() {
  if not hand.is_pinned { hand.aim(none) }
}

pub fn cancel(event: PointerEvent) {
  @on_ground.cancel(event)
  @from_tray.cancel(event)
  leave()
}

pub fn wheel(event: PointerEvent) {
  camera.follow(gestures.wheel(event, always_zooms: true), screen_of(event))
}

// These three drag a piece out of the tray.
pub fn grab(event: PointerEvent) {
  if is_main_button(event) { @from_tray.press(event) }
}

pub fn carry(tool: hand.Tool, event: PointerEvent) {
  if @from_tray.move(event) is none { return }
  hand.pick_up(tool)
  hand.aim(spot_under(event))
}

pub fn drop(event: PointerEvent) {
  was_held = @from_tray.count() > 0
  was_tap = @from_tray.lift(event)
  if was_held and not was_tap and not hand.is_pinned { hand.use() }
}
