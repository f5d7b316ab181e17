// Turns the mouse and the fingers into aiming, laying, panning and zooming.
import page
import extra/gestures
import ./aim
import ./camera
import ./hand
import ./plane { Spot }

var on_ground = gestures.Pointers.new()
var from_tray = gestures.Pointers.new()
var clicks = gestures.Taps.new()
var pivot_taps = gestures.Taps.new()

fn screen_of(event: PointerEvent) -> Spot { Spot { x: event.width, y: event.height } }

fn place_of(event: PointerEvent) -> Spot { Spot { x: event.client_x, y: event.client_y } }

// The spot on the ground that's at this place in the window, if the ground is there at all.
fn spot_under(place: Spot) -> Spot? {
  box = try page.rect("#ground")
  pixel = place - Spot { x: box.x, y: box.y }
  if not (0.0 <= pixel.x <= box.width and 0.0 <= pixel.y <= box.height) { return none }
  camera.shown.spot_at(pixel, Spot { x: box.width, y: box.height })
}

pub fn locate(event: PointerEvent) {
  if not event.touch { aim.locate_mouse(place_of(event)) }
}

fn aim_under(event: PointerEvent) {
  locate(event)
  hand.aim_at(spot_under(place_of(event)), if event.touch { :finger_drag } else { :hover })
}

fn follow_the_view() {
  if aim.is_under_mouse and aim.mouse is some(place) { hand.follow(spot_under(place)) }
}

task follow_the_camera {
  restart on camera.shown

  follow_the_view()
}

// The ground also moves when the window is resized or scrolled.
task follow_the_ground {
  run while aim.is_under_mouse

  await page.watch_rect("#ground", _ => follow_the_view())
}

// On a Mac, a click with Ctrl held is a right click, and its release may never be reported.
fn is_main_button(event: PointerEvent) -> Bool { event.button == 0 and not event.ctrl }

// A finger can't hover, and nor can every pen.
fn is_by_touch(event: PointerEvent) -> Bool { event.touch or event.pen }

pub fn press(event: PointerEvent) {
  // The mouse may not have moved since a dialog closed, or since the keys had the aim.
  if aim.is_free and not is_by_touch(event) { aim_under(event) }
  if is_main_button(event) { @on_ground.press(event) } else { hand.turn() }
}

pub fn move(event: PointerEvent) {
  if @on_ground.move(event) is some(motion) {
    locate(event)
    camera.follow(motion, screen_of(event))
  } else if not event.touch and @on_ground.count() == 0 {
    aim_under(event)
  }
}

pub fn release(event: PointerEvent) {
  if not @on_ground.lift(event) { return }
  spot = spot_under(place_of(event)) else return
  match hand.held {
    :pivot => choose_pivot(spot, event)
    _ if is_by_touch(event) => tap(spot)
    :trace => aim_under(event)
    :piece(_) | :lift => click(event)
  }
}

// This has nothing to show first. The second of a double tap would put the pivot back.
fn choose_pivot(spot: Spot, event: PointerEvent) {
  if @pivot_taps.is_double(event) { return }
  hand.aim_at(spot, :unpinning)
  hand.use()
}

// One tap shows the move, and a second makes it.
fn tap(spot: Spot) {
  if hand.is_poised_at(spot) { hand.use() } else { hand.aim_at(spot, :tap) }
}

// The view may have left a pinned aim out of sight, and then a click only aims afresh.
fn click(event: PointerEvent) {
  if @clicks.is_double(event) { return }
  is_hidden = aim.target is some(spot) and not camera.is_in_sight(spot, screen_of(event))
  if is_hidden { aim_under(event) } else { hand.use() }
}

pub fn leave() {
  aim.locate_mouse(none)
  if aim.is_pinned { aim.note(:mouse_leaving) } else { hand.aim_at(none, :mouse_leaving) }
}

pub fn cancel(event: PointerEvent) {
  @on_ground.cancel(event)
  @from_tray.cancel(event)
  leave()
}

pub fn wheel(event: PointerEvent) {
  locate(event)
  aim.note(:zoom)
  camera.follow(gestures.wheel(event, always_zooms: true), screen_of(event))
}

// These three drag a piece out of the tray.
pub fn grab(event: PointerEvent) {
  if is_main_button(event) { @from_tray.press(event) }
}

pub fn carry(tool: hand.Tool, event: PointerEvent) {
  if @from_tray.move(event) is none { return }
  hand.pick_up(tool)
  aim_under(event)
}

pub fn drop(event: PointerEvent) {
  aim.locate_mouse(none)  // If it's over the ground, it's about to enter.
  was_held = @from_tray.count() > 0
  was_tap = @from_tray.lift(event)
  if was_held and not was_tap and not aim.is_pinned { hand.use() }
}
