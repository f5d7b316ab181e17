// Turns the mouse and the fingers into aiming, laying, panning and zooming.
import page
import extra/gestures
import ./camera
import ./frame { Frame }
import ./hand
import ./plane { Spot }

var on_ground = gestures.Pointers.new()
var from_tray = gestures.Pointers.new()
var clicks = gestures.Taps.new()
var pivot_taps = gestures.Taps.new()

// Where the mouse is in the window, while it's over the ground or carries a piece.
var mouse: Spot? = none

// The mouse takes the aim when it moves or clicks, or at a zoom, and keeps it until it leaves or
// the arrows or a finger take over. Being left over the ground by a dialog isn't enough.
var has_taken_aim = false
live is_mouse_aiming = @mouse is not none and @has_taken_aim and not hand.is_pinned

fn screen_of(event: PointerEvent) -> Spot { Spot { x: event.width, y: event.height } }

fn place_of(event: PointerEvent) -> Spot { Spot { x: event.client_x, y: event.client_y } }

// The spot on the ground that's at this place in the window, if the ground is there at all.
fn spot_under(place: Spot) -> Spot? {
  box = try page.rect("#ground")
  pixel = place - Spot { x: box.x, y: box.y }
  if not (0.0 <= pixel.x <= box.width and 0.0 <= pixel.y <= box.height) { return none }
  camera.shown.spot_at(pixel, Spot { x: box.width, y: box.height })
}

pub fn locate(event: PointerEvent) {
  if not event.touch { @mouse = place_of(event) }
}

fn aim(event: PointerEvent) {
  locate(event)
  @has_taken_aim = not event.touch
  hand.aim(spot_under(place_of(event)))
}

pub fn give_aim_to_mouse() { @has_taken_aim = not hand.is_pinned }

pub fn take_aim_from_mouse() { @has_taken_aim = false }

fn follow_the_view() {
  if @is_mouse_aiming and @mouse is some(place) { hand.follow(spot_under(place)) }
}

task follow_the_camera {
  restart on camera.shown

  follow_the_view()
}

// The ground also moves when the window is resized or scrolled.
task follow_the_ground {
  run while @is_mouse_aiming

  await page.watch_rect("#ground", _ => follow_the_view())
}

// On a Mac, a click with Ctrl held is a right click, and its release may never be reported.
fn is_main_button(event: PointerEvent) -> Bool { event.button == 0 and not event.ctrl }

pub fn press(event: PointerEvent) {
  // The mouse may not have moved since a dialog closed, or since the keys had the aim.
  if not (event.touch or event.pen or @has_taken_aim or hand.is_pinned) { aim(event) }
  if is_main_button(event) { @on_ground.press(event) } else { hand.turn() }
}

pub fn move(event: PointerEvent) {
  if @on_ground.move(event) is some(motion) {
    locate(event)
    camera.follow(motion, screen_of(event))
  } else if not event.touch and @on_ground.count() == 0 {
    aim(event)
  }
}

// A finger can't hover, and nor can every pen, so one tap shows the move and a second makes it.
pub fn release(event: PointerEvent) {
  if not @on_ground.lift(event) { return }
  spot = spot_under(place_of(event)) else return
  if hand.held == :pivot {
    // This has nothing to show first. The second of a double tap would put the pivot back.
    if @pivot_taps.is_double(event) { return }
    hand.aim(spot)
    hand.use()
  } else if event.touch or event.pen {
    if hand.is_poised_at(spot) { hand.use() } else { hand.pin(spot) }
  } else if hand.held == :trace {
    aim(event)
  } else if not @clicks.is_double(event) {
    // The view may have left the arrows' aim, or a finger's, out of sight.
    screen = screen_of(event)
    in_sight = Frame { ..camera.shown, size: screen * camera.shown.scale(screen) }
    if hand.is_aimed_outside(in_sight) { aim(event) } else { hand.use() }
  }
}

pub fn leave() {
  @mouse = none
  take_aim_from_mouse()
  if not hand.is_pinned { hand.aim(none) }
}

pub fn cancel(event: PointerEvent) {
  @on_ground.cancel(event)
  @from_tray.cancel(event)
  leave()
}

pub fn wheel(event: PointerEvent) {
  locate(event)
  give_aim_to_mouse()
  camera.follow(gestures.wheel(event, always_zooms: true), screen_of(event))
}

// These three drag a piece out of the tray.
pub fn grab(event: PointerEvent) {
  if is_main_button(event) { @from_tray.press(event) }
}

pub fn carry(tool: hand.Tool, event: PointerEvent) {
  if @from_tray.move(event) is none { return }
  hand.pick_up(tool)
  aim(event)
}

pub fn drop(event: PointerEvent) {
  @mouse = none  // If it's over the ground, it's about to enter.
  was_held = @from_tray.count() > 0
  was_tap = @from_tray.lift(event)
  if was_held and not was_tap and not hand.is_pinned { hand.use() }
}
