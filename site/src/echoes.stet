// The second half of a double click or tap is an echo if the first half closed a dialog. It's
// dropped before it reaches whatever was behind.
import browser
import ./plane { Spot, distance }

// Most systems allow this long for a double click. The slip is in pixels, and suits a finger.
const double_press_time = 500ms
const widest_slip = 25.0

var recent_press_in_dialog: Spot? = none
var is_echo = false

pub fn listen() {
  window.on_pointerdown(event => begin_press(event), capture: true)
  window.on_pointerup(event => end_press(event), capture: true)

  // These are what move the focus, step a number and press a button. A key's click has no count.
  window.on_mousedown(event => drop_if_echo(event), capture: true)
  window.on_touchend(event => drop_if_echo(event), capture: true)
  window.on_click(event => if event.detail > 0 { drop_if_echo(event) }, capture: true)
}

fn pixel_of(event: MouseEvent) -> Spot { Spot { x: event.client_x, y: event.client_y } }

fn is_in_dialog(event: Event) -> Bool { event.target_element?.closest("dialog") is not none }

// An open dialog gets every press, so one that lands anywhere else comes after it has closed.
fn begin_press(event: MouseEvent) {
  @is_echo = not is_in_dialog(event)
    and @recent_press_in_dialog is some(first)
    and distance(pixel_of(event), first) <= widest_slip
  if not @is_echo { @recent_press_in_dialog = none }
  drop_if_echo(event)
}

fn end_press(event: MouseEvent) {
  if is_in_dialog(event) { remember(pixel_of(event)) }
  drop_if_echo(event)
}

// A new courtyard can take a while to draw, and an echo waits its turn, so the time runs from then.
action remember(pixel: Spot) {
  restart if running

  @recent_press_in_dialog = pixel
  _ = await Window.next_frame()
  await sleep(double_press_time)
  @recent_press_in_dialog = none
}

fn drop_if_echo(event: Event) {
  if not @is_echo { return }
  event.prevent_default()
  event.stop_propagation()
}
