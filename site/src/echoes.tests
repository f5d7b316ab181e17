// Double clicks and double taps whose first half closes a dialog.
import test_tabs { BoundingBox, BrowserTab, css, wait }
import ./plane { Spot }
import ./playing {
  at_center, click_each, click_unmoved, open_desktop, pieces, pivot_mark, rest_mouse, totals,
}

with test_tabs

fn middle_of(box: BoundingBox) -> Spot {
  Spot { x: box.x + box.width / 2.0, y: box.y + box.height / 2.0 }
}

fn place_of(tab: BrowserTab, choice: Str) -> Spot {
  middle_of(tab.bounding_box(css(".choice", text: choice)))
}

fn click(tab: BrowserTab, pixel: Spot) {
  rest_mouse(tab, pixel)
  click_unmoved(tab)
}

fn double_click_with_a_slip(tab: BrowserTab, choice: Str) {
  pixel = place_of(tab, choice)
  click(tab, pixel)
  wait(100ms)
  click(tab, pixel + Spot { x: 1.0, y: 0.0 })
}

test "a double click on a design opens all of it, with the pivot at the center" {
  set_time_limit(120s)
  tab = open_desktop()
  click_each(tab, [each("Lift", "Pivot"), "New"])
  double_click_with_a_slip(tab, "Sun wheel")
  expect totals(tab) == "6 ribbons of water, 41 flower beds, 60 paths, 101 pieces"
  expect pivot_mark(tab) == at_center
}

test "a double click lays nothing on Bare ground, or in a puzzle" {
  set_time_limit(120s)
  tab = open_desktop()
  tab.click("New")
  double_click_with_a_slip(tab, "Bare ground")
  expect pieces(tab) == "0 pieces"
  tab.click("Puzzles")
  double_click_with_a_slip(tab, "The broken basin")
  expect pieces(tab) == "14 pieces" and tab.is_visible(css(".piece", text: "Bow tie 2 left"))
}

type Pointer = mouse | finger

fn press_at(tab: BrowserTab, pointer: Pointer, pixel: Spot) {
  if pointer == :mouse { click(tab, pixel) } else { playing.tap_pixel(tab, pixel) }
}

// The mouse leaves first, since it aims at whatever it's over.
fn all_a_press_could_change(tab: BrowserTab) -> (List<Text?>, Text, Bool) {
  rest_mouse(tab, Spot { x: 2.0, y: 2.0 })
  (playing.all_that_shows(tab), pivot_mark(tab), tab.is_focused("Width"))
}

test "whatever is behind a dialog, the second half of the press that closed it leaves that alone" {
  set_time_limit(120s)
  (pointer, tool, slip) = each(
    (Pointer.mouse, "Lift", 1.0),
    (Pointer.mouse, "Pivot", 0.0),
    (Pointer.finger, "Lift", 12.0),
  )

  tab = playing.open_walled(:lone_star, :round(6))
  tab.set_reduced_motion(true)
  tab.set_frame_rate(5)
  click_each(tab, [tool, "Zoom in", "Zoom in"])
  (before, width_field) = (all_a_press_could_change(tab), tab.bounding_box("Width"))
  controls = tab.bounding_boxes(css("button, input")).map(middle_of)
  step_up = middle_of(width_field) + Spot { x: width_field.width / 2.0 - 18.0, y: -4.0 }
  tab.press("w")
  box = tab.bounding_box(css("dialog"))
  on_the_board = [
    middle_of(tab.bounding_box("Close")),
    Spot { x: box.x + box.width + 40.0, y: box.y + 80.0 },
  ]
  tab.press("escape")
  for i, pixel in controls + on_the_board + [step_up] {
    tab.press("w")
    press_at(tab, pointer, pixel)
    wait([100ms, 450ms][i % 2])
    press_at(tab, pointer, pixel + Spot { x: 0.0, y: -slip })
    expect (pixel, all_a_press_could_change(tab)) == (pixel, before)
    wait(1s)
  }
}

test "a press elsewhere, or a second later, works as usual" {
  set_time_limit(120s)
  (pointer, is_later) = (each(Pointer.all), each(false, true))
  tab = open_desktop()
  tab.click("New")
  pixel = place_of(tab, "Bare ground")
  press_at(tab, pointer, pixel)
  wait(if is_later { 1s } else { 100ms })
  press_at(tab, pointer, pixel + Spot { x: if is_later { 1.0 } else { 50.0 }, y: 0.0 })
  expect if pointer == :mouse { pieces(tab) == "1 piece" } else { tab.is_visible("Lay it") }
}
