// Double clicks and double taps whose first half closes a dialog.
import test_tabs { BoundingBox, BrowserTab, css, open_tab, wait }
import ./plane { Spot }
import ./playing { click_each, click_unmoved, pieces, pivot_mark, rest_mouse, totals }

with test_tabs

fn open_desktop() -> BrowserTab {
  tab = open_tab("/")
  tab.set_reduced_motion(true)
  tab.resize(1280, 900)
  tab
}

fn middle_of(box: BoundingBox) -> Spot {
  Spot { x: box.x + box.width / 2.0, y: box.y + box.height / 2.0 }
}

fn place_of(tab: BrowserTab, choice: Str) -> Spot {
  middle_of(tab.bounding_box(css(".choice", text: choice)))
}

fn click(tab: BrowserTab, pixel: Spot) {
  rest_mouse(tab, pixel)
  click_unmoved(tab)
}

fn double_click_with_a_slip(tab: BrowserTab, choice: Str) {
  pixel = place_of(tab, choice)
  click(tab, pixel)
  wait(100ms)
  click(tab, pixel + Spot { x: 1.0, y: 0.0 })
}

test "a double click on a design opens all of it, with the pivot at the center" {
  set_time_limit(120s)
  tab = open_desktop()
  click_each(tab, [each("Lift", "Pivot"), "New"])
  double_click_with_a_slip(tab, "Sun wheel")
  expect totals(tab) == "6 ribbons of water, 41 flower beds, 60 paths, 101 pieces"
  expect pivot_mark(tab) == "0.00 0.00"
}

test "a double click lays nothing on Bare ground, or in a puzzle" {
  set_time_limit(120s)
  tab = open_desktop()
  tab.click("New")
  double_click_with_a_slip(tab, "Bare ground")
  expect pieces(tab) == "0 pieces"
  tab.click("Puzzles")
  double_click_with_a_slip(tab, "The broken basin")
  expect pieces(tab) == "14 pieces" and tab.is_visible(css(".piece", text: "Bow tie 2 left"))
}
