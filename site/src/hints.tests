// Where a hint's outline is on the screen.
import random
import test_tabs { BoundingBox, BrowserTab, css, wait }
import ./plane { Spot }
import ./playing { advice, click_each, ground, open_sized, outlined, pieces, view_box }
import ./survey

with test_tabs

fn begin(title: Str, width: Int, height: Int) -> BrowserTab {
  tab = open_sized(width, height)
  click_each(tab, ["Puzzles", title])
  tab
}

// The outline's corners, in the window's pixels.
fn hinted_corners(tab: BrowserTab) -> List<Spot> {
  [left, top, width, height] = view_box(tab) else panic("it's not a view box")
  box = tab.bounding_box(ground)
  scale = min(box.width / width, box.height / height)
  middle = Spot { x: box.x + box.width / 2.0, y: box.y + box.height / 2.0 }
  center = Spot { x: left + width / 2.0, y: top + height / 2.0 }
  shape = outlined(tab, ".hinted")[0]
  List.filled_by(shape.size, i => middle + (survey.corner_at(shape, i) - center) * scale)
}

fn is_in(box: BoundingBox, pixel: Spot) -> Bool {
  box.x <= pixel.x <= box.x + box.width and box.y <= pixel.y <= box.y + box.height
}

// Ten points along each side of the outline, and whether each can be seen.
fn sightings(tab: BrowserTab) -> List<Bool> {
  (corners, board) = (hinted_corners(tab), tab.bounding_box(ground))
  covers = tab.bounding_boxes(css("button, .advice, .turn-tip"))
  List.filled_by(10 * corners.size, i => {
    pixel = corners[i / 10].mix(corners[(i / 10 + 1) % corners.size], F64(i % 10) / 10.0)
    pixel.y >= 0.0 and is_in(board, pixel) and not covers.any(cover => is_in(cover, pixel))
  })
}

fn is_all_in_sight(tab: BrowserTab) -> Bool { not sightings(tab).has(false) }

fn pan(tab: BrowserTab, x: F64, y: F64) {
  tab.point_at(css(".board"), 20.0, 100.0)
  tab.pointer_down()
  tab.point_at(css(".board"), 20.0 + x, 100.0 + y)
  tab.pointer_up()
}

test "Hint brings its outline into sight, and again after a pan" {
  set_time_limit(120s)
  tab = begin("A single thread", 390, 800)
  for _ in 0..4 { tab.click("Zoom in") }
  tab.set_reduced_motion(false)
  tab.set_frame_rate(5)
  for _ in 0..2 {
    tab.click("Hint")
    wait(1s)
    expect advice(tab) == "Try a long hexagon in the dotted outline."
    expect hinted_corners(tab).size == 6 and is_all_in_sight(tab)
    expect pieces(tab) == "47 pieces" and tab.is_disabled("Undo")
    pan(tab, 350.0, 0.0)
    expect not sightings(tab).has(true)
  }
}

test "Hint leaves the view still if its outline is well in sight" {
  tab = begin("A single thread", 1280, 800)
  before = view_box(tab)
  tab.click("Hint")
  expect view_box(tab) == before and is_all_in_sight(tab)
}

test "wherever the view is, Hint shows all of its outline, and doesn't zoom in" {
  set_time_limit(120s)

  // The last window is so small that the page scrolls.
  (width, height) = each((390, 800), (568, 320), (1280, 800), (480, 256))
  tab = begin("The dry roses", width, height)
  is_to_lift = each(false, true)
  if is_to_lift { playing.press_each(tab, "1 down enter") }  // A decagon is the largest.
  var dice = random.new(u64(width))
  for _ in 0..6 {
    tab.press("+")
    pan(tab, F64(dice.below(270)), F64(dice.below(240) - 90))

    // An aim adds buttons, which push the advice up over the ground.
    tab.press(["escape", "up", "down"][dice.below(3)])
    before = view_box(tab)
    tab.click("Hint")
    after = view_box(tab)
    expect advice(tab).starts_with(if is_to_lift { "Try lifting the decagon" } else { "Try a bow" })
    expect is_all_in_sight(tab) and after[2] >= before[2] and after[3] >= before[3]
    tab.click("Hint")
    expect view_box(tab) == after
  }
}
