// The layout on a phone that's held sideways.
import test_tabs { BrowserTab, css, open_blank_tab }
import ./playing { click_each }

with test_tabs

// Every control, and every piece of text that isn't inside one.
const parts = css("button, .tray label, .tray h2, .tray p, .totals li, .advice, .turn-tip")

fn open_phone(has_touch: Bool = true) -> BrowserTab {
  tab = open_blank_tab()
  if has_touch { tab.add_touch_screen() }  // Its buttons are taller.
  tab.set_reduced_motion(true)
  tab.visit("/")
  tab
}

fn expect_apart_and_in_sight(tab: BrowserTab, target: Str, width: Int, height: Int) {
  boxes = tab.bounding_boxes(target)
  for i, box in boxes {
    expect box.x >= 0.0 and box.x + box.width <= F64(width)
    expect box.y >= 0.0 and box.y + box.height <= F64(height)
    expect boxes[..i].filter(other => other.overlaps(box)) == []
  }
}

test "a sideways phone shows the pieces, the tools, the repeats and the totals" {
  (width, height) = each((568, 320), (844, 390))
  tab = open_phone()
  tab.resize(width, height)
  for label in "Lift Trace ×1 ×2 ×5 ×10 Mirror".words() { expect tab.is_visible(label) }
  expect tab.count(css(".piece")) == 5 and tab.count(css(".totals li")) == 4
  expect_apart_and_in_sight(tab, parts, width, height)
}

test "a sideways phone shows a puzzle's stock, its goal and its buttons" {
  (width, height) = each((568, 320), (844, 390))
  tab = open_phone()
  tab.resize(width, height)
  click_each(tab, ["Puzzles", "The dry roses"])
  goal = "Goal: 6 ribbons of water and 11 flower beds"
  for label in ["Lift", "Trace", goal, "Hint", "My courtyard"] { expect tab.is_visible(label) }
  expect tab.count(css(".stock")) == 5 and tab.count(css(".totals li")) == 4
  expect_apart_and_in_sight(tab, parts, width, height)
}

test "on a small sideways phone, the advice stays clear of the zoom buttons" {
  tab = open_phone()
  tab.resize(568, 320)
  expect_apart_and_in_sight(tab, css(".advice, .board button"), 568, 320)
}
