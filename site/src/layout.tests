// That everything shows and nothing covers anything, on phones either way up and on desktops.
import test_tabs { BrowserTab, css, open_blank_tab, open_tab }
import ./plan
import ./playing {
  advice, click_each, ground, let_pave_finish, open_walled, open_with_rhombuses, outlined,
  press_each, solve_the_basin, store_plan,
}
import ./puzzle { Puzzle }
import ./samples
import ./survey

with test_tabs

// Every control, and every piece of text that isn't inside one.
const parts = css("button, .tray label, .tray h2, .tray p, .totals li, .advice, .turn-tip")

fn open_phone(has_touch: Bool = true) -> BrowserTab {
  tab = open_blank_tab()
  if has_touch { tab.add_touch_screen() }  // Its buttons are taller.
  tab.set_reduced_motion(true)
  tab.visit("/")
  tab
}

fn expect_apart_and_in_sight(tab: BrowserTab, target: Str, width: Int, height: Int) {
  boxes = tab.bounding_boxes(target)
  for i, box in boxes {
    expect box.x >= 0.0 and box.x + box.width <= F64(width)
    expect box.y >= 0.0 and box.y + box.height <= F64(height)
    expect boxes[..i].filter(other => other.overlaps(box)) == []
  }
}

test "a sideways phone shows the pieces, the tools, the repeats and the totals" {
  (width, height) = each((568, 320), (844, 390))
  tab = open_phone()
  tab.resize(width, height)
  for label in "Lift Trace Pivot ×1 ×2 ×5 ×10 Mirror".words() { expect tab.is_visible(label) }
  expect tab.count(css(".piece")) == 5 and tab.count(css(".totals li")) == 4
  expect_apart_and_in_sight(tab, parts, width, height)
}

test "a sideways phone shows a puzzle's stock, its goal and its buttons" {
  (width, height) = each((568, 320), (844, 390))
  tab = open_phone()
  tab.resize(width, height)
  click_each(tab, ["Puzzles", "The dry roses"])
  goal = "Goal: 6 ribbons of water and 11 flower beds"
  for label in ["Lift", "Trace", goal, "Hint", "My courtyard"] { expect tab.is_visible(label) }
  expect tab.count(css(".stock")) == 5 and tab.count(css(".totals li")) == 4
  expect_apart_and_in_sight(tab, parts, width, height)
}

test "on a small sideways phone, the advice stays clear of the zoom buttons" {
  tab = open_phone()
  tab.resize(568, 320)
  expect_apart_and_in_sight(tab, css(".advice, .board button"), 568, 320)
}

type Scene = first_visit | turning | longest_advice | in_puzzle(Puzzle) | solved

// Returns the words that have to show, besides those of the pieces, the tools and the totals.
fn set_scene(tab: BrowserTab, scene: Scene) -> List<Text> {
  match scene {
    :first_visit => ["Pivot", "×1", "×2", "×5", "×10", "Mirror"]
    :turning => {
      click_each(tab, ["New", "Bare ground", "×10", "Bow tie"])
      ["Mirror"]
    }
    :longest_advice => {
      store_plan(tab, samples.star_and_rhombuses(597))
      tab.click("×10")
      press_each(tab, "3 up")
      expect playing.advice(tab).ends_with("Try fewer repeats.")
      ["Turn", "Lay it"]
    }
    :in_puzzle(choice) => {
      click_each(tab, ["Puzzles", choice.title])
      tab.press("up")
      tab.click("Hint")
      [css(".goal"), "Hint", "My courtyard"]
    }
    :solved => {
      solve_the_basin(tab)
      ["Solved! The water runs again.", css(".goal"), "Next puzzle", "My courtyard"]
    }
  }
}

test "at any sideways size, whatever is going on, all of it shows and nothing covers anything" {
  set_time_limit(120s)
  has_touch = each(true, false)
  tab = open_phone(has_touch: has_touch)
  scene = each(Scene.first_visit, :turning, :longest_advice, :in_puzzle(:dry_roses), :solved)
  wanted = set_scene(tab, scene) + ["Lift", "Trace"]

  // The tray is wider from 705 pixels on.
  for width in [568, 704, 705, 844] {
    for height in [320, 360, 390] {
      tab.resize(width, height)
      if scene == :turning {
        tab.point_at(playing.ground, 0.0, 0.0)
        expect tab.is_visible(css(".turn-tip"))
      }

      expect wanted.filter(it => not tab.is_visible(it)) == []
      expect tab.count(css(".piece svg")) == 5 and tab.count(css(".totals li")) == 4
      expect_apart_and_in_sight(tab, parts, width, height)
      expect_apart_and_in_sight(tab, css(".piece > *"), width, height)
      expect not tab.overflows_horizontally(css("html, .tray, .tray button, .totals li, .advice"))
      board = tab.bounding_box(playing.ground)
      expect board.width >= F64(width - if width < 705 { 256 } else { 320 })
      expect board.height >= F64(height - if has_touch { 108 } else { 96 })
    }
  }
}

test "on a phone either way up, a wall can be set and paved, and nothing covers anything" {
  set_time_limit(120s)
  (width, height) = each((568, 320), (844, 390), (390, 800))
  tab = open_phone(has_touch: each(true, false))
  tab.resize(width, height)
  click_each(tab, ["Wall", "Oblong"])
  for (label, size) in [("Width", "13"), ("Height", "10")] { playing.set_span(tab, label, size) }
  expect_apart_and_in_sight(tab, css("dialog :is(h2, button, label, p)"), width, height)
  tab.click("Close")
  expect tab.is_visible("0 dead ends")
  expect_apart_and_in_sight(tab, parts, width, height)

  tab.click("Pave")
  expect tab.is_visible("Paving…")
  expect_apart_and_in_sight(tab, parts, width, height)
  let_pave_finish()
  expect tab.is_visible("Finished")
  expect_apart_and_in_sight(tab, parts, width, height)

  store_plan(tab, plan.write(samples.jumble(2, 400).with_wall(:round(30))))
  tab.click("Pave")
  expect playing.advice(tab).starts_with("No piece fits") and playing.marks(tab).size > 9
  expect_apart_and_in_sight(tab, parts, width, height)
  expect not tab.overflows_horizontally(css("html, .tray, .tray button, .standing, .advice"))

  // This advice has two warnings, and both buttons beside it.
  click_each(tab, ["New", "Lone star", "Wall", "Round", "Close"])
  press_each(tab, "4 up")
  expect playing.advice(tab) == "It fits, but 10 copies have no room. It leaves 20 new dead ends."
  expect_apart_and_in_sight(tab, parts, width, height)
}

test "on a phone either way up, a tap moves the pivot, and nothing covers its mark or anything else" {
  set_time_limit(120s)
  (width, height) = each((568, 320), (844, 390), (390, 800))
  tab = open_phone()
  tab.resize(width, height)
  tab.tap("Pivot")
  expect_apart_and_in_sight(tab, parts, width, height)
  playing.tap_at(tab, 290.0, -100.0)
  expect playing.pivot_mark(tab) == "292.71 -95.11"
  expect_apart_and_in_sight(tab, parts, width, height)

  // The box leaves out the mark's strokes.
  dot = tab.bounding_box(css(".pivot-mark"))
  mark = test_tabs.BoundingBox { x: dot.x - 11.0, y: dot.y - 11.0, width: 22.0, height: 22.0 }
  expect tab.bounding_box(playing.ground).overlaps(mark)
  expect not tab.bounding_boxes(parts).any(box => box.overlaps(mark))

  // These are the longest things that the advice says about the pivot.
  click_each(tab, ["New", "Bare ground", "Long hexagon"])
  press_each(tab, "up enter v up enter")
  expect playing.advice(tab).ends_with("that long hexagon.")
  expect_apart_and_in_sight(tab, parts, width, height)
  tab.press("escape")
  expect playing.advice(tab).contains("bare ground")
  expect_apart_and_in_sight(tab, parts, width, height)
  expect not tab.overflows_horizontally(css("html, .tray, .tray button, .advice"))
}

test "at any size, all the advice about copies that can't join up shows, and covers no control" {
  set_time_limit(120s)
  has_touch = each(true, false)
  tab = open_phone(has_touch: has_touch)
  (laid, buttons, keys, said) = each(
    ("p1:0,0,0,0", "×2 Mirror", "1 down down", "1 copy can't join up. Try ×5."),
    (
      "p1:0,0,0,0",
      "×10 Mirror",
      "1 down down",
      "3 copies have no room, and 5 can't join up. Try ×5.",
    ),
    (
      "wall:12 b1:0,0,0,0 p5:-1,0,0,0",
      "×10",
      "3 up left",
      "2 copies have no room, and 16 can't join up. Try ×2 without Mirror. It leaves 6 new dead ends.",
    ),
  )

  store_plan(tab, laid)
  click_each(tab, buttons.words().list())
  press_each(tab, "v right right enter {keys}")
  expect playing.advice(tab) == "It fits, but {said}"
  aimed = outlined(tab, ".piece-outline")[0]
  at = survey.corner_at(aimed, 0)
    .mix(survey.corner_at(aimed, 1), 0.5)
    .mix(survey.corner_at(aimed, 3), 0.1)
  for (width, height) in [
    (568, 320), (844, 390), (390, 800), (320, 640), (640, 600), (832, 600), (929, 600), (1024, 600),
    (1280, 800),
  ] {
    tab.resize(width, height)

    // A mouse's aim has no buttons beside it.
    if not has_touch { tab.point_at(playing.ground, at.x, at.y) }
    expect playing.advice(tab).contains("can't join up")
    line = tab.bounding_box(css(".advice"))
    expect_apart_and_in_sight(
      tab,
      css(".advice, main button, .toolbar button, .turn-tip"),
      width,
      height,
    )
    expect not line.overlaps(tab.bounding_box(css(".tray")))
    expect not tab.overflows_horizontally(css("html, .advice"))
  }
}

test "a small phone that's held sideways still shows the ground" {
  tab = open_tab("/")
  tab.resize(568, 320)
  expect tab.bounding_box(ground).height >= 150.0
}

test "in a window of any shape, there's ground to play on and nothing covers the controls" {
  set_time_limit(120s)
  tab = playing.start("Lone star")
  if each(false, true) { click_each(tab, ["Puzzles", "The fallen star"]) }

  tab.point_at(css("h1"), 2.0, 2.0)

  // These lie on either side of each width at which the layout changes.
  for width in [320, 352, 353, 390, 544, 545, 640, 641, 704, 705, 832, 833, 928, 929, 1280] {
    for height in [256, 320, 480, 568, 900] {
      tab.resize(width, height)
      board = tab.bounding_box(css(".board"))
      expect board.width >= 280.0 and board.height >= 140.0
      expect not tab.overflows_horizontally(css("html, .tray"))
      others = tab.bounding_boxes(css("h1, .tray, .board"))
      for button in tab.bounding_boxes(css(".toolbar button")) {
        expect button.x + button.width <= F64(width) and not others.any(it => it.overlaps(button))
      }
    }
  }
}

test "the long refusal stays clear of the zoom buttons, in a window of any width" {
  set_time_limit(120s)
  tab = open_with_rhombuses(597)
  tab.set_reduced_motion(true)
  tab.click("×10")
  press_each(tab, each("2 up", "3 up"))  // A bow tie has a Turn button too.
  for width in [320, 390, 544, 640, 832, 929, 1024, 1280] {
    tab.resize(width, 600)
    line = tab.bounding_box(css(".advice"))
    expect not tab.bounding_boxes(css("main button")).any(it => it.overlaps(line))
  }
}

type Saying = no_fit | not_found | paved | warning | cut_ribbon

test "all that's said about the wall stays clear of the zoom buttons too" {
  set_time_limit(120s)
  saying = each(Saying.all)
  tab = match saying {
    :no_fit => open_walled(:lace_fountain, :round(20))
    :cut_ribbon => open_walled(:rose_court, :round(4))
    else => open_walled(:lone_star, :round(16))
  }

  if saying == :not_found { store_plan(tab, "wall:20 {samples.star_and_rhombuses(599)}") }

  tab.set_reduced_motion(true)
  (keys, words) = match saying {
    :no_fit => ("p", "No piece fits")
    :not_found => ("p", "No paving")
    :paved => ("p", "came into flower")
    :warning => ("4 up", "new dead ends")
    :cut_ribbon => ("t up down down down", "Not all inside")
  }

  press_each(tab, keys)
  let_pave_finish()
  for width in [320, 390, 544, 640, 832, 929, 1024, 1280] {
    tab.resize(width, 600)
    expect advice(tab).contains(words)
    line = tab.bounding_box(css(".advice"))
    expect not tab.bounding_boxes(css("main button")).any(it => it.overlaps(line))
  }
}
