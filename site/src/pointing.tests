import test_tabs { css, open_tab, wait }
import ./playing {
  advice, click_at, click_each, ground, open_sized, outlined, pieces, tap_at, totals, view_box,
}
import ./survey { Shape }

with test_tabs

test "a drag pans the ground and lays nothing, and pieces still snap afterward" {
  tab = open_tab("/")
  tab.click("Pentagon")
  before = view_box(tab)
  tab.point_at(ground, 5.0, -700.0)
  tab.pointer_down()
  tab.point_at(ground, 205.0, -600.0)
  tab.pointer_up()
  expect view_box(tab)[0].is_near(before[0] - 200.0, 3.0) and pieces(tab) == "66 pieces"
  tab.scroll_by(ground, 0.0, 100.0)
  expect view_box(tab)[2] > before[2]
  click_at(tab, 5.0, -700.0)
  expect pieces(tab) == "71 pieces"
}

test "a right click turns the piece through its postures, and lays nothing" {
  tab = open_tab("/")
  tab.click("Bow tie")
  tab.point_at(ground, 500.0, -560.0)
  var outlines = List<Text?>()
  for _ in 0..4 {
    outlines.push(tab.attribute(css(".piece-outline"), "d"))
    tab.point_at(ground, 500.0, -560.0)
    tab.right_click(ground)
  }

  expect Set.of(outlines).size == 3 and outlines[3] == outlines[0] and pieces(tab) == "66 pieces"
  tab.hover("Lift")
  expect tab.count(css(".piece-outline")) == 0
}

test "on a phone, one tap shows the piece and another lays it, unless it's interrupted" {
  tab = open_tab("/")
  tab.resize(390, 800)
  expect not tab.overflows_horizontally(css(".tray, .toolbar"))
  tab.tap("Pentagon")
  tap_at(tab, 5.0, -700.0)
  expect tab.is_enabled("Lay it") and pieces(tab) == "66 pieces"
  tab.finger_down(ground, 5.0, -700.0)
  tab.cancel_touch()
  expect pieces(tab) == "66 pieces"
  if each(true, false) { tap_at(tab, 5.0, -700.0) } else { tab.tap("Lay it") }
  expect pieces(tab) == "71 pieces" and not tab.is_visible("Lay it")
}

test "on a phone, the buttons beside the advice turn a piece, lay it and lift one" {
  set_time_limit(120s)
  tab = open_sized(390, 800)
  for button in ["New", "Lone star", "×1", "Mirror", "Bow tie"] { tab.tap(button) }
  tap_at(tab, 0.0, -200.0)
  var ways: List<List<Shape>> = [outlined(tab, ".piece-outline")]
  for _ in 0..3 {
    tab.tap("Turn")
    ways.push(outlined(tab, ".piece-outline"))
  }

  expect Set.of(ways[..3]).size == 3 and ways[3] == ways[0]
  tab.tap("Lay it")
  expect totals(tab).ends_with(", 12 paths, 2 pieces")
  tab.tap("Lift")
  tap_at(tab, 0.0, 0.0)
  expect advice(tab) == "This lifts 1 piece."
  tab.tap("Lift it")
  expect advice(tab) == "1 piece lifted." and totals(tab).ends_with(", 6 paths, 1 piece")
}

test "a piece can be dragged from the tray, and is put back if it's let go off the ground" {
  tab = open_tab("/")
  tab.drag("Rhombus", "Lift")
  expect pieces(tab) == "66 pieces"
  tab.hover("Pentagon")
  tab.pointer_down()
  tab.point_at(ground, 5.0, -700.0)
  tab.pointer_up()
  expect advice(tab) == "5 pieces laid."
}

test "a pinch zooms, and lays nothing even if it began on the piece" {
  tab = playing.start("Lone star")
  tap_at(tab, 0.0, -300.0)
  tab.finger_down(ground, 0.0, -300.0)
  tab.finger_down(ground, 0.0, -100.0, finger: 2)
  tab.finger_move(ground, 0.0, 100.0, finger: 2)
  tab.finger_up(finger: 2)
  tab.finger_up()
  expect view_box(tab)[2].is_near(500.0, 10.0) and pieces(tab) == "1 piece"
}

test "a double click lays only once, even if the mouse slips, and a later click lays again" {
  tab = playing.start("Lone star")
  click_each(tab, ["×1", "Mirror", "Pentagon"])
  click_at(tab, 0.0, -400.0)
  click_at(tab, 2.0, -400.0)
  expect pieces(tab) == "2 pieces"
  wait(500ms)
  click_at(tab, 4.0, -400.0)
  expect pieces(tab) == "3 pieces"
}

test "a double click lays only once" {
  tab = open_tab("/")
  tab.click("Rhombus")
  tab.point_at(ground, 560.0, -700.0)
  copies = outlined(tab, ".copy-outlines").size
  tab.double_click(ground)
  expect copies > 0 and pieces(tab) == "{66 + copies} pieces"
}
