// What's aimed at when the view moves, and the mouse doesn't.
import test_tabs { BrowserTab, css, open_tab, wait }
import ./design { Design }
import ./kind { Kind }
import ./plan
import ./plane { Spot }
import ./playing {
  advice, click_at, click_each, click_unmoved, ground, open_desktop, outlined, pieces, press_each,
  rest_mouse, store_plan,
}
import ./survey

with test_tabs

// This is just outside the Rose court.
const resting_place = Spot { x: 560.0, y: 190.0 }

fn open_holding(tool: Str) -> BrowserTab {
  tab = open_tab("/")
  tab.set_frame_rate(10)
  tab.click(tool)
  rest_mouse(tab, resting_place)
  tab
}

fn outlines(tab: BrowserTab) -> List<Text?> {
  [".piece-outline", ".to-lift", ".to-pivot-on", ".traced > :first-child"].map(selector => {
    if tab.count(css(selector)) == 0 { none } else { tab.attribute(css(selector), "d") }
  })
}

fn aim_afresh(tab: BrowserTab) {
  tab.hover("New")
  rest_mouse(tab, resting_place)
}

type Movement =
  | zoom_in
  | zoom_out
  | show_all
  | halfway
  | resize
  | after_a_drag
  | after_a_refusal
  | after_a_dialog
  | after_the_arrows
  | other_tab

fn move_the_view(tab: BrowserTab, movement: Movement) {
  match movement {
    :zoom_in | :halfway => press_each(tab, "+ +")
    :zoom_out => press_each(tab, "+ + + -")
    :show_all => {
      press_each(tab, "+ +")
      wait(1s)
      aim_afresh(tab)
      tab.press("0")
    }
    :resize => tab.resize(900, 700)
    :after_a_drag => {
      rest_mouse(tab, resting_place + 150.0)
      tab.pointer_down()
      rest_mouse(tab, resting_place)
      tab.pointer_up()
      press_each(tab, "+ +")
    }
    :after_a_refusal => {
      click_unmoved(tab)
      press_each(tab, "+ +")
    }
    :after_a_dialog => press_each(tab, "? escape + +")
    :after_the_arrows => press_each(tab, "down escape + +")
    :other_tab => store_plan(tab, plan.write(Design.orchard.courtyard().with_wall(:round(13))))
  }

  wait(if movement == :halfway { 250ms } else { 1s })
}

test "however the view moves, the outline and the advice are as if the mouse had just come there" {
  set_time_limit(120s)
  (tool, movement) = each(
    ("Lift", Movement.zoom_in),
    ("Trace", Movement.zoom_out),
    ("Rhombus", Movement.show_all),
    ("Pivot", Movement.halfway),
    ("Lift", Movement.resize),
    ("Trace", Movement.after_a_drag),
    ("Lift", Movement.after_a_refusal),
    ("Pivot", Movement.after_a_refusal),
    ("Pivot", Movement.after_a_dialog),
    ("Lift", Movement.after_the_arrows),
    ("Pentagon", Movement.other_tab),
  )

  tab = open_holding(tool)
  move_the_view(tab, movement)
  shown = (outlines(tab), advice(tab))
  aim_afresh(tab)
  expect shown == (outlines(tab), advice(tab)) and shown.0.any(it => it is not none)
}

test "a piece that's being dragged from the tray follows the view too" {
  set_time_limit(120s)
  tab = open_holding("Lift")
  tab.hover("Rhombus")
  tab.pointer_down()
  rest_mouse(tab, resting_place)
  move_the_view(tab, :zoom_in)
  tab.pointer_up()
  expect advice(tab) == "That ground is taken. Try beside a free edge."
}

test "a move's message stays as the view moves, and the next click takes what's outlined" {
  set_time_limit(120s)
  tab = open_holding("Decagon")
  playing.click_at(tab, 500.0, -560.0)
  (said, view_box) = (advice(tab), playing.view_box(tab))
  wait(1s)
  expect playing.view_box(tab) != view_box and advice(tab) == said and said.contains("laid")
  press_each(tab, "+ +")
  wait(1s)
  expect advice(tab) == said
  tab.press("l")
  (before, lifted) = (survey.drawn_shapes(tab), outlined(tab, ".to-lift"))
  click_unmoved(tab)
  expect lifted != [] and survey.drawn_shapes(tab) == before.filter(it => not lifted.has(it))
}

test "an aim that the arrows or a finger set stays on its place" {
  set_time_limit(120s)
  tab = open_holding("Lift")
  if each(true, false) { tab.press("down") } else { playing.tap_at(tab, 290.0, -100.0) }
  aimed = outlines(tab)
  move_the_view(tab, :zoom_in)
  tab.resize(1000, 700)
  wait(1s)
  expect outlines(tab) == aimed and tab.is_visible("Lift it")
}

test "a click takes the arrows' aim only while that's in sight" {
  set_time_limit(120s)
  (keys, is_in_sight) = each(("-", true), ("+ + +", false))
  tab = open_holding("Lift")
  press_each(tab, "down down down {keys}")
  wait(1s)
  aimed = outlined(tab, ".to-lift")
  click_unmoved(tab)
  expect pieces(tab) == "{if is_in_sight { 66 - aimed.size } else { 66 }} pieces" and aimed != []
  expect not tab.is_visible("Lift it")
}

test "a mouse that's lying on the ground doesn't take over from the keys" {
  set_time_limit(120s)
  tab = open_holding("Decagon")
  before = playing.view_box(tab)
  press_each(tab, "4 up enter up enter")
  wait(1s)
  expect playing.view_box(tab) != before and outlines(tab).all(it => it is none)
}

test "once the mouse has left the ground, nothing is aimed at" {
  set_time_limit(120s)
  tab = open_holding("Lift")
  tab.click("Zoom in")
  move_the_view(tab, :zoom_in)
  expect outlines(tab).all(it => it is none)
}

test "a click works where a dialog has left the mouse" {
  set_time_limit(120s)
  tab = open_holding("Decagon")
  playing.click_each(tab, ["New", "Bare ground"])
  wait(1s)
  click_unmoved(tab)
  expect pieces(tab) == "1 piece"
}

test "holding Enter lays once, though the view backs away and the mouse finds another edge" {
  set_time_limit(120s)
  tab = open_holding("Decagon")
  tab.point_at(ground, 500.0, -560.0)
  tab.focus(ground)
  tab.key_down("enter")
  laid = pieces(tab)
  for _ in 0..5 {
    wait(100ms)
    tab.key_repeat("enter")
  }

  expect laid != "66 pieces" and pieces(tab) == laid and advice(tab).contains("laid")
}

fn zoom_in_under(tool: Str, pixel: Spot) -> BrowserTab {
  tab = open_tab("/")
  tab.resize(1280, 900)
  tab.set_frame_rate(10)
  tab.click(tool)
  rest_mouse(tab, pixel)
  press_each(tab, "+ + +")
  wait(1s)
  tab
}

test "after a zoom, a click lifts what's now under the mouse" {
  set_time_limit(120s)
  tab = zoom_in_under("Lift", Spot { x: 544.0, y: 368.0 })
  expect outlined(tab, ".to-lift").map(survey.kind_of) == List.filled(5, Kind.decagon)
  click_unmoved(tab)
  expect playing.totals(tab) == "0 ribbons of water, 0 flower beds, 95 paths, 61 pieces"
}

test "after a zoom, a click lays nothing if the ground under the mouse is taken" {
  set_time_limit(120s)
  tab = zoom_in_under("Rhombus", Spot { x: 450.0, y: 430.0 })
  click_unmoved(tab)
  expect advice(tab) == "That ground is taken. Try beside a free edge."
    and pieces(tab) == "66 pieces"
}

test "a refusal of a place goes once a zoom brings a free edge under the mouse" {
  set_time_limit(120s)
  tab = open_desktop()
  click_each(tab, ["New", "Lone star", "Lift"])
  click_at(tab, 0.0, 300.0)
  expect advice(tab) == "There's no piece there to lift."
  tab.click("Pentagon")
  click_at(tab, -450.0, -450.0)
  expect advice(tab) == "Bring the piece nearer to a free edge."
  press_each(tab, "+ +")
  expect advice(tab) == "It fits." and pieces(tab) == "1 piece"
}

test "Pave's refusal outlasts a zoom, and goes when the mouse moves" {
  set_time_limit(120s)
  tab = open_desktop()
  click_each(tab, ["New", "Lace fountain", "Round", "Lift"])
  tab.point_at(ground, 0.0, 0.0)
  expect advice(tab) == "This lifts 1 piece."
  for keys in ["p", "+ +"] {
    press_each(tab, keys)
    expect advice(tab) == "No piece fits the marked sides. Lift a piece beside them first."
  }

  expect outlined(tab, ".to-lift").map(survey.kind_of) == [Kind.decagon]
  tab.point_at(ground, 10.0, 10.0)
  expect advice(tab) == "This lifts 1 piece."
}
