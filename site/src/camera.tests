import test_tabs { open_tab, wait }
import ./design { Design }
import ./plan
import ./playing { click_at, click_each, ground, open_drawing, press_each, store_plan, view_box }

with test_tabs

test "Zoom out doesn't zoom in on a very long courtyard" {
  tab = playing.start("Bare ground")
  store_plan(tab, "r0:0,0,0,0 r0:400,0,0,0")
  tab.press("0")
  whole = tab.attribute(ground, "viewBox")
  tab.press("-")
  expect tab.attribute(ground, "viewBox") == whole
}

test "an Undo straight after New brings the whole courtyard back into view" {
  tab = open_tab("/")
  tab.point_at(ground, 0.0, 0.0)
  whole = tab.attribute(ground, "viewBox")
  click_each(tab, ["New", "Lone star", "Undo"])
  wait(1s)
  expect tab.attribute(ground, "viewBox") == whole
}

test "the view ends up the same, however quickly the keys are pressed" {
  set_time_limit(120s)
  keys =
    each("- - -", "ctrl+z ctrl+shift+z ctrl+z", "ctrl+z up", "ctrl+z - left", "- - 0 1 up enter")
  views = [true, false].map(is_instant => {
    tab = playing.start("Rose court")
    click_each(tab, ["New", "Lone star"])
    tab.set_reduced_motion(is_instant)
    tab.set_frame_rate(5)
    press_each(tab, keys)
    wait(1s)
    view_box = tab.attribute(ground, "viewBox")
    tab.close()
    view_box
  })

  expect views[0] == views[1]
}

test "the view and the advice follow a courtyard that another tab has chosen" {
  first = playing.start("Lone star")
  press_each(first, "2 down enter")
  second = playing.start("Five pavilions")
  expect first.attribute(ground, "viewBox") == second.attribute(ground, "viewBox")
  expect playing.advice(first) == "Choose a piece, and bring it to a free edge."
}

type Arrival = chosen | undone | opened | from_elsewhere | during_a_puzzle

test "however a courtyard arrives, all of it is in view, and nothing is aimed at" {
  set_time_limit(120s)
  large = Design.five_pavilions.courtyard()
  tab = playing.start("Five pavilions")
  click_each(tab, ["New", "Lone star"])
  press_each(tab, "l down")
  match each(Arrival.all) {
    :chosen => click_each(tab, ["New", "Five pavilions"])
    :undone => tab.click("Undo")
    :opened => open_drawing(tab, "large.svg", plan.write(large))
    :from_elsewhere => store_plan(tab, plan.write(large))
    :during_a_puzzle => {
      click_each(tab, ["Puzzles", "The little pool", "Hint"])
      store_plan(tab, plan.write(large))
      expect playing.advice(tab) == "Try a bow tie in the dotted outline."
      click_each(tab, ["Lift", "My courtyard"])
    }
  }

  expect tab.attribute(ground, "viewBox") == Frame.around(large.tiles, 130.0).view_box()
  expect playing.advice(tab) == "Choose a piece to lift out of the courtyard."
}

test "the view backs away when the courtyard outgrows it" {
  tab = open_tab("/")
  before = view_box(tab)
  click_at(tab, 500.0, -560.0)
  tab.set_frame_rate(5)
  wait(1s)
  expect view_box(tab)[2] > before[2] + 400.0
}

test "the whole courtyard can be brought back from the farthest zoom" {
  tab = playing.start("Lone star")
  for _ in 0..10 { tab.press("-") }
  expect view_box(tab)[2] == 20_000.0
  expect tab.attribute("Show all", "aria-disabled") != "true"
  tab.click("Show all")
  expect view_box(tab)[2] == 1000.0
}
