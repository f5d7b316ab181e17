import test_tabs { open_tab, wait }
import ./playing { ground }

with test_tabs

test "Zoom out doesn't zoom in on a very long courtyard" {
  tab = playing.start("Bare ground")
  tab.store(:unsent, "plan", `"r0:0,0,0,0 r0:400,0,0,0"`)
  tab.press("0")
  whole = tab.attribute(ground, "viewBox")
  tab.press("-")
  expect tab.attribute(ground, "viewBox") == whole
}

test "an Undo straight after New brings the whole courtyard back into view" {
  tab = open_tab("/")
  tab.point_at(ground, 0.0, 0.0)
  whole = tab.attribute(ground, "viewBox")
  for button in ["New", "Lone star", "Undo"] { tab.click(button) }
  wait(1s)
  expect tab.attribute(ground, "viewBox") == whole
}

test "the view ends up the same, however quickly the keys are pressed" {
  set_time_limit(120s)
  keys =
    each("- - -", "ctrl+z ctrl+shift+z ctrl+z", "ctrl+z up", "ctrl+z - left", "- - 0 1 up enter")
  views = [true, false].map(is_instant => {
    tab = playing.start("Rose court")
    for button in ["New", "Lone star"] { tab.click(button) }
    tab.set_reduced_motion(is_instant)
    tab.set_frame_rate(5)
    for key in keys.words() { tab.press(key) }
    wait(1s)
    view_box = tab.attribute(ground, "viewBox")
    tab.close()
    view_box
  })

  expect views[0] == views[1]
}

test "the view and the advice follow a courtyard that another tab has chosen" {
  first = playing.start("Lone star")
  for key in ["2", "down", "enter"] { first.press(key) }
  second = playing.start("Five pavilions")
  expect first.attribute(ground, "viewBox") == second.attribute(ground, "viewBox")
  expect playing.advice(first) == "Choose a piece, and bring it to a free edge."
}
