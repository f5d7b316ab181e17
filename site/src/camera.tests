import test_tabs { open_tab, wait }
import ./playing { ground }

with test_tabs

test "Zoom out doesn't zoom in on a very long courtyard" {
  tab = playing.start("Bare ground")
  tab.store(:unsent, "plan", `"r0:0,0,0,0 r0:400,0,0,0"`)
  tab.press("0")
  whole = tab.attribute(ground, "viewBox")
  tab.press("-")
  expect tab.attribute(ground, "viewBox") == whole
}

test "an Undo straight after New brings the whole courtyard back into view" {
  tab = open_tab("/")
  tab.point_at(ground, 0.0, 0.0)
  whole = tab.attribute(ground, "viewBox")
  for button in ["New", "Lone star", "Undo"] { tab.click(button) }
  wait(1s)
  expect tab.attribute(ground, "viewBox") == whole
}
