import test_tabs
import ./playing { ground }

with test_tabs

test "Zoom out doesn't zoom in on a very long courtyard" {
  tab = playing.start("Bare ground")
  tab.store(:unsent, "plan", `"r0:0,0,0,0 r0:400,0,0,0"`)
  tab.press("0")
  whole = tab.attribute(ground, "viewBox")
  tab.press("-")
  expect tab.attribute(ground, "viewBox") == whole
}
