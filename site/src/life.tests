import test_tabs { css, wait }
import ./playing { start }

with test_tabs

test "strollers walk unless motion is reduced, and there are fish only where there's water" {
  tab = start("Lone star")
  stroller = css(".stroller:first-of-type")
  before = tab.attribute(stroller, "transform")
  tab.set_frame_rate(4)
  wait(2s)
  expect tab.attribute(stroller, "transform") == before and tab.count(css(".fish")) == 0
  tab.set_reduced_motion(false)
  wait(2s)
  expect tab.attribute(stroller, "transform") != before
  tab.click("Undo")
  expect tab.count(css(".fish")) > 0
}
