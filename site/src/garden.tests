import test_tabs { BrowserTab, css }
import ./playing { click_at, start }

with test_tabs

// The separate lines or shapes of one path in the garden.
fn strokes(tab: BrowserTab, selector: Str) -> List<Text> {
  outline = tab.attribute(css("#garden {selector}"), "d") else panic("it has no outline")
  outline.split('M').list()[1..].map(stroke => Text(stroke))
}

test "the bridge is drawn along the strap that passes over" {
  // The strap that leaves the top side starts over, so it goes under at its first crossing, which
  // is at (34.55, -106.33). The one that it meets there runs at 162°.
  bridges = strokes(start("Lone star"), ".bridges .path")
  expect bridges.size == 10 and bridges.has("52.62 -112.20L16.48 -100.46")
}

test "each free side has a gate, and a bare star has a leaf for each neighbor" {
  tab = start("Lone star")
  expect strokes(tab, ".gates").size == 10 and strokes(tab, ".gates").has("0.00 -153.88h0.01")
  tab.click("×2")
  tab.click("Bow tie")
  click_at(tab, 0.0, -220.0)
  expect strokes(tab, ".gates").size == 18 and strokes(tab, ".seedlings").size == 2
}
