import test_tabs
import ./playing { click_at, click_each, outlined, start }
import ./survey { Stroke, outline_of, strokes_in }

with test_tabs

test "the bridge is drawn along the strap that passes over" {
  // The strap that leaves the top side starts over, so it goes under at its first crossing, which
  // is at (34.55, -106.33). The one that it meets there runs at 162°.
  bridges = strokes_in(outline_of(start("Lone star"), "#garden .bridges .path"))
  expect bridges.size == 10 and bridges.has(Stroke { corners: ["52.62 -112.20", "16.48 -100.46"] })
}

test "each free side has a gate, and a bare star has a leaf for each neighbor" {
  tab = start("Lone star")
  gates = strokes_in(outline_of(tab, "#garden .gates"))
  expect gates.size == 10 and gates.has(Stroke { corners: ["0.00 -153.88h0.01"] })
  click_each(tab, ["×2", "Bow tie"])
  click_at(tab, 0.0, -220.0)
  expect outlined(tab, "#garden .gates").size == 18
  expect outlined(tab, "#garden .seedlings").size == 2
}
