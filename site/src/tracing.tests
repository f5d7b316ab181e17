// What the advice says with Trace in hand, after something else has had its say.
import test_tabs { BrowserTab, css, open_tab, wait }
import ./design { Design }
import ./pattern
import ./playing { advice, click_each, ground, set_span }
import ./ribbon

with test_tabs

// This is one of the Rose court's ribbons that a Round wall of 11 cuts.
fn point_at_outer_ribbon(tab: BrowserTab) {
  ribbons = ribbon.weave(Design.rose_court.courtyard().tiles)
  outer = ribbons.filter(it => it.is_loop() and not it.holds_water(:round(11)))
  bend = pattern.course(outer[0])[1]
  tab.point_at(ground, bend.x, bend.y)
}

fn open_tracing() -> BrowserTab {
  tab = open_tab("/")
  tab.set_reduced_motion(true)
  click_each(tab, ["Trace", "Round"])
  tab
}

test "Trace describes a ribbon after the wall has been changed, or a size refused" {
  set_time_limit(120s)
  tab = open_tracing()
  for (width, said) in [
    ("11", "5 ribbons ran dry."),
    ("3", "A wall's size is a whole number from 4 to 30."),
  ] {
    set_span(tab, "Width", width)
    expect advice(tab) == said
    point_at_outer_ribbon(tab)
    expect advice(tab) == "Not all inside the wall, so it's a path. Crossings: 18 over, 18 under."
  }
}

test "Trace describes a ribbon after Pave" {
  set_time_limit(120s)
  tab = open_tracing()
  tab.click("Pave")
  wait(50ms)
  point_at_outer_ribbon(tab)
  expect advice(tab) == "Closed, so it holds water. Crossings: 18 over, 18 under."
}
