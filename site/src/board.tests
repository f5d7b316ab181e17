import test_tabs { open_blank_tab, wait }
import ./playing { click_at, ground, pieces }

with test_tabs

test "a courtyard of the largest size can still be played, and refuses one piece more" {
  set_time_limit(120s)
  rhombuses = List.filled_by(599, i => "r0:{i % 25},0,{i / 25},0")
  tab = open_blank_tab()
  tab.store(:local, "plan", "\"{rhombuses.join(" ")}\"")
  tab.visit("/")
  tab.click("×1")
  tab.click("Mirror")
  tab.click("Rhombus")
  click_at(tab, 1050.0, -40.0)
  expect pieces(tab) == "600 pieces"
  click_at(tab, 1550.0, -40.0)
  expect playing.advice(tab) == "The courtyard has no room for more pieces."
  tab.click("New")
}

test "the page survives being used at random" {
  set_time_limit(120s)
  playing.start("Lone star").run_random_steps(60)
}
