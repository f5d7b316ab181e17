import test_tabs
import ./playing { advice, start }

with test_tabs

test "the first move says beforehand that copies will be left out" {
  tab = start("Bare ground")
  tab.click("×10")
  for key in ["2", "up"] { tab.press(key) }
  expect advice(tab) == "The first piece goes in the center, but 7 copies have no room."
}

test "a refusal is taken back once fewer repeats make the move fit" {
  set_time_limit(120s)
  tab = start("Bare ground")
  rhombuses = List.filled_by(599, i => "r0:{i % 25},0,{i / 25},0")
  tab.store(:unsent, "plan", "\"{rhombuses.join(" ")}\"")
  tab.click("×2")
  for key in ["4", "down", "enter"] { tab.press(key) }
  expect advice(tab) == "The courtyard has no room for more pieces."
  tab.click("×1")
  expect tab.is_enabled("Lay it") and advice(tab) == "It fits."
}
