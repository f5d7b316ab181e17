import test_tabs { open_tab }
import ./playing { open_file, pieces, start, totals }

with test_tabs

test "a saved drawing opens in another browser" {
  first = start("Orchard")
  file = playing.save_drawing(first)
  expect file.name == "courtyard.svg"
  expect file.text().starts_with(`<svg xmlns="http://www.w3.org/2000/svg"`)

  second = open_tab("/", browser: "another")
  open_file(second, file.name, file.body)
  expect totals(second) == totals(first) and pieces(second) == "45 pieces"
}

test "any other file is refused, and the courtyard stays" {
  tab = open_tab("/")
  open_file(tab, "cat.svg", "<svg></svg>")
  expect tab.is_visible("That isn't a drawing that was saved here.")
  tab.click("Close")
  expect pieces(tab) == "66 pieces"
}
