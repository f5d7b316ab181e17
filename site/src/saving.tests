import test_tabs { open_tab }
import ./playing { pieces, start, totals }

with test_tabs

const file_field = "Open a saved drawing"

test "a saved drawing opens in another browser" {
  first = start("Orchard")
  first.click("Save drawing")
  file = first.downloads()[0]
  expect file.name == "courtyard.svg"
  expect file.text().starts_with(`<svg xmlns="http://www.w3.org/2000/svg"`)

  second = open_tab("/", browser: "another")
  second.add_file(file.name, "image/svg+xml", file.body)
  second.click("New")
  second.type(file_field, file.name)
  expect totals(second) == totals(first) and pieces(second) == "45 pieces"
}

test "any other file is refused, and the courtyard stays" {
  tab = open_tab("/")
  tab.add_file("cat.svg", "image/svg+xml", "<svg></svg>")
  tab.click("New")
  tab.type(file_field, "cat.svg")
  expect tab.is_visible("That isn't a drawing that was saved here.")
  tab.click("Close")
  expect pieces(tab) == "66 pieces"
}
