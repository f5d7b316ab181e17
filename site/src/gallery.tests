import test_tabs { css, open_tab }
import ./playing { pieces }

with test_tabs

test "a courtyard that a new one replaced can be had back after a reload" {
  tab = open_tab("/")
  for key in ["2", "down", "enter"] { tab.press(key) }
  tab.click("New")
  tab.click("Orchard")
  tab.reload()
  tab.click("New")
  tab.click(css(".choice", text: "71 pieces"))
  expect pieces(tab) == "71 pieces"
}
