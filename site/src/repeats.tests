// Which Repeat and Mirror a courtyard has, as it leaves the board and comes back.
import test_tabs { BrowserTab, css, open_tab }
import ./playing { advice, click_each, pieces, press_each }

with test_tabs

fn repeat_of(tab: BrowserTab) -> Text {
  folds = tab.texts(css(`.repeats [aria-pressed="true"]`)).join(" ")
  if tab.is_checked("Mirror") { "{folds} mirrored" } else { folds }
}

fn board_of(tab: BrowserTab) -> Text { "{pieces(tab)} at {repeat_of(tab)}" }

test "Undo and Redo across a new start bring back each courtyard's repeat" {
  tab = open_tab("/")
  click_each(tab, ["New", "Orchard", "Undo"])
  expect board_of(tab) == "66 pieces at ×5 mirrored"
  tab.click("Redo")
  expect board_of(tab) == "45 pieces at ×2 mirrored"
  tab.click("Undo")
  press_each(tab, "4 up enter")
  expect advice(tab) == "5 pieces laid." and pieces(tab) == "71 pieces"
}

test "Undo and Redo of a move leave the repeat alone" {
  tab = open_tab("/")
  press_each(tab, "4 up enter")
  click_each(tab, ["×10", "Undo"])
  expect board_of(tab) == "66 pieces at ×10 mirrored"
  tab.click("Redo")
  expect board_of(tab) == "71 pieces at ×10 mirrored"
}

test "an earlier courtyard comes back with its repeat, after a reload too" {
  set_time_limit(120s)
  tab = open_tab("/")
  press_each(tab, "4 up enter")
  click_each(tab, ["New", "Bare ground"])
  tab.reload()
  click_each(tab, ["New", css(".choice", text: "71 pieces")])
  expect board_of(tab) == "71 pieces at ×5 mirrored"
  tab.click("Undo")
  expect board_of(tab) == "0 pieces at ×1"
  tab.reload()
  expect board_of(tab) == "0 pieces at ×1"
}

test "a courtyard that was listed with no repeat opens, and leaves the repeat alone" {
  set_time_limit(120s)
  tab = open_tab("/")
  press_each(tab, "4 up enter")
  work = tab.stored(:unsent, "plan") else panic("no plan is saved")
  click_each(tab, ["New", "Orchard"])
  tab.store(:unsent, "shelf", "\{\"plans\": [{work}]}", is_heard: false)
  tab.reload()
  click_each(tab, ["New", css(".choice", text: "71 pieces")])
  expect board_of(tab) == "71 pieces at ×2 mirrored"
}
