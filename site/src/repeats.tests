// Which Repeat and Mirror a courtyard has after Undo and Redo, and in another tab.
import test_tabs { css, open_tab }
import ./playing { advice, board_of, click_each, pieces, press_each }

with test_tabs

test "Undo and Redo across a new start bring back each courtyard's repeat" {
  tab = open_tab("/")
  click_each(tab, ["New", "Orchard", "Undo"])
  expect board_of(tab) == "66 pieces at ×5 mirrored"
  tab.click("Redo")
  expect board_of(tab) == "45 pieces at ×2 mirrored"
  tab.click("Undo")
  press_each(tab, "4 up enter")
  expect advice(tab) == "5 pieces laid." and pieces(tab) == "71 pieces"
}

test "Undo and Redo of a move leave the repeat alone" {
  tab = open_tab("/")
  press_each(tab, "4 up enter")
  click_each(tab, ["×10", "Undo"])
  expect board_of(tab) == "66 pieces at ×10 mirrored"
  tab.click("Redo")
  expect board_of(tab) == "71 pieces at ×10 mirrored"
}

test "a repeat that another tab chose goes with the courtyard, even if this one slept through it" {
  set_time_limit(120s)
  tab = open_tab("/")
  press_each(tab, "4 up enter")
  if each(true, false) {
    click_each(open_tab("/"), ["×10", "Mirror"])
    expect board_of(tab) == "71 pieces at ×10"
  } else {
    tab.store(:local, "symmetry", `{"folds": "ten", "is_mirrored": false}`, is_heard: false)
  }

  click_each(tab, ["New", "Orchard", "Undo"])
  expect board_of(tab) == "71 pieces at ×10"
  other = open_tab("/")
  click_each(tab, ["Redo", "New", css(".choice", text: "71 pieces")])
  expect board_of(tab) == "71 pieces at ×10" and board_of(other) == "71 pieces at ×10"
}
