// Moves that reach the limit of 600 pieces, or would pass it.
import test_tabs { open_tab }
import ./playing {
  advice, click_at, click_each, open_with_rhombuses, pieces, press_each, start, store_plan,
}
import ./samples
import ./survey

with test_tabs

const no_room = "The courtyard has no room for more pieces."

test "a courtyard of the largest size can still be played, and refuses one piece more" {
  set_time_limit(120s)
  tab = open_tab("/")
  store_plan(tab, samples.rhombus_grid(599, 0), is_heard: false)
  tab.reload()
  click_each(tab, ["×1", "Mirror", "Rhombus"])
  click_at(tab, 1050.0, -40.0)
  expect pieces(tab) == "600 pieces"
  click_at(tab, 1550.0, -40.0)
  expect playing.advice(tab) == "The courtyard has no room for more pieces."
  tab.click("New")
}

test "a refusal is taken back once fewer repeats make the move fit" {
  set_time_limit(120s)
  tab = start("Bare ground")
  store_plan(tab, samples.rhombus_grid(599, 0))
  tab.click("×2")
  press_each(tab, "4 down enter")
  expect advice(tab)
    == "This move lays 2 pieces, and the courtyard has room for only 1 more. Try fewer repeats."
  tab.click("×1")
  expect tab.is_enabled("Lay it") and advice(tab) == "It fits."
}

test "a move that's too large says how much room is left, and a smaller one is laid" {
  set_time_limit(120s)
  tab = open_with_rhombuses(590)
  tab.click("×10")
  for keys in ["2 up", "enter"] {
    press_each(tab, keys)
    expect advice(tab)
      == "This move lays 10 pieces, and the courtyard has room for only 9 more. Try fewer repeats."
  }

  expect pieces(tab) == "591 pieces"
  click_each(tab, ["×5", "Mirror", "Lay it"])
  expect pieces(tab) == "596 pieces"
}

test "a move may fill the courtyard, and only then is there no room" {
  set_time_limit(120s)
  (rhombuses, said) = each((589, "10 pieces laid. 1 star came into flower."), (599, no_room))
  tab = open_with_rhombuses(rhombuses)
  tab.click("×10")
  press_each(tab, "2 up enter")
  expect advice(tab) == said and pieces(tab) == "600 pieces"
}

test "whatever the move and the room that's left, a refusal counts both truly" {
  set_time_limit(120s)
  (piece, folds) = each(("2", "×2"), ("3", "×5"), ("4", "×10"), ("1", "×10"))

  // With room to spare, see how many it lays. Ten decagons can't all lie round one.
  tab = open_with_rhombuses(0)
  tab.click(folds)
  press_each(tab, "{piece} up enter")
  size = survey.saved_tiles(tab).size - 1
  for room in [0, 1, size - 1, size] {
    store_plan(tab, samples.star_and_rhombuses(599 - room), is_heard: false)
    tab.reload()
    press_each(tab, "{piece} up")
    aiming = advice(tab)
    tab.press("enter")
    expect pieces(tab) == "{if room == size { 600 } else { 600 - room }} pieces"
    if room == size { continue }
    too_many = "This move lays {size} pieces, and the courtyard has room for only {room} more. Try fewer repeats."
    expect advice(tab) == aiming and aiming == if room == 0 { no_room } else { too_many }
  }
}

test "a tab that slept while the courtyard grew doesn't say that it's full either" {
  tab = open_with_rhombuses(0)
  tab.click("×10")
  press_each(tab, "2 up")
  store_plan(tab, samples.star_and_rhombuses(590), is_heard: false)
  always(() => advice(tab) != no_room, () => tab.press("enter"))
  expect pieces(tab) == "591 pieces"
}
