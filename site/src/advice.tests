import test_tabs { BrowserTab, css, open_tab }
import ./kind { Kind }
import ./playing {
  advice, click_each, let_pave_finish, open_walled, pieces, press_each, start, store_plan,
}
import ./samples
import ./survey
import ./symmetry { Folds, Symmetry }

with test_tabs

test "the first move says beforehand that copies will be left out" {
  tab = start("Bare ground")
  tab.click("×10")
  press_each(tab, "2 up")
  expect advice(tab) == "The first piece goes in the center, but 7 copies have no room."
}

test "a refusal is taken back once fewer repeats make the move fit" {
  set_time_limit(120s)
  tab = start("Bare ground")
  store_plan(tab, samples.rhombus_grid(599, 0))
  tab.click("×2")
  press_each(tab, "4 down enter")
  expect advice(tab)
    == "This move lays 2 pieces, and the courtyard has room for only 1 more. Try fewer repeats."
  tab.click("×1")
  expect tab.is_enabled("Lay it") and advice(tab) == "It fits."
}

test "every copy is either laid or warned of, whatever the piece and the repeats" {
  set_time_limit(120s)
  tab = start(each("Bare ground", "Lone star"))
  before = survey.saved_tiles(tab).size
  tab.click(each(Kind.all).label)
  for _ in 0..2 {
    tab.click("Mirror")
    for folds in Folds.all {
      tab.press("up")
      tab.click("×{folds.count}")
      warned_of = (advice(tab).cut_text("but ").1 else "0").cut(' ').0.to_int()
      tab.click("Lay it")
      laid = survey.saved_tiles(tab)[before..]
      copies = Symmetry { folds, is_mirrored: tab.is_checked("Mirror") }.repeat(laid[0])
      expect warned_of == copies.size - laid.size
      tab.click("Undo")
    }
  }
}

const no_room = "The courtyard has no room for more pieces."

fn open_with_rhombuses(rhombuses: Int) -> BrowserTab {
  tab = open_tab("/")
  store_plan(tab, samples.star_and_rhombuses(rhombuses))
  tab
}

test "a move that's too large says how much room is left, and a smaller one is laid" {
  set_time_limit(120s)
  tab = open_with_rhombuses(590)
  tab.click("×10")
  for keys in ["2 up", "enter"] {
    press_each(tab, keys)
    expect advice(tab)
      == "This move lays 10 pieces, and the courtyard has room for only 9 more. Try fewer repeats."
  }

  expect pieces(tab) == "591 pieces"
  click_each(tab, ["×5", "Mirror", "Lay it"])
  expect pieces(tab) == "596 pieces"
}

test "a move may fill the courtyard, and only then is there no room" {
  set_time_limit(120s)
  (rhombuses, said) = each((589, "10 pieces laid. 1 star came into flower."), (599, no_room))
  tab = open_with_rhombuses(rhombuses)
  tab.click("×10")
  press_each(tab, "2 up enter")
  expect advice(tab) == said and pieces(tab) == "600 pieces"
}

test "whatever the move and the room that's left, a refusal counts both truly" {
  set_time_limit(120s)
  (piece, folds) = each(("2", "×2"), ("3", "×5"), ("4", "×10"), ("1", "×10"))

  // With room to spare, see how many it lays. Ten decagons can't all lie round one.
  tab = open_with_rhombuses(0)
  tab.click(folds)
  press_each(tab, "{piece} up enter")
  size = survey.saved_tiles(tab).size - 1
  for room in [0, 1, size - 1, size] {
    store_plan(tab, samples.star_and_rhombuses(599 - room), is_heard: false)
    tab.reload()
    press_each(tab, "{piece} up")
    aiming = advice(tab)
    tab.press("enter")
    expect pieces(tab) == "{if room == size { 600 } else { 600 - room }} pieces"
    if room == size { continue }
    too_many = "This move lays {size} pieces, and the courtyard has room for only {room} more. Try fewer repeats."
    expect advice(tab) == aiming and aiming == if room == 0 { no_room } else { too_many }
  }
}

test "a tab that slept while the courtyard grew doesn't say that it's full either" {
  tab = open_with_rhombuses(0)
  tab.click("×10")
  press_each(tab, "2 up")
  store_plan(tab, samples.star_and_rhombuses(590), is_heard: false)
  always(() => advice(tab) != no_room, () => tab.press("enter"))
  expect pieces(tab) == "591 pieces"
}

test "the long refusal stays clear of the zoom buttons, in a window of any width" {
  set_time_limit(120s)
  tab = open_with_rhombuses(597)
  tab.set_reduced_motion(true)
  tab.click("×10")
  press_each(tab, each("2 up", "3 up"))  // A bow tie has a Turn button too.
  for width in [320, 390, 544, 640, 832, 929, 1024, 1280] {
    tab.resize(width, 600)
    line = tab.bounding_box(css(".advice"))
    expect not tab.bounding_boxes(css("main button")).any(it => it.overlaps(line))
  }
}

type Saying = no_fit | not_found | paved | warning | cut_ribbon

test "all that's said about the wall stays clear of the zoom buttons too" {
  set_time_limit(120s)
  saying = each(Saying.all)
  tab = match saying {
    :no_fit => open_walled(:lace_fountain, :round(20))
    :cut_ribbon => open_walled(:rose_court, :round(4))
    else => open_walled(:lone_star, :round(16))
  }

  if saying == :not_found { store_plan(tab, "wall:20 {samples.star_and_rhombuses(599)}") }

  tab.set_reduced_motion(true)
  (keys, words) = match saying {
    :no_fit => ("p", "No piece fits")
    :not_found => ("p", "No paving")
    :paved => ("p", "came into flower")
    :warning => ("4 up", "new dead ends")
    :cut_ribbon => ("t up down down down", "Not all inside")
  }

  press_each(tab, keys)
  let_pave_finish()
  for width in [320, 390, 544, 640, 832, 929, 1024, 1280] {
    tab.resize(width, 600)
    expect advice(tab).contains(words)
    line = tab.bounding_box(css(".advice"))
    expect not tab.bounding_boxes(css("main button")).any(it => it.overlaps(line))
  }
}
