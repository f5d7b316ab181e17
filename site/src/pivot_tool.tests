// The Pivot tool and its mark, what moving the pivot leaves alone, and when it returns.
import test_tabs { BrowserTab, css, open_tab, wait }
import ./design { Design }
import ./playing {
  above, advice, at_center, click_at, click_each, click_unmoved, ground, let_pave_finish,
  open_desktop, open_file, open_two_decagons, pieces, pivot_mark, press_each, standing, store_plan,
  tap_at, totals,
}
import ./survey

with test_tabs

test "a second click or Enter puts the pivot back, but not a double click" {
  set_time_limit(120s)
  tab = open_two_decagons(0.0, -220.0)
  tab.click("Pivot")
  expect advice(tab) == "Choose a piece to repeat round."
  tab.point_at(ground, 0.0, -300.0)
  expect advice(tab) == "This puts the pivot on the decagon."
    and tab.count(css(".to-pivot-on")) == 1
  for _ in 0..2 { click_at(tab, 0.0, -300.0) }
  tab.point_at(ground, 5.0, -300.0)
  expect advice(tab) == "The pivot is in the middle of that decagon." and pivot_mark(tab) == above
  wait(1s)
  click_unmoved(tab)
  expect pivot_mark(tab) == at_center

  press_each(tab, "down enter")
  expect advice(tab) == "The pivot is at the center."
  press_each(tab, "up enter")
  expect pivot_mark(tab) == above
  tab.press("enter")
  expect advice(tab) == "The pivot is back at the center." and pivot_mark(tab) == at_center
}

test "the advice says where each piece would put the pivot, and pointing doesn't move it" {
  set_time_limit(120s)
  tab = open_desktop()
  tab.click("Pivot")
  tab.point_at(ground, 0.0, 0.0)
  expect advice(tab) == "This puts the pivot at the center."
  click_at(tab, 0.0, -300.0)
  expect pivot_mark(tab) == above
  for y in [0.0, -300.0] {
    tab.point_at(ground, 0.0, y)
    expect advice(tab) == "This puts the pivot at the center."
  }

  tab.point_at(ground, -700.0, -700.0)
  expect advice(tab) == "Choose a piece, or bare ground for the center."
  expect pivot_mark(tab) == above
}

test "one tap moves the pivot, a double tap is one, and bare ground puts it back" {
  set_time_limit(120s)
  tab = open_two_decagons(0.0, -220.0)
  tab.tap("Pivot")
  for _ in 0..each(1, 2) { tap_at(tab, 0.0, -300.0) }
  expect advice(tab) == "The pivot is in the middle of that decagon." and pivot_mark(tab) == above

  // Lift still takes one tap to show what goes.
  tab.tap("Lift")
  tap_at(tab, 0.0, -300.0)
  expect advice(tab) == "This lifts 1 piece." and pieces(tab) == "2 pieces"
  tab.tap("Pivot")
  tap_at(tab, 350.0, 0.0)
  expect advice(tab) == "The pivot is back at the center." and pivot_mark(tab) == at_center
}

test "a puzzle has no Pivot tool and no mark, even if the tool was in hand" {
  tab = open_tab("/")
  click_each(tab, ["Pivot", "Puzzles", "The dry roses"])
  tab.press("v")
  expect not tab.is_visible("Pivot") and pivot_mark(tab) == ""
  expect advice(tab) == "Choose a piece, and bring it to a free edge."
}

test "How to play explains the Pivot tool, and lists its key" {
  tab = open_tab("/")
  tab.press("?")
  expect tab.has_text(css("dialog"), "Take the Pivot tool and choose any piece")
  expect tab.has_text(css("dl.shortcuts"), "Pivot")
}

const outer = "292.71 -95.11"

// Puts the pivot on one of the Rose court's five outer decagons.
fn move_pivot(tab: BrowserTab) {
  tab.click("Pivot")
  playing.click_at(tab, 290.0, -100.0)
  expect pivot_mark(tab) == outer
}

fn stored(tab: BrowserTab) -> List<Text?> {
  tab.stored_keys(:local).map(key => tab.stored(:local, key))
    + tab.stored_keys(:unsent).map(key => tab.stored(:unsent, key))
}

test "moving the pivot changes nothing, and the wall and Pave keep to the center" {
  set_time_limit(120s)
  tab = open_tab("/")
  expect pivot_mark(tab) == at_center
  before = stored(tab)
  move_pivot(tab)
  expect tab.is_disabled("Undo") and stored(tab) == before
  expect totals(tab) == "6 ribbons of water, 11 flower beds, 45 paths, 66 pieces"
  tab.click("Round")
  playing.set_span(tab, "Width", "12")
  expect standing(tab) == "Finished"
  playing.set_span(tab, "Width", "24")
  tab.click("Pave")
  let_pave_finish()
  expect standing(tab) == "Finished" and pivot_mark(tab) == outer
  expect Design.rose_court.symmetry().is_kept_by(survey.saved_tiles(tab))
}

test "moving the pivot doesn't call Pave off" {
  set_time_limit(120s)
  tab = playing.open_walled(:rose_court, :round(14))
  tab.press("p")
  move_pivot(tab)
  expect standing(tab) == "0 dead ends"
  let_pave_finish()
  expect standing(tab) == "Finished" and pivot_mark(tab) == outer
}

test "moving the pivot leaves Redo alone, and undoing an earlier move leaves the pivot" {
  tab = open_tab("/")
  press_each(tab, "2 down enter ctrl+z")
  move_pivot(tab)
  tab.click("Redo")
  expect pieces(tab) == "71 pieces" and pivot_mark(tab) == outer
  tab.click("Undo")
  expect pieces(tab) == "66 pieces" and pivot_mark(tab) == outer
}

test "a drawing and New's pictures have no mark" {
  set_time_limit(120s)
  tab = open_tab("/")
  click_each(tab, ["×1", "Mirror", "Save drawing", "×5"])
  move_pivot(tab)
  tab.click("Save drawing")
  expect tab.downloads()[1].text() == tab.downloads()[0].text()
  tab.click("New")
  expect tab.count(css(".pivot-mark")) == 1 and tab.count(css("#ground .pivot-mark")) == 1
}

type Arrival = reload | orchard | same_design | drawing | puzzle | undo | redo | other_tab

test "the pivot returns to the center whenever another courtyard takes the board" {
  set_time_limit(120s)
  arrival = each(Arrival.all)
  tab = open_tab("/")
  tab.set_reduced_motion(true)
  if arrival == :undo { click_each(tab, ["New", "Orchard", "New", "Rose court"]) }
  if arrival == :redo { click_each(tab, ["New", "Orchard", "Undo"]) }
  move_pivot(tab)
  match arrival {
    :reload => tab.reload()
    :orchard => click_each(tab, ["New", "Orchard"])
    :same_design => click_each(tab, ["New", "Rose court"])
    :drawing => open_file(tab, "rose.svg", playing.save_drawing(tab).body)
    :puzzle => click_each(tab, ["Puzzles", "The dry roses", "My courtyard"])
    :undo => tab.click("Undo")
    :redo => tab.click("Redo")
    :other_tab => store_plan(tab, "d0:0,-1,0,-1")
  }

  expect pivot_mark(tab) == at_center

  // Going back to the courtyard that had it doesn't bring it back.
  if arrival is :orchard | :undo | :redo {
    tab.click(if arrival == :undo { "Redo" } else { "Undo" })
    expect pieces(tab) == "66 pieces" and pivot_mark(tab) == at_center
  }
}

test "each of two tabs has its own pivot, which the other's move leaves alone" {
  set_time_limit(120s)
  first = open_tab("/")
  move_pivot(first)
  second = open_tab("/")
  press_each(second, "2 down enter")
  expect pieces(first) == "71 pieces"
  expect pivot_mark(first) == outer and pivot_mark(second) == at_center
}
