// What the pivot leaves alone, and when it stays or returns to the center.
import random
import test_tabs { BrowserTab, css, open_tab }
import ./design { Design }
import ./playing {
  click_each, let_pave_finish, open_file, outlined, pieces, pivot_mark, press_each, standing,
  store_plan, totals,
}
import ./survey

with test_tabs

const at_center = "0.00 0.00"
const outer = "292.71 -95.11"

// Puts the pivot on one of the Rose court's five outer decagons.
fn move_pivot(tab: BrowserTab) {
  tab.click("Pivot")
  playing.click_at(tab, 290.0, -100.0)
  expect pivot_mark(tab) == outer
}

fn stored(tab: BrowserTab) -> List<Text?> {
  tab.stored_keys(:local).map(key => tab.stored(:local, key))
    + tab.stored_keys(:unsent).map(key => tab.stored(:unsent, key))
}

test "moving the pivot changes nothing, and the wall and Pave keep to the center" {
  set_time_limit(120s)
  tab = open_tab("/")
  expect pivot_mark(tab) == at_center
  before = stored(tab)
  move_pivot(tab)
  expect tab.is_disabled("Undo") and stored(tab) == before
  expect totals(tab) == "6 ribbons of water, 11 flower beds, 45 paths, 66 pieces"
  tab.click("Round")
  playing.set_span(tab, "Width", "12")
  expect standing(tab) == "Finished"
  playing.set_span(tab, "Width", "24")
  tab.click("Pave")
  let_pave_finish()
  expect standing(tab) == "Finished" and pivot_mark(tab) == outer
  expect Design.rose_court.symmetry().is_kept_by(survey.saved_tiles(tab))
}

test "moving the pivot doesn't call Pave off" {
  set_time_limit(120s)
  tab = playing.open_walled(:rose_court, :round(14))
  tab.press("p")
  move_pivot(tab)
  expect standing(tab) == "0 dead ends"
  let_pave_finish()
  expect standing(tab) == "Finished" and pivot_mark(tab) == outer
}

test "moving the pivot leaves Redo alone, and undoing an earlier move leaves the pivot" {
  tab = open_tab("/")
  press_each(tab, "2 down enter ctrl+z")
  move_pivot(tab)
  tab.click("Redo")
  expect pieces(tab) == "71 pieces" and pivot_mark(tab) == outer
  tab.click("Undo")
  expect pieces(tab) == "66 pieces" and pivot_mark(tab) == outer
}

test "a drawing and New's pictures have no mark" {
  set_time_limit(120s)
  tab = open_tab("/")
  click_each(tab, ["×1", "Mirror", "Save drawing", "×5"])
  move_pivot(tab)
  tab.click("Save drawing")
  expect tab.downloads()[1].text() == tab.downloads()[0].text()
  tab.click("New")
  expect tab.count(css(".pivot-mark")) == 1 and tab.count(css("#ground .pivot-mark")) == 1
}

type Arrival = reload | orchard | same_design | drawing | puzzle | undo | redo | other_tab

test "the pivot returns to the center whenever another courtyard takes the board" {
  set_time_limit(120s)
  arrival = each(Arrival.all)
  tab = open_tab("/")
  tab.set_reduced_motion(true)
  if arrival == :undo { click_each(tab, ["New", "Orchard", "New", "Rose court"]) }
  if arrival == :redo { click_each(tab, ["New", "Orchard", "Undo"]) }
  move_pivot(tab)
  match arrival {
    :reload => tab.reload()
    :orchard => click_each(tab, ["New", "Orchard"])
    :same_design => click_each(tab, ["New", "Rose court"])
    :drawing => open_file(tab, "rose.svg", playing.save_drawing(tab).body)
    :puzzle => click_each(tab, ["Puzzles", "The dry roses", "My courtyard"])
    :undo => tab.click("Undo")
    :redo => tab.click("Redo")
    :other_tab => store_plan(tab, "d0:0,-1,0,-1")
  }

  expect pivot_mark(tab) == at_center

  // Going back to the courtyard that had it doesn't bring it back.
  if arrival is :orchard | :undo | :redo {
    tab.click(if arrival == :undo { "Redo" } else { "Undo" })
    expect pieces(tab) == "66 pieces" and pivot_mark(tab) == at_center
  }
}

test "each of two tabs has its own pivot, which the other's move leaves alone" {
  set_time_limit(120s)
  first = open_tab("/")
  move_pivot(first)
  second = open_tab("/")
  press_each(second, "2 down enter")
  expect pieces(first) == "71 pieces"
  expect pivot_mark(first) == outer and pivot_mark(second) == at_center
}

test "round pivots chosen at random, each move lays or lifts just what its preview showed" {
  set_time_limit(120s)
  (design, seed) = each(("Lone star", 1), ("Lone star", 2), ("Orchard", 3))
  tab = playing.start(design)
  var dice = random.new(u64(seed)), pivots = Set<Text>(), moves_with_copies = 0
  for _ in 0..40 {
    tool = ["v", "v", "l", "1", "2", "3", "4", "5"][dice.below(8)]
    if dice.below(4) == 0 { tab.click(["×2", "×5", "×10", "Mirror"][dice.below(4)]) }
    press_each(tab, "{tool} {["left", "right", "up", "down"][dice.below(4)]}")
    (before, mark) = (survey.drawn_shapes(tab), pivot_mark(tab))
    (laid, lifted) = (outlined(tab, ".copy-outlines"), outlined(tab, ".to-lift"))
    tab.press("enter")
    expect survey.drawn_shapes(tab) == (before.filter(it => not lifted.has(it)) + laid).sorted()
    expect tool == "v" or pivot_mark(tab) == mark
    survey.expect_agreement(tab)
    pivots.add(mark)
    if mark != at_center and laid.size + lifted.size > 1 { moves_with_copies += 1 }
  }

  expect pivots.size >= 4 and moves_with_copies >= 3
}
