// What the browser keeps between visits, and shares between tabs.
import test_tabs { css, open_blank_tab, open_tab }
import ./playing {
  click_at, click_each, open_desktop, pieces, press_each, solve_the_basin, start, store_plan,
}
import ./survey

with test_tabs

test "Undo brings back the courtyard that a new one replaced, and a reload keeps it" {
  tab = start("Orchard")
  click_each(tab, ["New", "Bare ground", "Undo"])
  tab.reload()
  expect playing.totals(tab) == "2 ribbons of water, 7 flower beds, 58 paths, 45 pieces"
}

test "two tabs share a courtyard, and neither can undo the other's work" {
  first = start("Lone star")
  second = open_tab("/")
  second.click("Pentagon")
  click_at(second, 0.0, -220.0)
  expect pieces(first) == "11 pieces" and first.is_disabled("Undo")
}

test "a saved plan whose tiles overlap is set aside" {
  tab = open_tab("/")
  damaged = `"d0:0,0,0,0 p0:0,0,0,0"`
  tab.store(:unsent, "plan", damaged, is_heard: false)
  tab.reload()
  expect pieces(tab) == "66 pieces"
  press_each(tab, "2 down enter")
  expect tab.stored(:unsent, "plan.unread") == damaged
}

test "a move that's redone is kept too" {
  tab = start("Lone star")
  click_each(tab, ["Undo", "Redo"])
  tab.reload()
  expect pieces(tab) == "1 piece"
}

test "the courtyard stays on the board when its saved copy is removed" {
  tab = start("Lone star")
  tab.store(:unsent, "plan", none)
  expect pieces(tab) == "1 piece"
}

test "a tab that slept through another's move doesn't undo it" {
  tab = start("Lone star")
  store_plan(tab, "d0:0,-1,0,-1 r0:9,0,0,0", is_heard: false)
  tab.click("Undo")
  tab.reload()
  expect pieces(tab) == "2 pieces"
}

type Mishap = removed | damaged | missed_a_move
type Change = lay | lift | undo | redo | start_over

test "whatever has befallen the saved copy, no change of the player's costs any other work" {
  set_time_limit(120s)
  (mishap, change) = (each(Mishap.all), each(Change.all))
  tab = start("Lone star")
  tab.click("×1")
  press_each(tab, "2 up enter down enter ctrl+z")
  work = survey.saved_plan(tab)
  (decagon, rhombus) = ("d0:0,-1,0,-1", "r0:9,0,0,0")
  match mishap {
    :removed => tab.store(:unsent, "plan", none)
    :damaged => tab.store(:unsent, "plan", `"d0:0,"`)
    :missed_a_move => store_plan(tab, "{work} {rhombus}", is_heard: false)
  }

  match change {
    :lay => press_each(tab, "2 down enter")
    :lift => press_each(tab, "l up up enter")
    :undo => tab.press("ctrl+z")
    :redo => tab.press("ctrl+shift+z")
    :start_over => click_each(tab, ["New", "Bare ground"])
  }

  kept = tab.stored(:unsent, "plan") else ""
  shelved = tab.stored(:unsent, "shelf") else ""
  expect "{kept} {shelved}".contains(if mishap == :missed_a_move { rhombus } else { decagon })

  // After another tab's move, there's nothing to undo or redo.
  counts = if mishap == :missed_a_move { [4, 2, 3, 3, 0] } else { [3, 1, 1, 3, 0] }
  expect survey.drawn_shapes(tab).size == counts[Int(change)]
  survey.expect_agreement(tab)
}

// A browser that's killed can lose its latest writes to any area but :unsent.
test "the courtyard and the solved puzzles outlast a crash" {
  tab = start("Lone star")
  solve_the_basin(tab)
  for key in tab.stored_keys(:local) { tab.store(:local, key, none, is_heard: false) }
  tab.reload()
  tab.click("Puzzles")
  expect (pieces(tab), tab.count(css(".badge"))) == ("1 piece", 1)
}

test "what an earlier version saved is found, until there's something newer" {
  tab = open_blank_tab()
  tab.set_reduced_motion(true)
  tab.store(:local, "plan", `"r0:0,0,0,0 r0:1,0,0,0"`)
  tab.store(:local, "solved", `["dry_roses"]`)
  tab.visit("/")
  expect pieces(tab) == "2 pieces"
  click_each(tab, ["New", "Bare ground"])
  tab.reload()
  expect pieces(tab) == "0 pieces"
  tab.click("Puzzles")
  expect tab.texts(css(".choice:has(.badge) strong")) == ["The dry roses"]
}

test "a puzzle that was solved in the first version stays solved beside a new one" {
  set_time_limit(120s)
  tab = open_desktop()
  tab.store(:local, "solved", `["dry_roses"]`, is_heard: false)
  tab.reload()
  solve_the_basin(tab)
  tab.reload()
  expect pieces(tab) == "66 pieces"
  tab.click("Puzzles")
  expect tab.texts(css(".choice:has(.badge) strong")) == ["The broken basin", "The dry roses"]
}
