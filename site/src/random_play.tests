// Plays at random, and checks the page against its own board after each step.
import random
import test_tabs { BrowserTab }
import ./design { Design }
import ./kind { Kind }
import ./playing { click_each, ground, let_pave_finish, pieces, press_each }
import ./puzzle { Puzzle }
import ./survey

with test_tabs

test "the page survives being used at random, and still agrees with its board" {
  set_time_limit(120s)
  tab = playing.start("Lone star")
  tab.run_random_steps(60)
  survey.expect_agreement(tab)
}

// Clicks at random seldom lay a piece, so these are whole moves, made by the keys.
fn make_a_move(tab: BrowserTab, kinds: [Kind], edit dice: random.Rng) {
  arrow = ["left", "right", "up", "down"][dice.below(4)]
  piece = "{Int(kinds[dice.below(kinds.size)]) + 1}"
  keys: Text = match dice.below(10) {
    0 => "ctrl+z"
    1 => "ctrl+z ctrl+z ctrl+shift+z"
    2 | 3 => "l {arrow} enter"
    4 => "{piece} {arrow} r enter"
    else => "{piece} {arrow} enter"
  }

  press_each(tab, keys)
}

test "after each random move, the totals and the saved plan match the board" {
  set_time_limit(120s)
  (design, seed) = each(("Bare ground", 1), ("Lone star", 2), ("Orchard", 3))
  tab = playing.start(design)
  var dice = random.new(u64(seed)), seen = Set<Text>()
  for _ in 0..40 {
    match dice.below(12) {
      0 => tab.click("×{[1, 2, 5, 10][dice.below(4)]}")
      1 => tab.click("Mirror")
      2 => tab.reload()
      else => make_a_move(tab, Kind.all, edit dice)
    }

    survey.expect_agreement(tab)
    seen.add(playing.totals(tab))
  }

  expect seen.size >= 10
}

test "so they do as walls come and go and are paved, and the marks match their count" {
  set_time_limit(120s)
  (design, seed) = each((Design.bare_ground, 1), (Design.rose_court, 2), (Design.orchard, 3))
  tab = playing.open_walled(design, :round(9))
  var dice = random.new(u64(seed)), seen = Set<Text>()
  for _ in 0..40 {
    match dice.below(12) {
      0 => tab.click(["×1", "×2", "×5", "Mirror"][dice.below(4)])
      1 => tab.click(["None", "Round", "Oblong"][dice.below(3)])
      2 | 3 => {
        tab.click(["Round", "Oblong"][dice.below(2)])
        playing.set_span(tab, "Width", "{4 + dice.below(12)}")
      }
      4 | 5 => {
        tab.press("p")
        let_pave_finish()
      }
      6 => tab.reload()
      else => make_a_move(tab, Kind.all, edit dice)
    }

    // Keys don't reach the ground from a field.
    tab.focus(ground)
    survey.expect_agreement(tab)
    expect playing.marks(tab).size == (playing.standing(tab).cut(' ').0.to_int() else 0)
    seen.add(playing.standing(tab))
  }

  expect seen.has("Finished") and seen.has("0 dead ends")
}

test "random moves in a puzzle keep to its stock, and leave the player's own courtyard alone" {
  set_time_limit(120s)
  choice = each(Puzzle.all)
  tab = playing.start("Lone star")
  own = survey.drawn_shapes(tab)
  click_each(tab, ["Puzzles", choice.title])
  (ruin, stock) = (survey.drawn_shapes(tab), survey.numbers_in(tab, ".stock"))
  stocked = Kind.all.filter(kind => stock[Int(kind)] > 0)
  var dice = random.new(u64(Int(choice))), has_run_out = false
  for _ in 0..30 {
    make_a_move(tab, stocked, edit dice)
    survey.expect_agreement(tab)
    expect survey.saved_shapes(tab) == own

    shapes = survey.drawn_shapes(tab)
    expect ruin.all(shape => shapes.has(shape))
    played = shapes.filter(shape => not ruin.has(shape)).map(survey.kind_of)
    left = Kind.all.map(kind => stock[Int(kind)] - played.count(it => it == kind))
    expect survey.numbers_in(tab, ".stock") == left
    if played.any(kind => left[Int(kind)] == 0) { has_run_out = true }
  }

  expect has_run_out
  tab.click("My courtyard")
  expect survey.drawn_shapes(tab) == own and tab.is_disabled("Redo")
  tab.click("Undo")
  expect pieces(tab) == "66 pieces" and tab.is_disabled("Undo")
}
