import test_tabs { BrowserTab, css, open_tab }
import ./design { Design }
import ./kind { Kind }
import ./playing {
  advice, click_each, click_unmoved, let_pave_finish, marks, open_walled, pieces, press_each,
  standing, store_plan,
}
import ./samples
import ./survey
import ./wall { Wall }

with test_tabs

fn pave_and_wait(tab: BrowserTab) {
  tab.click("Pave")
  let_pave_finish()
}

test "Pave finishes each design in one move, which Undo and Redo take away and bring back" {
  set_time_limit(120s)
  design = each(Design.all.filter(it => it != :lace_fountain))
  wall = each(Wall.round(24), :oblong(20, 14))
  tab = open_walled(design, wall)
  own = copy design.courtyard().tiles
  pave_and_wait(tab)
  laid = survey.saved_tiles(tab)
  expect standing(tab) == "Finished"
    and tab.is_disabled("Pave")
    and survey.is_all_paved(survey.drawn_shapes(tab), wall)
  expect advice(tab).starts_with("{laid.size - own.size} pieces laid. ")
  expect laid[..own.size] == own and design.symmetry().is_kept_by(laid)
  if design == :lone_star { expect laid.count(tile => tile.kind == Kind.decagon) >= 11 }

  tab.click("Undo")
  expect survey.saved_tiles(tab) == own and standing(tab) == "0 dead ends"
  expect tab.is_disabled("Undo") and tab.is_enabled("Pave")
  tab.click("Redo")
  expect survey.saved_tiles(tab) == laid and standing(tab) == "Finished"
}

test "Pave shows that it's working, and a second press doesn't start it again" {
  tab = open_walled(:lone_star, :round(8))
  press_each(tab, "p p")
  expect advice(tab) == "Paving…" and tab.attribute(css(".pave"), "aria-busy") == "true"
  let_pave_finish()
  expect standing(tab) == "Finished" and tab.attribute(css(".pave"), "aria-busy") != "true"
  tab.click("Undo")
  expect pieces(tab) == "1 piece" and tab.is_disabled("Undo")
}

test "there's no Pave without a wall, and it's disabled in a finished courtyard" {
  tab = open_walled(:rose_court, :round(12))
  expect tab.is_disabled("Pave")
  tab.press("p")
  let_pave_finish()
  expect tab.is_disabled("Undo") and not advice(tab).contains("aving")
  tab.click("None")
  tab.press("p")
  let_pave_finish()
  expect not tab.is_visible("Pave") and pieces(tab) == "66 pieces"
}

test "with dead ends, Pave asks for a piece to be lifted" {
  tab = playing.aim_beside_a_pentagon()
  tab.press("r")
  click_unmoved(tab)
  pave_and_wait(tab)
  expect advice(tab) == "No piece fits the marked sides. Lift a piece beside them first."
  expect pieces(tab) == "3 pieces" and marks(tab).size == 2
}

test "when no paving fits in 600 pieces, Pave says so and changes nothing" {
  set_time_limit(120s)
  tab = open_tab("/")
  nearly_full = "wall:20 {samples.star_and_rhombuses(590)}"
  store_plan(tab, nearly_full)
  tab.click(each("×1", "×10"))
  pave_and_wait(tab)
  expect advice(tab)
    == "No paving found. Try lifting a few pieces, fewer repeats or a smaller wall."
  expect pieces(tab) == "591 pieces" and tab.is_disabled("Undo")
  expect survey.saved_plan(tab) == nearly_full
}

type Interruption = lift | new_wall | new_repeat | new_start | puzzle | other_tab | unheard_tab

test "whatever changes while Pave is working, its answer isn't laid over that" {
  set_time_limit(120s)
  tab = open_walled(:lone_star, :round(8))
  tab.press("p")
  interruption = each(Interruption.all)
  elsewhere = "wall:8 d0:0,-1,0,-1 r0:9,0,0,0"
  match interruption {
    :lift => press_each(tab, "l up enter")
    :new_wall => playing.set_span(tab, "Width", "6")
    :new_repeat => tab.click("×2")
    :new_start => click_each(tab, ["New", "Bare ground"])
    :puzzle => click_each(tab, ["Puzzles", "The little pool"])
    :other_tab => store_plan(tab, elsewhere)
    :unheard_tab => store_plan(tab, elsewhere, is_heard: false)
  }

  expect (advice(tab) == "Paving…") == (interruption == :unheard_tab)
  saved = tab.stored(:unsent, "plan")
  let_pave_finish()
  expect tab.stored(:unsent, "plan") == saved and not advice(tab).contains("aving")
  expect survey.drawn_shapes(tab).size <= 2
}

test "a tab that slept through another's move paves round it" {
  tab = open_walled(:lone_star, :round(8))
  store_plan(tab, "wall:8 d0:0,-1,0,-1 r0:9,0,0,0", is_heard: false)
  pave_and_wait(tab)
  expect standing(tab) == "Finished" and survey.saved_tiles(tab)[1].kind == Kind.rhombus
}

test "the keys alone set a wall and pave it, and How to play explains them" {
  tab = open_walled(:lone_star, :unwalled)
  press_each(tab, "w tab tab enter tab tab")
  expect tab.is_focused(css("dialog input"))
  playing.set_span(tab, css("dialog input"), "8")
  press_each(tab, "escape p")
  let_pave_finish()
  expect standing(tab) == "Finished" and survey.is_all_paved(survey.drawn_shapes(tab), :round(8))
  tab.press("?")
  for words in ["Round or Oblong wall", "dead end", "Pave lays", "W opens"] {
    expect tab.has_text(css("dialog"), words)
  }
}

test "a puzzle has no wall, no marks and no Pave, and My courtyard brings them back" {
  tab = open_walled(:lace_fountain, :round(20))
  of_the_wall = css("#garden .wall, .dead-ends, .walling, .pave")
  click_each(tab, ["Puzzles", "The dry roses"])
  ruin = pieces(tab)
  press_each(tab, "w p")
  let_pave_finish()
  expect tab.count(of_the_wall) == 0 and tab.count(css("dialog")) == 0 and pieces(tab) == ruin
  tab.click("My courtyard")
  expect tab.count(of_the_wall) == 4 and standing(tab) == "20 dead ends"
}
