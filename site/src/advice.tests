import test_tabs
import ./kind { Kind }
import ./playing { advice, start }
import ./survey
import ./symmetry { Folds, Symmetry }

with test_tabs

test "the first move says beforehand that copies will be left out" {
  tab = start("Bare ground")
  tab.click("×10")
  for key in ["2", "up"] { tab.press(key) }
  expect advice(tab) == "The first piece goes in the center, but 7 copies have no room."
}

test "a refusal is taken back once fewer repeats make the move fit" {
  set_time_limit(120s)
  tab = start("Bare ground")
  rhombuses = List.filled_by(599, i => "r0:{i % 25},0,{i / 25},0")
  tab.store(:unsent, "plan", "\"{rhombuses.join(" ")}\"")
  tab.click("×2")
  for key in ["4", "down", "enter"] { tab.press(key) }
  expect advice(tab) == "The courtyard has no room for more pieces."
  tab.click("×1")
  expect tab.is_enabled("Lay it") and advice(tab) == "It fits."
}

test "every copy is either laid or warned of, whatever the piece and the repeats" {
  set_time_limit(120s)
  tab = start(each("Bare ground", "Lone star"))
  before = survey.saved_tiles(tab).size
  tab.click(each(Kind.all).label)
  for _ in 0..2 {
    tab.click("Mirror")
    for folds in Folds.all {
      tab.press("up")
      tab.click("×{folds.count}")
      warned_of = (advice(tab).cut_text("but ").1 else "0").cut(' ').0.to_int()
      tab.click("Lay it")
      laid = survey.saved_tiles(tab)[before..]
      copies = Symmetry { folds, is_mirrored: tab.is_checked("Mirror") }.repeat(laid[0])
      expect warned_of == copies.size - laid.size
      tab.click("Undo")
    }
  }
}
