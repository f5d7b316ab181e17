import test_tabs
import ./kind { Kind }
import ./playing { advice, press_each, start }
import ./survey
import ./symmetry { Folds, Symmetry }

with test_tabs

test "the first move says beforehand that copies will be left out" {
  tab = start("Bare ground")
  tab.click("×10")
  press_each(tab, "2 up")
  expect advice(tab) == "The first piece goes in the center, but 7 copies have no room."
}

test "every copy is either laid or warned of, whatever the piece and the repeats" {
  set_time_limit(120s)
  tab = start(each("Bare ground", "Lone star"))
  before = survey.saved_tiles(tab).size
  tab.click(each(Kind.all).label)
  for _ in 0..2 {
    tab.click("Mirror")
    for folds in Folds.all {
      tab.press("up")
      tab.click("×{folds.count}")
      warned_of = (advice(tab).cut_text("but ").1 else "0").cut(' ').0.to_int()
      tab.click("Lay it")
      laid = survey.saved_tiles(tab)[before..]
      copies = Symmetry { folds, is_mirrored: tab.is_checked("Mirror") }.repeat(laid[0])
      expect warned_of == copies.size - laid.size
      tab.click("Undo")
    }
  }
}
