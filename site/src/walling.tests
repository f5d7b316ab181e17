import test_tabs { BrowserTab, css, open_tab }
import ./design { Design }
import ./kind { Kind }
import ./pattern
import ./plan
import ./ribbon
import ./survey
import ./symmetry { Symmetry }
import ./playing {
  advice, click_at, click_each, click_unmoved, marks, open_drawing, open_file, open_walled, pieces,
  set_span, standing, store_plan, totals,
}

with test_tabs

fn wall_of(tab: BrowserTab) -> Text {
  shape = tab.texts(css(`.wall-settings [aria-pressed="true"]`)).join("")
  spans = ["Width", "Height"].filter(it => tab.is_visible(it)).map(it => " {tab.value(it)}")
  shape + spans.join("")
}

test "the Rose court is finished at 12, and at 11 the wall cuts five of its ribbons" {
  tab = open_tab("/")
  expect wall_of(tab) == "None" and standing(tab) == ""
  tab.click("Round")
  set_span(tab, "Width", "13")
  expect standing(tab) == "0 dead ends"
  set_span(tab, "Width", "12")
  expect standing(tab) == "Finished"
  expect totals(tab) == "6 ribbons of water, 11 flower beds, 45 paths, 66 pieces"
  set_span(tab, "Width", "11")
  expect standing(tab) == "Finished" and advice(tab) == "5 ribbons ran dry."
  expect totals(tab) == "1 ribbon of water, 11 flower beds, 50 paths, 66 pieces"
  expect tab.count(css("#garden .channel")) == 1
  tab.click("Undo")
  expect wall_of(tab) == "Round 12" and totals(tab).starts_with("6 ribbons of water")
  tab.click("Redo")
  expect wall_of(tab) == "Round 11" and totals(tab).starts_with("1 ribbon of water")
}

test "Trace calls each of the five cut ribbons a path" {
  tab = open_walled(:rose_court, :round(11))
  tab.click("Trace")
  loops = ribbon.weave(Design.rose_court.courtyard().tiles).filter(it => it.is_loop())
  var said = List<Text>()
  for loop_of_ribbon in loops {
    bend = pattern.course(loop_of_ribbon)[1]
    tab.point_at(playing.ground, bend.x, bend.y)
    said.push(advice(tab).cut('.').0)
    expect tab.count(css(".traced.wet")) == Int(advice(tab).contains("water"))
  }

  expect said.sorted()
    == ["Closed, so it holds water"]
      + List.filled(5, Text("Not all inside the wall, so it's a path"))
}

test "the advice promises water only where the wall will let it stay" {
  (width, said) = each((12, "It fits and closes 5 ribbons."), (11, "It fits."))
  tab = open_walled(:rose_court, :round(width))
  tab.click("Lift")
  click_at(tab, 0.0, 10.0)
  tab.click("Decagon")
  tab.point_at(playing.ground, 0.0, -100.0)
  expect advice(tab) == said and tab.count(css(".would-fill")) == if width == 12 { 5 } else { 0 }
}

test "a size that's too small, too large or not whole can't be set" {
  tab = open_walled(:rose_court, :oblong(12, 8))
  set_span(tab, each("Width", "Height"), each("3", "31", "7.5", "", "-12"))
  expect advice(tab) == "A wall's size is a whole number from 4 to 30."
  expect wall_of(tab) == "Oblong 12 8" and tab.is_disabled("Undo")
}

test "the smallest and the largest sizes can, and a digit doesn't pick up a piece" {
  tab = open_walled(:rose_court, :oblong(12, 8))
  set_span(tab, "Width", "30")
  set_span(tab, "Height", "4")
  tab.press_in("Height", "5")
  expect tab.texts(css(`.piece[aria-pressed="true"]`)) == ["Decagon"]
  tab.reload()
  expect wall_of(tab) == "Oblong 30 4"
  tab.click("Round")
  expect wall_of(tab) == "Round 30"
}

test "the Orchard in an Oblong either way round, and in the smallest Round wall" {
  tab = open_walled(:orchard, :unwalled)
  expect totals(tab) == "2 ribbons of water, 7 flower beds, 58 paths, 45 pieces"
  tab.click("Oblong")
  for (label, size) in [("Width", "12"), ("Height", "8")] { set_span(tab, label, size) }
  expect standing(tab) == "Finished"
  expect totals(tab) == "0 ribbons of water, 13 flower beds, 60 paths, 45 pieces"
  for (label, size) in [("Width", "8"), ("Height", "12")] { set_span(tab, label, size) }
  expect standing(tab) == "0 dead ends" and totals(tab).contains(" 9 flower beds")
  tab.click("Round")
  set_span(tab, "Width", "4")
  expect standing(tab) == "Finished" and totals(tab).contains(" 3 flower beds")
}

test "the wall comes back with an earlier courtyard and with a drawing, and older ones have none" {
  set_time_limit(120s)
  tab = open_walled(:orchard, :oblong(12, 8))
  walled = ("Oblong 12 8", "Finished", "0 ribbons of water, 13 flower beds, 60 paths, 45 pieces")
  drawing = playing.save_drawing(tab)
  click_each(tab, ["New", "Lone star"])
  expect wall_of(tab) == "None"
  tab.reload()
  click_each(tab, ["New", css(".earlier .choice", text: "45 pieces")])
  expect (wall_of(tab), standing(tab), totals(tab)) == walled

  click_each(tab, ["New", "Lone star"])
  open_file(tab, "walled.svg", drawing.body)
  expect (wall_of(tab), standing(tab), totals(tab)) == walled
  tab.click("None")
  expect totals(tab) == "2 ribbons of water, 7 flower beds, 58 paths, 45 pieces"

  tab.click("Undo")
  open_drawing(tab, "older.svg", plan.write(Design.orchard.courtyard()))
  expect wall_of(tab) == "None" and pieces(tab) == "45 pieces"
  tab.click("Undo")
  expect (wall_of(tab), standing(tab), totals(tab)) == walled
}

test "two tabs share the wall, and a sleeping tab's new wall doesn't cost the other's move" {
  first = open_walled(:lone_star, :round(10))
  second = open_tab("/")
  second.click("Oblong")
  expect wall_of(first) == "Oblong 10 14"
  store_plan(first, "wall:10x14 d0:0,-1,0,-1 r0:9,0,0,0", is_heard: false)
  first.click("Round")
  expect wall_of(second) == "Round 10" and pieces(second) == "2 pieces"
}

test "choosing the wall that's there already isn't a move" {
  tab = open_walled(:lone_star, :round(10))
  tab.click("Round")
  expect tab.is_disabled("Undo") and advice(tab) == "Choose a piece, and bring it to a free edge."
}

test "a new wall is brought into view" {
  tab = playing.start("Lone star")
  tab.click("Round")
  expect playing.view_box(tab) == [-1166.0, -1166.0, 2332.0, 2332.0]
}

test "a move that makes dead ends is warned of, and they're marked on the board alone" {
  tab = playing.aim_beside_a_pentagon()
  expect advice(tab) == "It fits."
  tab.press("r")
  expect advice(tab) == "It fits. It leaves 2 new dead ends." and marks(tab) == []
  click_unmoved(tab)
  expect standing(tab) == "2 dead ends" and pieces(tab) == "3 pieces"

  // The two sides of the thin gap meet at the decagon's corner.
  expect marks(tab) == [["80.90 -248.99", "50.00 -153.88"], ["50.00 -153.88", "130.90 -212.66"]]

  // Those that are there already aren't new.
  tab.point_at(playing.ground, 0.0, 220.0)
  expect advice(tab) == "It fits."
  expect not playing.save_drawing(tab).text().contains("dead-ends")
  tab.click("None")
  expect marks(tab) == [] and standing(tab) == ""
}

test "the warning counts the dead ends that copies make, and with no wall there's none" {
  tab = playing.aim_beside_a_pentagon(repeat: Symmetry { folds: :two })
  for (wall, said) in [("Round", "It fits. It leaves 4 new dead ends."), ("None", "It fits.")] {
    tab.click(wall)
    tab.point_at(playing.ground, 110.0, -135.0)
    tab.press("r")
    expect advice(tab) == said
  }
}

test "lifting a rhombus and its copies clears the Lace fountain's dead ends" {
  tab = open_walled(:lace_fountain, :round(16))
  expect standing(tab) == "Finished" and marks(tab) == []
  set_span(tab, "Width", "20")
  expect standing(tab) == "20 dead ends" and marks(tab).size == 20
  sides = marks(tab)
  marked = survey.drawn_shapes(tab)
    .filter(shape => { sides.any(mark => mark.all(corner => shape.has(corner))) })

  expect marked.map(survey.kind_of) == List.filled(20, Kind.rhombus)
  middle = survey.corner_at(marked[0], 0).mix(survey.corner_at(marked[0], 2), 0.5)
  click_each(tab, ["Show all", "Lift"])
  test_tabs.wait(1s)
  click_at(tab, middle.x, middle.y)
  expect pieces(tab) == "131 pieces" and standing(tab) == "0 dead ends" and marks(tab) == []
}
