import test_tabs { BrowserTab, css, open_tab }
import ./playing { click_each, open_drawing, open_file, pieces, press_each, store_plan }
import ./survey { Shape }

with test_tabs

test "a courtyard that a new one replaced can be had back after a reload" {
  tab = playing.start("Rose court")
  press_each(tab, "2 down enter")
  click_each(tab, ["New", "Orchard"])
  tab.reload()
  click_each(tab, ["New", css(".choice", text: "71 pieces")])
  expect pieces(tab) == "71 pieces"
}

type Replacing = by_design | by_every_design | by_drawing | from_a_puzzle
type Afterward = reload | build_and_reload | build_in_another_tab

fn choose(tab: BrowserTab, design: Design) { click_each(tab, ["New", design.title]) }

fn build(tab: BrowserTab) {
  before = pieces(tab)
  press_each(tab, "2 down enter")
  expect pieces(tab) != before
}

// Puts one of the earlier courtyards on the board. They're numbered from 1.
fn reopen(tab: BrowserTab, number: Int) -> List<Shape> {
  click_each(tab, ["New", css(".earlier .choice:nth-child({number})")])
  survey.drawn_shapes(tab)
}

test "the player's work outlasts each way of replacing it, and each way of losing Undo" {
  set_time_limit(120s)
  (replacing, afterward) = (each(Replacing.all), each(Afterward.all))
  tab = playing.start("Rose court")
  build(tab)
  work = survey.drawn_shapes(tab)
  match replacing {
    :by_design => choose(tab, :lone_star)
    :by_every_design => for design in Design.all[..] + [Design.bare_ground] { choose(tab, design) }
    :by_drawing => open_drawing(tab, "one.svg", "d0:0,-1,0,-1")
    :from_a_puzzle => {
      click_each(tab, ["Puzzles", "The little pool"])
      choose(tab, :bare_ground)
    }
  }

  expect survey.drawn_shapes(tab) != work
  if afterward == :build_and_reload { build(tab) }
  if afterward == :build_in_another_tab { build(open_tab("/")) } else { tab.reload() }
  expect tab.is_disabled("Undo")
  expect reopen(tab, 1) == work
}

test "going back to an earlier courtyard keeps the one that it replaces" {
  tab = playing.start("Rose court")
  build(tab)
  choose(tab, :lone_star)
  build(tab)
  expect [reopen(tab, 1).size, reopen(tab, 1).size] == [71, 11]
  tab.click("New")
  expect tab.texts(css(".earlier .choice")) == ["71 pieces", "11 pieces"]
}

test "a damaged plan doesn't hide the other earlier courtyards" {
  tab = playing.start("Lone star")
  tab.store(:unsent, "shelf", `{"plans": ["d0:0,0", "r0:0,0,0,0 r0:1,0,0,0"]}`)
  tab.click("New")
  expect tab.texts(css(".earlier .choice")) == ["2 pieces"]
}

// The widths of the Round walls in New's pictures of the earlier courtyards.
fn listed_widths(tab: BrowserTab) -> List<Int> {
  tab.click("New")
  widths = List.filled_by(tab.count(css(".earlier .choice")), i => {
    view_box = tab.attribute(css(".earlier .choice:nth-child({i + 1}) .thumbnail"), "viewBox")
    picture_width = (view_box else "").words().list()[2].to_float() else panic("not a number")

    // A side is 100 long, and the wall and the margin add about as much again.
    (picture_width / 100.0 - 1.0).round().to_int() else panic("not a size")
  })

  tab.click("Close")
  widths
}

test "checking a saved drawing leaves a full list as it was, also from inside a puzzle" {
  set_time_limit(120s)
  tab = open_tab("/")
  for width in 4..=12 {
    playing.click_each(tab, ["New", "Rose court", "Round"])
    playing.set_span(tab, "Width", "{width}")
  }

  mine = playing.save_drawing(tab)
  for is_in_puzzle in [false, true] {
    if is_in_puzzle { click_each(tab, ["Puzzles", "The dry roses"]) }
    open_file(tab, "mine.svg", mine.body)
    expect tab.value("Width") == "12" and listed_widths(tab) == [11, 10, 9, 8, 7, 6, 5, 4]
  }

  tab.reload()
  expect listed_widths(tab) == [11, 10, 9, 8, 7, 6, 5, 4]
  choose(tab, :orchard)
  expect listed_widths(tab) == [12, 11, 10, 9, 8, 7, 6, 5]
}

test "a drawing replaces the courtyard only if its pieces or its wall differ" {
  set_time_limit(120s)
  (drawn, listed) = each(
    ("r0:1,0,0,0 r0:0,0,0,0", 0),
    ("r0:0,0,0,0 r0:2,0,0,0", 1),
    ("r0:0,0,0,0 r0:1,0,0,0 r0:2,0,0,0", 1),
    ("wall:9 r0:0,0,0,0 r0:1,0,0,0", 1),
  )

  tab = open_tab("/")
  store_plan(tab, "r0:0,0,0,0 r0:1,0,0,0")
  playing.open_drawing(tab, "other.svg", drawn)
  expect playing.listed_plans(tab).size == listed
}
