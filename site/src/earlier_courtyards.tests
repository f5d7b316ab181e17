// New's list of the courtyards that the player has built and then replaced.
import random
import test_tabs { BrowserTab, css, open_tab }
import ./design { Design }
import ./playing {
  board_of, click_each, open_drawing, open_file, pieces, press_each, repeat_of, store_plan,
}
import ./survey { Shape, saved_plan }

with test_tabs

test "a courtyard that a new one replaced can be had back after a reload" {
  tab = playing.start("Rose court")
  press_each(tab, "2 down enter")
  click_each(tab, ["New", "Orchard"])
  tab.reload()
  click_each(tab, ["New", css(".choice", text: "71 pieces")])
  expect pieces(tab) == "71 pieces"
}

type Replacing = by_design | by_every_design | by_drawing | from_a_puzzle
type Afterward = reload | build_and_reload | build_in_another_tab

fn choose(tab: BrowserTab, design: Design) { click_each(tab, ["New", design.title]) }

fn build(tab: BrowserTab) {
  before = pieces(tab)
  press_each(tab, "2 down enter")
  expect pieces(tab) != before
}

// Puts one of the earlier courtyards on the board. They're numbered from 1.
fn reopen(tab: BrowserTab, number: Int) -> List<Shape> {
  click_each(tab, ["New", css(".earlier .choice:nth-child({number})")])
  survey.drawn_shapes(tab)
}

test "the player's work outlasts each way of replacing it, and each way of losing Undo" {
  set_time_limit(120s)
  (replacing, afterward) = (each(Replacing.all), each(Afterward.all))
  tab = playing.start("Rose court")
  build(tab)
  work = survey.drawn_shapes(tab)
  match replacing {
    :by_design => choose(tab, :lone_star)
    :by_every_design => for design in Design.all[..] + [Design.bare_ground] { choose(tab, design) }
    :by_drawing => open_drawing(tab, "one.svg", "d0:0,-1,0,-1")
    :from_a_puzzle => {
      click_each(tab, ["Puzzles", "The little pool"])
      choose(tab, :bare_ground)
    }
  }

  expect survey.drawn_shapes(tab) != work
  if afterward == :build_and_reload { build(tab) }
  if afterward == :build_in_another_tab { build(open_tab("/")) } else { tab.reload() }
  expect tab.is_disabled("Undo")
  expect reopen(tab, 1) == work
}

test "going back to an earlier courtyard keeps the one that it replaces" {
  tab = playing.start("Rose court")
  build(tab)
  choose(tab, :lone_star)
  build(tab)
  expect [reopen(tab, 1).size, reopen(tab, 1).size] == [71, 11]
  tab.click("New")
  expect tab.texts(css(".earlier .choice")) == ["71 pieces", "11 pieces"]
}

test "a damaged plan doesn't hide the other earlier courtyards" {
  tab = playing.start("Lone star")
  tab.store(:unsent, "shelf", `{"plans": ["d0:0,0", "r0:0,0,0,0 r0:1,0,0,0"]}`)
  tab.click("New")
  expect tab.texts(css(".earlier .choice")) == ["2 pieces"]
}

// The widths of the Round walls in New's pictures of the earlier courtyards.
fn listed_widths(tab: BrowserTab) -> List<Int> {
  tab.click("New")
  widths = List.filled_by(tab.count(css(".earlier .choice")), i => {
    view_box = tab.attribute(css(".earlier .choice:nth-child({i + 1}) .thumbnail"), "viewBox")
    picture_width = (view_box else "").words().list()[2].to_float() else panic("not a number")

    // A side is 100 long, and the wall and the margin add about as much again.
    (picture_width / 100.0 - 1.0).round().to_int() else panic("not a size")
  })

  tab.click("Close")
  widths
}

test "checking a saved drawing leaves a full list as it was, also from inside a puzzle" {
  set_time_limit(480s)
  tab = open_tab("/")
  for width in 4..=12 {
    playing.click_each(tab, ["New", "Rose court", "Round"])
    playing.set_span(tab, "Width", "{width}")
  }

  mine = playing.save_drawing(tab)
  for is_in_puzzle in [false, true] {
    if is_in_puzzle { click_each(tab, ["Puzzles", "The dry roses"]) }
    open_file(tab, "mine.svg", mine.body)
    expect tab.value("Width") == "12" and listed_widths(tab) == [11, 10, 9, 8, 7, 6, 5, 4]
  }

  tab.reload()
  expect listed_widths(tab) == [11, 10, 9, 8, 7, 6, 5, 4]
  choose(tab, :orchard)
  expect listed_widths(tab) == [12, 11, 10, 9, 8, 7, 6, 5]
}

test "a drawing replaces the courtyard only if its pieces or its wall differ" {
  set_time_limit(120s)
  (drawn, listed) = each(
    ("r0:1,0,0,0 r0:0,0,0,0", 0),
    ("r0:0,0,0,0 r0:2,0,0,0", 1),
    ("r0:0,0,0,0 r0:1,0,0,0 r0:2,0,0,0", 1),
    ("wall:9 r0:0,0,0,0 r0:1,0,0,0", 1),
  )

  tab = open_tab("/")
  store_plan(tab, "r0:0,0,0,0 r0:1,0,0,0")
  playing.open_drawing(tab, "other.svg", drawn)
  expect playing.listed_plans(tab).size == listed
}

test "an earlier courtyard comes back with its repeat, after a reload too" {
  tab = open_tab("/")
  press_each(tab, "4 up enter")
  click_each(tab, ["New", "Bare ground"])
  tab.reload()
  click_each(tab, ["New", css(".choice", text: "71 pieces")])
  expect board_of(tab) == "71 pieces at ×5 mirrored"
  tab.click("Undo")
  expect board_of(tab) == "0 pieces at ×1"
  tab.reload()
  expect board_of(tab) == "0 pieces at ×1"
}

test "a courtyard that was listed with no repeat opens, and leaves the repeat alone" {
  tab = open_tab("/")
  press_each(tab, "4 up enter")
  work = tab.stored(:unsent, "plan") else panic("no plan is saved")
  click_each(tab, ["New", "Orchard"])
  tab.store(:unsent, "shelf", "\{\"plans\": [{work}]}", is_heard: false)
  tab.reload()
  click_each(tab, ["New", css(".choice", text: "71 pieces")])
  expect board_of(tab) == "71 pieces at ×2 mirrored"
}

// A version of the board. `repeat` is what it had when it last left the board.
data Version { plan: Text, repeat: Text, is_new_start: Bool }

// What the player remembers: each version of the board, and the list under New, newest first.
data Memory { versions: List<Version>, at: Int = 0, listed: List<Version> = [] }

fn Memory.board(self) -> Version { @versions[@at] }

fn Memory.change_to(edit self, next: Version) {
  if next.plan == @board().plan {
    @versions[@at].repeat = next.repeat
  } else {
    @at += 1
    @versions.truncate(@at)
    @versions.push(next)
  }
}

fn Memory.go_to(edit self, place: Int) {
  if not (0 <= place < @versions.size) { return }
  if not @versions[max(place, @at)].is_new_start { @versions[place].repeat = @board().repeat }
  @at = place
}

fn Memory.start(edit self, plan: Str, repeat: Str, ready_made: [Text]) {
  left = @board()
  if plan != left.plan and not ready_made.has(left.plan) {
    @listed = [left] + @listed.filter(it => it.plan != left.plan)
    @listed.truncate(8)
  }

  @change_to(Version { plan, repeat, is_new_start: true })
}

test "however courtyards come and go, just those replaced are listed, and each keeps its repeat" {
  set_time_limit(120s)
  var dice = random.new(each(1, 2, 3))
  tab = open_tab("/")
  click_each(tab, ["New", "Lone star"])
  tab.reload()  // Now there's nothing to undo.
  var ready_made: List<Text> = [saved_plan(tab)]
  var memory = Memory {
    versions: [Version { plan: saved_plan(tab), repeat: "×10 mirrored", is_new_start: true }],
  }

  for step in 0..66 {
    repeat = memory.board().repeat
    match dice.below(22) {
      0..=3 => {
        tab.click(["×1", "×2", "×5", "×10", "Mirror"][dice.below(5)])
        memory.versions[memory.at].repeat = repeat_of(tab)
      }
      4..=6 => {
        press_each(tab, "2 up enter")
        memory.change_to(Version { plan: saved_plan(tab), repeat, is_new_start: false })
      }
      7..=10 => {
        tab.press("ctrl+z")
        memory.go_to(memory.at - 1)
      }
      11..=13 => {
        tab.press("ctrl+shift+z")
        memory.go_to(memory.at + 1)
      }
      14 | 15 => {
        // A puzzle has no repeat, which mustn't rub off on the courtyard that waits.
        if dice.below(2) == 0 { click_each(tab, ["Puzzles", "The little pool"]) }
        (design, given) = [("Bare ground", "×1"), ("Lone star", "×10 mirrored")][dice.below(2)]
        click_each(tab, ["New", design])
        ready_made.push(saved_plan(tab))
        memory.start(saved_plan(tab), given, ready_made)
      }
      16..=18 => {
        // The drawing is of another courtyard, of this one, or of any earlier version.
        version =
          memory.versions[if dice.below(2) == 0 { memory.at } else { dice.below(memory.at + 1) }]
        drawn: Text = if dice.below(3) == 0 { "p0:0,0,0,0" } else { version.plan }
        if dice.below(3) == 0 { click_each(tab, ["Puzzles", "The little pool"]) }
        playing.open_drawing(tab, "{step}.svg", drawn)
        memory.start(saved_plan(tab), repeat, ready_made)
      }
      19 | 20 => {
        if memory.listed.is_empty() { continue }
        place = dice.below(memory.listed.size)
        click_each(tab, ["New", css(".earlier .choice:nth-child({place + 1})")])
        chosen = copy memory.listed[place]
        memory.start(chosen.plan, chosen.repeat, ready_made)
      }
      else => {
        tab.reload()
        memory = Memory { versions: [memory.board()], listed: memory.listed }
      }
    }

    expect (saved_plan(tab), repeat_of(tab)) == (memory.board().plan, memory.board().repeat)
    expect playing.listed_plans(tab) == memory.listed.map(it => it.plan)
  }
}
