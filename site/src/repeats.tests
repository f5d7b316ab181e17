// Which courtyards are listed, and which Repeat and Mirror each has, as they come and go.
import random
import test_tabs { BrowserTab, css, open_tab }
import ./playing { advice, click_each, pieces, press_each, repeat_of }
import ./survey { saved_plan }

with test_tabs

fn board_of(tab: BrowserTab) -> Text { "{pieces(tab)} at {repeat_of(tab)}" }

test "Undo and Redo across a new start bring back each courtyard's repeat" {
  tab = open_tab("/")
  click_each(tab, ["New", "Orchard", "Undo"])
  expect board_of(tab) == "66 pieces at ×5 mirrored"
  tab.click("Redo")
  expect board_of(tab) == "45 pieces at ×2 mirrored"
  tab.click("Undo")
  press_each(tab, "4 up enter")
  expect advice(tab) == "5 pieces laid." and pieces(tab) == "71 pieces"
}

test "Undo and Redo of a move leave the repeat alone" {
  tab = open_tab("/")
  press_each(tab, "4 up enter")
  click_each(tab, ["×10", "Undo"])
  expect board_of(tab) == "66 pieces at ×10 mirrored"
  tab.click("Redo")
  expect board_of(tab) == "71 pieces at ×10 mirrored"
}

test "an earlier courtyard comes back with its repeat, after a reload too" {
  tab = open_tab("/")
  press_each(tab, "4 up enter")
  click_each(tab, ["New", "Bare ground"])
  tab.reload()
  click_each(tab, ["New", css(".choice", text: "71 pieces")])
  expect board_of(tab) == "71 pieces at ×5 mirrored"
  tab.click("Undo")
  expect board_of(tab) == "0 pieces at ×1"
  tab.reload()
  expect board_of(tab) == "0 pieces at ×1"
}

test "a courtyard that was listed with no repeat opens, and leaves the repeat alone" {
  tab = open_tab("/")
  press_each(tab, "4 up enter")
  work = tab.stored(:unsent, "plan") else panic("no plan is saved")
  click_each(tab, ["New", "Orchard"])
  tab.store(:unsent, "shelf", "\{\"plans\": [{work}]}", is_heard: false)
  tab.reload()
  click_each(tab, ["New", css(".choice", text: "71 pieces")])
  expect board_of(tab) == "71 pieces at ×2 mirrored"
}

// A version of the board. `repeat` is what it had when it last left the board.
data Version { plan: Text, repeat: Text, is_new_start: Bool }

// What the player remembers: each version of the board, and the list under New, newest first.
data Memory { versions: List<Version>, at: Int = 0, listed: List<Version> = [] }

fn Memory.board(self) -> Version { @versions[@at] }

fn Memory.change_to(edit self, next: Version) {
  if next.plan == @board().plan {
    @versions[@at].repeat = next.repeat
  } else {
    @at += 1
    @versions.truncate(@at)
    @versions.push(next)
  }
}

fn Memory.go_to(edit self, place: Int) {
  if not (0 <= place < @versions.size) { return }
  if not @versions[max(place, @at)].is_new_start { @versions[place].repeat = @board().repeat }
  @at = place
}

fn Memory.start(edit self, plan: Str, repeat: Str, ready_made: [Text]) {
  left = @board()
  if plan != left.plan and not ready_made.has(left.plan) {
    @listed = [left] + @listed.filter(it => it.plan != left.plan)
    @listed.truncate(8)
  }

  @change_to(Version { plan, repeat, is_new_start: true })
}

test "however courtyards come and go, just those replaced are listed, and each keeps its repeat" {
  set_time_limit(120s)
  var dice = random.new(each(1, 2, 3))
  tab = open_tab("/")
  click_each(tab, ["New", "Lone star"])
  tab.reload()  // Now there's nothing to undo.
  var ready_made: List<Text> = [saved_plan(tab)]
  var memory = Memory {
    versions: [Version { plan: saved_plan(tab), repeat: "×10 mirrored", is_new_start: true }],
  }

  for step in 0..66 {
    repeat = memory.board().repeat
    match dice.below(22) {
      0..=3 => {
        tab.click(["×1", "×2", "×5", "×10", "Mirror"][dice.below(5)])
        memory.versions[memory.at].repeat = repeat_of(tab)
      }
      4..=6 => {
        press_each(tab, "2 up enter")
        memory.change_to(Version { plan: saved_plan(tab), repeat, is_new_start: false })
      }
      7..=10 => {
        tab.press("ctrl+z")
        memory.go_to(memory.at - 1)
      }
      11..=13 => {
        tab.press("ctrl+shift+z")
        memory.go_to(memory.at + 1)
      }
      14 | 15 => {
        // A puzzle has no repeat, which mustn't rub off on the courtyard that waits.
        if dice.below(2) == 0 { click_each(tab, ["Puzzles", "The little pool"]) }
        (design, given) = [("Bare ground", "×1"), ("Lone star", "×10 mirrored")][dice.below(2)]
        click_each(tab, ["New", design])
        ready_made.push(saved_plan(tab))
        memory.start(saved_plan(tab), given, ready_made)
      }
      16..=18 => {
        // The drawing is of another courtyard, of this one, or of any earlier version.
        version =
          memory.versions[if dice.below(2) == 0 { memory.at } else { dice.below(memory.at + 1) }]
        drawn: Text = if dice.below(3) == 0 { "p0:0,0,0,0" } else { version.plan }
        if dice.below(3) == 0 { click_each(tab, ["Puzzles", "The little pool"]) }
        playing.open_drawing(tab, "{step}.svg", drawn)
        memory.start(saved_plan(tab), repeat, ready_made)
      }
      19 | 20 => {
        if memory.listed.is_empty() { continue }
        place = dice.below(memory.listed.size)
        click_each(tab, ["New", css(".earlier .choice:nth-child({place + 1})")])
        chosen = copy memory.listed[place]
        memory.start(chosen.plan, chosen.repeat, ready_made)
      }
      else => {
        tab.reload()
        memory = Memory { versions: [memory.board()], listed: memory.listed }
      }
    }

    expect (saved_plan(tab), repeat_of(tab)) == (memory.board().plan, memory.board().repeat)
    expect playing.listed_plans(tab) == memory.listed.map(it => it.plan)
  }
}

test "a repeat that another tab chose goes with the courtyard, even if this one slept through it" {
  set_time_limit(120s)
  tab = open_tab("/")
  press_each(tab, "4 up enter")
  if each(true, false) {
    click_each(open_tab("/"), ["×10", "Mirror"])
    expect board_of(tab) == "71 pieces at ×10"
  } else {
    tab.store(:local, "symmetry", `{"folds": "ten", "is_mirrored": false}`, is_heard: false)
  }

  click_each(tab, ["New", "Orchard", "Undo"])
  expect board_of(tab) == "71 pieces at ×10"
  other = open_tab("/")
  click_each(tab, ["Redo", "New", css(".choice", text: "71 pieces")])
  expect board_of(tab) == "71 pieces at ×10" and board_of(other) == "71 pieces at ×10"
}
