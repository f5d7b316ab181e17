// What becomes of the player's courtyards when the browser's storage is full, or nearly so.
import json
import random
import test_tabs { BrowserTab, css, open_tab }
import ./playing {
  board_of, click_each, let_pave_finish, listed_in_new, listed_plans, open_desktop, open_drawing,
  pieces, press_each, repeat_of, start, store_plan,
}
import ./samples { lone_star }
import ./shelf { Shelf }
import ./survey
import ./symmetry { Folds, Symmetry }

with test_tabs

// Chromium lets a site store this many characters.
const quota = 5 * 1024 * 1024

// The page keeps a little bookkeeping beside its values, which a test can't see.
const bookkeeping = 300

// Fills the storage until there's room for about this many more characters.
fn leave_room(tab: BrowserTab, room: Size) {
  used = ["plan", "shelf"].sum(key => (tab.stored(:unsent, key) else "").size)
  tab.store(:local, "filler", "x".repeat(quota - bookkeeping - used - room))
}

fn free_storage(tab: BrowserTab) {
  tab.set_storage_full(false)
  tab.store(:local, "filler", none)
}

fn says_unsaved(tab: BrowserTab) -> Bool {
  tab.is_visible("Your changes couldn't be saved on this device.")
}

test "the game goes on when the browser has no room to save it" {
  tab = open_tab("/")
  tab.set_storage_full(true)
  tab.click("×1")
  press_each(tab, "2 down enter")
  expect pieces(tab) == "67 pieces"
}

test "moves that couldn't be saved aren't swapped for the older saved copy" {
  tab = start("Lone star")
  tab.click("×1")
  tab.set_storage_full(true)
  press_each(tab, "2 up enter down enter")
  expect pieces(tab) == "3 pieces"
  expect says_unsaved(tab)
  tab.set_storage_full(false)
  tab.click("Undo")
  tab.reload()
  expect pieces(tab) == "2 pieces"
}

fn open_paved() -> BrowserTab {
  tab = open_tab("/")
  click_each(tab, ["Round", "Pave"])
  let_pave_finish()
  expect pieces(tab) == "166 pieces"
  tab
}

fn expect_paved(tab: BrowserTab) {
  expect (pieces(tab), playing.standing(tab)) == ("166 pieces", "Finished")
  expect repeat_of(tab) == "×5 mirrored"
}

test "a new courtyard isn't saved over one that there's no room to list" {
  set_time_limit(120s)
  tab = open_paved()
  leave_room(tab, 200)
  click_each(tab, ["New", "Lone star"])
  expect pieces(tab) == "1 piece" and says_unsaved(tab)
  tab.reload()
  expect_paved(tab)
}

test "once there's room, the next move lists the old courtyard and saves the new" {
  set_time_limit(120s)
  tab = open_paved()
  tab.set_storage_full(true)
  click_each(tab, ["New", "Lone star"])
  free_storage(tab)
  press_each(tab, "2 up enter")
  expect playing.advice(tab).starts_with("10 pieces laid.") and not says_unsaved(tab)
  tab.reload()
  expect pieces(tab) == "11 pieces" and repeat_of(tab) == "×10 mirrored"
  click_each(tab, ["New", css(".earlier .choice", text: "166 pieces")])
  expect_paved(tab)
}

test "two courtyards can wait for room, and each is then listed with its repeat" {
  set_time_limit(120s)
  tab = open_desktop()
  click_each(tab, ["Round", "Pave"])
  let_pave_finish()
  expect_paved(tab)
  tab.set_storage_full(true)
  click_each(tab, ["New", "Lone star"])
  press_each(tab, "2 up enter")
  click_each(tab, ["New", "Orchard"])
  expect says_unsaved(tab) and listed_in_new(tab) == ["11 pieces", "166 pieces"]
  free_storage(tab)
  tab.click("Round")
  expect not says_unsaved(tab)
  tab.reload()
  expect board_of(tab) == "45 pieces at ×2 mirrored"
  expect listed_in_new(tab) == ["11 pieces", "166 pieces"]
  click_each(tab, ["New", css(".earlier .choice", text: "11 pieces")])
  expect board_of(tab) == "11 pieces at ×10 mirrored"
  click_each(tab, ["New", css(".earlier .choice", text: "166 pieces")])
  expect_paved(tab)
}

test "a move in a puzzle will do too" {
  set_time_limit(120s)
  tab = open_with_full_list()
  tab.set_storage_full(true)
  click_each(tab, ["New", "Lone star", "Puzzles", "The little pool"])
  free_storage(tab)
  press_each(tab, "down enter")
  expect (saved_in(tab).board.plan, listed_plans(tab)[0]) == (lone_star, row(30))
}

test "room can also be made by clearing all that the site has stored" {
  set_time_limit(120s)
  tab = open_with_full_list()
  tab.set_storage_full(true)
  click_each(tab, ["Round", "New", "Lone star"])
  free_storage(tab)
  for key in ["plan", "shelf"] { tab.store(:unsent, key, none) }
  tab.click("Round")
  expect saved_in(tab).board.plan == "wall:20 {lone_star}" and not says_unsaved(tab)
  expect listed_plans(tab) == ["wall:20 {row(30)}"]
}

// A row of rhombuses, whose plan takes about 12 characters for each.
fn row(length: Size) -> Text { List.filled_by(length, i => "r0:{i},0,0,0").join(" ") }

data Work { plan: Text, folds: Folds? }

// What a reload would bring back.
data Saved { board: Work, listed: List<Work> }

fn saved_in(tab: BrowserTab) -> Saved {
  list = json.decode<Shelf>(tab.stored(:unsent, "shelf") else "")
  Saved {
    board: Work {
      plan: survey.saved_plan(tab),
      folds: json.decode<Symmetry>(tab.stored(:local, "symmetry") else "").folds,
    },
    listed: list.plans.map(plan => Work { plan, folds: list.repeats.get(plan)?.folds }),
  }
}

// The list is full, and its oldest are from a version of the page that kept no repeats.
fn open_with_full_list() -> BrowserTab {
  tab = open_tab("/")
  var list = Shelf { plans: [row(11), row(12), row(13)] }
  for length in 1..=5 { list.put_away(row(length), Symmetry { folds: :two }) }
  tab.store(:unsent, "shelf", json.encode(list))
  store_plan(tab, row(30))
  tab.store(:local, "symmetry", json.encode(Symmetry { folds: :five }))
  tab
}

// What the player has done. `replaced` has their courtyards that have left the board since the
// last save, newest first.
data Player { saved: Saved, board: Work, replaced: List<Work> = [] }

fn Player.listed(self) -> List<Work> {
  var listed = @replaced + @saved.listed.filter(it => not @replaced.any(new => new.plan == it.plan))
  listed.truncate(8)
  listed
}

fn Player.go_back_to(edit self, work: Work) {
  @replaced.retain(it => it.plan != work.plan)
  @board = work
}

fn Player.start(edit self, work: Work) {
  if @board.plan != lone_star { @replaced.insert(0, @board) }
  @go_back_to(work)
}

// A step is either saved whole, or else the page says so and all that was saved is as it was.
fn Player.look_at(edit self, tab: BrowserTab) {
  if not says_unsaved(tab) {
    @saved = Saved { board: @board, listed: @listed() }
    @replaced = []
  }

  expect saved_in(tab) == @saved
  expect pieces(tab)
    == @board.plan.words().list().count(it => it.has(',')).with_noun("piece", "pieces")
}

test "however much room there is, a step is saved whole or not at all, and the page says which" {
  set_time_limit(120s)
  var dice = random.new(each(1, 2, 3))
  tab = open_with_full_list()
  var player = Player { saved: saved_in(tab), board: saved_in(tab).board }
  var has_room = true, unsaved_steps = 0
  for step in 0..27 {
    if step % 3 == 0 {
      free_storage(tab)
      kind = dice.below(5)
      has_room = kind == 0
      if kind == 1 { tab.set_storage_full(true) }
      if kind > 1 { leave_room(tab, dice.below(400)) }
    }

    before = copy player.board
    match dice.below(10) {
      0..=3 => {
        is_ready_made = dice.below(3) == 0 and before.plan != lone_star
        plan: Text = if is_ready_made {
          lone_star
        } else {
          "{row([1, 20, 50][dice.below(3)])} p0:0,{step + 9},0,0"
        }

        open_drawing(tab, "{step}.svg", plan)
        player.start(Work { ..before, plan })
        for i in 0..dice.below(4) {
          player.look_at(tab)
          tab.click(["Undo", "Redo"][i % 2])
          if i % 2 == 0 { player.go_back_to(before) } else { player.start(Work { ..before, plan }) }
        }
      }
      4 | 5 => {
        place = dice.below(8)
        chosen = player.listed()[place]
        if chosen.plan == before.plan { continue }
        click_each(tab, ["New", css(".earlier .choice:nth-child({place + 1})")])
        player.start(Work { ..chosen, folds: chosen.folds else before.folds })
      }
      6 | 7 => {
        // This move puts up a wall, or takes it down.
        unwalled = before.plan.strip_prefix("wall:20 ")
        tab.click(if unwalled is none { "Round" } else { "None" })
        player.board.plan = if unwalled is some(plan) { plan } else { "wall:20 {before.plan}" }
      }
      8 => {
        folds = Folds.all[dice.below(4)]
        tab.click("×{folds.count}")
        player.board.folds = folds
        player.look_at(tab)
        continue
      }
      else => {
        tab.reload()
        player = Player { saved: player.saved, board: player.saved.board }
      }
    }

    player.look_at(tab)
    if says_unsaved(tab) { unsaved_steps += 1 }
    expect not (has_room and says_unsaved(tab))
  }

  expect unsaved_steps >= 5
}

type Failure = of_a_move | of_the_list | of_the_new_courtyard

test "a tab whose save has failed doesn't save over what another tab saves later" {
  set_time_limit(120s)
  first = open_with_full_list()
  store_plan(first, row(6))  // This takes less room than the oldest frees.
  failure = each(Failure.all)
  if failure == :of_the_new_courtyard { leave_room(first, 0) } else { first.set_storage_full(true) }
  if failure == :of_a_move {
    first.click("Round")
  } else {
    open_drawing(first, "long.svg", row(120))
  }

  expect says_unsaved(first)
  free_storage(first)
  second = open_tab("/")
  for length in [7, 8] { open_drawing(second, "{length}.svg", row(length)) }
  listed = listed_plans(second)
  first.click("Oblong")
  expect saved_in(first).board.plan.ends_with(row(8)) and listed_plans(first) == listed
  expect says_unsaved(first) == (failure != :of_the_list)
}
