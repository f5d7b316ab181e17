// What the browser keeps of the player's own courtyards: the one that's in play, its Repeat and
// Mirror, and the earlier ones that New lists.
//
// A failed save never costs a courtyard that was saved before, for three reasons:
// - One that a new start replaces waits in the backlog until it's on the stored shelf, and nothing
//   is saved over it before then. That's `list_and_save`.
// - The shelf is put back if the new courtyard can't be saved too, so its oldest isn't dropped for
//   nothing.
// - A tab takes in other tabs' moves before it makes one, and after a failure doesn't save over
//   what they've saved since. That's `catch_up` and `save_plan`.
import json
import storage
import ./backlog { Backlog }
import ./courtyard { Courtyard }
import ./design { Design }
import ./plan
import ./shelf { Shelf }
import ./symmetry { Symmetry }
import ./yard

const first_design = Design.rose_court

// The player's work is kept in :unsent, which is the only area that outlasts a crash.
live saved_plan = storage.slot<Text>(
  "plan",
  "",
  from_text: checked_plan,
  area: :unsent,
  on.outside_change: follow_saved_plan(),
)

// What the page's first version saved. This is only read.
live former_plan = storage.slot<Text>("plan", "")

live saved_repeat =
  storage.slot("symmetry", first_design.symmetry(), on.outside_change: follow_saved_repeat())

// This is the truth about the earlier courtyards, and what a reload would list.
live stored_shelf = storage.slot("shelf", Shelf {}, area: :unsent)

// A slot whose save has failed holds on to that value, and stops hearing other tabs. So the shelf
// is written through a second slot, whose value is never read.
live shelf_writer = storage.slot("shelf", Shelf {}, area: :unsent)

// Between moves, nothing waits here unless a save has failed.
var backlog = Backlog()
live waiting = @backlog.waiting(yard.start)

// What New lists, which is the stored shelf as it will be once nothing is waiting.
pub live earlier = shelf_with_waiting()

fn shelf_with_waiting() -> Shelf {
  var shelf = copy @stored_shelf.value
  for work in @waiting { shelf.put_away(work.plan, work.repeat) }
  shelf
}

pub fn opening_courtyard() -> Courtyard {
  saved_courtyard() else former_courtyard() else first_design.courtyard()
}

pub fn opening_repeat() -> Symmetry { @saved_repeat.value }

// The slot sets aside any text that this rejects, so that the next save doesn't destroy it.
fn checked_plan(saved: Str) -> Text? {
  text = try json.try_decode<Text>(saved)
  if plan.read(text) is none { none } else { text }
}

fn saved_courtyard() -> Courtyard? {
  plan.read(try @saved_plan.found) else panic("a plan that was checked can't be read")
}

fn former_courtyard() -> Courtyard? { plan.read(try @former_plan.found) }

// Another tab's courtyard takes the place of whatever this one hasn't saved. But if the saved copy
// is gone or damaged, the one in this tab is all that's left, so it stays.
fn follow_saved_plan() {
  yard.take_outside_courtyard(saved_courtyard() else return)
  @backlog = Backlog()
}

fn follow_saved_repeat() { yard.take_outside_repeat(@saved_repeat.value) }

// A tab that was asleep may have missed another's moves. Call this before any change that's saved.
pub fn catch_up() {
  @saved_plan.read_again()
  @stored_shelf.read_again()
  @saved_repeat.read_again()
}

// Call this just before `next` takes the board as a new start.
pub fn note_new_start(next: Courtyard) { @backlog.note_new_start(yard.game, next) }

// A move in a puzzle changes nothing that's kept here, but is a chance to list what's waiting.
pub fn save() {
  if not @waiting.is_empty() {
    list_and_save()
  } else if yard.site is none {
    save_without_listing()
  } else {
    return
  }

  @stored_shelf.read_again()
  save_repeat()
}

// Saves the shelf and then the courtyard, or else leaves both as they were.
fn list_and_save() {
  shelf_before = copy @stored_shelf.value
  @shelf_writer.set(@earlier)
  if @shelf_writer.has_failed { return }
  save_plan()
  if @saved_plan.has_failed { return @shelf_writer.set(shelf_before) }
  @backlog.note_listed(yard.start)
}

fn save_without_listing() {
  // The page warns of a failed save until that slot has saved again.
  if @shelf_writer.has_failed { @shelf_writer.set(@stored_shelf.value) }
  save_plan()
}

// After a failure, `change` won't erase what another tab has saved since. But it would also take a
// cleared storage for that.
fn save_plan() {
  text = plan.write(yard.game.own_court())
  if Storage.get(:unsent, "plan") is none { return @saved_plan.set(text) }
  @saved_plan.change(it => it = text)
}

// The saved repeat belongs to the saved courtyard, so it waits while the board can't be saved.
pub fn save_repeat() {
  if @waiting.is_empty() and not @saved_plan.has_failed { @saved_repeat.set(yard.game.repeat()) }
}
