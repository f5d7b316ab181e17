// The player's courtyards that new starts have replaced, and that aren't on the stored shelf yet.
import ./courtyard { Courtyard }
import ./design { Design }
import ./game { Game }
import ./plan
import ./symmetry { Symmetry }

// `start` is the number of the new start that it grew from.
pub data Replaced { plan: Text, repeat: Symmetry, start: Size }

// The oldest comes first. One that comes back on the board keeps its place here, since Undo or Redo
// may take it off again.
pub type Backlog { replaced: List<Replaced> = [] }

pub fn Backlog.new() -> Backlog { Backlog {} }

// Those that have to be listed while that start is on the board.
pub fn Backlog.waiting(self, on_board: Size) -> List<Replaced> {
  @replaced.filter(it => it.start != on_board)
}

pub fn Backlog.note_listed(edit self, on_board: Size) {
  @replaced.retain(it => it.start == on_board)
}

// Call this just before `next` takes the board.
pub fn Backlog.note_new_start(edit self, game: Game, next: Courtyard) {
  // The same pieces in another order look the same, so the player loses nothing to them.
  if not next.coincides(game.own_court()) { @take_off_board(game) }
  @put_on_board(game, next)
}

// It takes the place of any earlier version of itself. A design is left out only if it's exactly
// as New gives it, since pieces that are in another order have been laid by the player.
fn Backlog.take_off_board(edit self, game: Game) {
  @replaced.retain(it => it.start != game.start())
  if Design.all.any(design => design.courtyard() == game.own_court()) { return }
  @replaced.push(Replaced {
    plan: plan.write(game.own_court()),
    repeat: game.repeat(),
    start: game.start(),
  })
}

// The player may be going back to one that's waiting. It's known by its plan, as it is on the
// shelf, and two plans are the same just when their courtyards are exactly equal.
fn Backlog.put_on_board(edit self, game: Game, next: Courtyard) {
  for edit work in @replaced {
    if work.plan == plan.write(next) { work.start = game.start_of(next) }
  }
}
