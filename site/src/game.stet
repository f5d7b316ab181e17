// The player's own courtyard, any puzzle that's being played, and what Undo remembers of each.
import extra/undo { History }
import ./courtyard { Courtyard }
import ./gaps { is_finished }
import ./pivot { Pivot, central }
import ./puzzle { Attempt, Site }
import ./symmetry { Symmetry }
import ./tile { Tile }
import ./wall { Wall }

const undo_steps = 200

// A version of the player's own courtyard, and the number of the new start that it grew from.
data Own { court: Courtyard, start: Size }

pub type Game {
  own: Own,
  own_history: History<Own> = History<Own>.new(max_steps: undo_steps),
  // The Repeat and Mirror of each start. They're outside the history, so that Undo changes them
  // only by going back to another start.
  repeats: List<Symmetry>,
  // This is outside the history too, and only the courtyard that's on the board has one.
  pub readonly pivot: Pivot = central,
  pub readonly attempt: Attempt? = none,
  attempt_history: History<Attempt> = History<Attempt>.new(max_steps: undo_steps),
}
  claim @own_history.max_steps == undo_steps and @attempt_history.max_steps == undo_steps
  claim @attempt is none or @pivot == central
  // Nothing that's done in a puzzle touches the player's own courtyard, or its history.
  claim every pub method except [start_over, reload] {
    if old @attempt is not none or @attempt is not none {
      identical(@own, old @own) and identical(@own_history, old @own_history)
    }
  }
  // A move is one step. Undo takes it back and leaves the repeat alone. There's nothing to redo.
  claim every pub method except [
    undo,
    redo,
    begin,
    go_home,
    start_over,
    reload,
    set_repeat,
    choose_pivot,
  ] {
    if @court() == (old self).court() {
      identical(self, old self)
    } else {
      @undone().court() == (old self).court() and not @can_redo() and every chosen: Symmetry {
        if @repeat_after_undo(chosen) returns repeat { repeat == chosen }
      }
    }
  }
  claim every pub method except [undo, redo, start_over, set_repeat] {
    @repeat() == (old self).repeat()
  }
  // A move leaves the pivot alone, and so does undoing it.
  claim every pub method except [undo, redo, begin, start_over, reload, choose_pivot] {
    @pivot == old @pivot
  }
  claim every pub method except [undo, redo, begin, go_home, start_over, reload] {
    if @court() != (old self).court() { @undone().pivot == @pivot }
  }
  // Laying and lifting leave the wall alone.
  claim every pub method except [undo, redo, begin, go_home, start_over, reload, set_wall] {
    @court().wall == (old self).court().wall
  }
  // A courtyard that's off the board keeps the repeat that it left with.
  claim every pub method {
    every start, repeat in old @repeats { start == old @own.start or @repeats.get(start) == repeat }
  }

pub fn Game.new(take own: Courtyard, repeat: Symmetry) -> Game {
  claim result.court() == own and not result.can_undo() and not result.can_redo()
  claim result.repeat() == repeat and result.pivot == central

  Game { own: Own { court: own, start: 0 }, repeats: [repeat] }
}

pub fn Game.own_court(self) -> read Courtyard { @own.court }

// The number of the new start that the player's own courtyard grew from.
pub fn Game.start(self) -> Size { @own.start }

// The number that it would have after starting over with `courtyard`.
pub fn Game.start_of(self, courtyard: Courtyard) -> Size {
  if courtyard == @own.court { @own.start } else { @repeats.size }
}

// The Repeat and Mirror of the player's own courtyard.
pub fn Game.repeat(self) -> Symmetry { @repeats[@own.start] }

// This isn't a move.
pub fn Game.set_repeat(edit self, repeat: Symmetry) {
  claim @repeat() == repeat and identical(self, Game { ..old self, repeats: @repeats })

  @repeats[@own.start] = repeat
}

// Puts the pivot in the middle of a piece. It goes back to the center if it's there already, or for
// none, which is bare ground. This isn't a move, and a puzzle has no pivot to choose.
pub fn Game.choose_pivot(edit self, piece: Tile?) {
  claim identical(self, Game { ..old self, pivot: @pivot })
  claim if @attempt is none and piece is some(tile) and Pivot.middle_of(tile) != old @pivot {
    @pivot == Pivot.middle_of(tile)
  } else {
    @pivot == central
  }

  if @attempt is not none { return }
  chosen = if piece is some(tile) { Pivot.middle_of(tile) } else { central }
  @pivot = if chosen == @pivot { central } else { chosen }
}

// The courtyard that's on the board.
pub fn Game.court(self) -> read Courtyard {
  if @attempt is some(attempt) { attempt.court } else { @own.court }
}

pub fn Game.is_fixed(self, tile: Tile) -> Bool {
  @attempt is some(attempt) and attempt.site.is_fixed(tile)
}

// Lays all of the tiles, or fails with a Refusal and lays none.
pub fn Game.lay(edit self, tiles: [Tile]) {
  spec is_in_stock = if old @attempt is some(attempt) { attempt.has_in_stock(tiles) } else { true }
  claim succeeds == ((old self).court().has_room_for(tiles) and is_in_stock)
  claim if fails {
    identical(self, old self)
  } else {
    @court().tiles == (old self).court().tiles + tiles
  }

  if edit @attempt is some(attempt) {
    next = attempt.with_tiles(tiles)
    advance(edit attempt, next, edit @attempt_history)
  } else {
    @advance_own(@own.court.with_tiles(tiles))
  }
}

pub fn Game.lift(edit self, tiles: [Tile]) {
  claim every tile: Tile {
    @court().tiles.has(tile)
      == ((old self).court().tiles.has(tile) and ((old self).is_fixed(tile) or not tiles.has(tile)))
  }

  if edit @attempt is some(attempt) {
    next = attempt.without_tiles(tiles)
    advance(edit attempt, next, edit @attempt_history)
  } else {
    @advance_own(@own.court.without_tiles(tiles))
  }
}

// Lays the tiles as one move if they have room and finish the courtyard. If not, it returns false.
pub fn Game.pave(edit self, tiles: [Tile]) -> Bool {
  claim if result {
    is_finished(@court()) and @court().tiles == (old self).court().tiles + tiles
  } else {
    identical(self, old self)
  }

  claim if @attempt is none and (old self).court().with_tiles(tiles) returns grown {
    result == is_finished(grown)
  }

  if @attempt is not none { return false }
  paved = @own.court.with_tiles(tiles) catch _ { return false }
  if not is_finished(paved) { return false }
  @advance_own(paved)
  true
}

// This is a move. A puzzle offers no wall, so there it does nothing.
pub fn Game.set_wall(edit self, wall: Wall) {
  claim @court().tiles == (old self).court().tiles
  claim if @attempt is none { @court().wall == wall } else { identical(self, old self) }

  if @attempt is not none { return }
  @advance_own(@own.court.with_wall(wall))
}

// A move keeps the start that the courtyard grew from.
fn Game.advance_own(edit self, take court: Courtyard) {
  advance(edit @own, Own { court, start: @own.start }, edit @own_history)
}

fn advance<T: Equal + Copy>(edit value: T, take next: T, edit history: History<T>) {
  if next != value { history.record(replace(edit value, next)) }
}

pub fn Game.can_undo(self) -> Bool {
  if @attempt is none { @own_history.can_undo() } else { @attempt_history.can_undo() }
}

pub fn Game.can_redo(self) -> Bool {
  if @attempt is none { @own_history.can_redo() } else { @attempt_history.can_redo() }
}

// Returns false if there's nothing to undo.
pub fn Game.undo(edit self) -> Bool {
  claim result == old @can_undo()
  claim if result {
    identical(Game { ..@redone(), pivot: old @pivot }, old self)
  } else {
    identical(self, old self)
  }

  claim @pivot == if @own.start == old @own.start { old @pivot } else { central }

  @travel(:back)
}

pub fn Game.redo(edit self) -> Bool {
  claim result == old @can_redo()
  claim if result {
    identical(Game { ..@undone(), pivot: old @pivot }, old self)
  } else {
    identical(self, old self)
  }

  claim @pivot == if @own.start == old @own.start { old @pivot } else { central }

  @travel(:forward)
}

type Way = back | forward

// Takes one step through the history of the courtyard that's on the board, if it can.
fn Game.travel(edit self, way: Way) -> Bool {
  if edit @attempt is some(attempt) { return take_step(edit attempt, way, edit @attempt_history) }
  start = @own.start
  has_stepped = take_step(edit @own, way, edit @own_history)
  if @own.start != start { @pivot = central }
  has_stepped
}

fn take_step<T>(edit value: T, way: Way, edit history: History<T>) -> Bool {
  match way {
    :back => history.undo(edit value)
    :forward => history.redo(edit value)
  }
}

// These four are for claims, which can't make a call that edits.
fn Game.undone(self) -> Game {
  var game = self
  _ = game.undo()
  game
}

fn Game.redone(self) -> Game {
  var game = self
  _ = game.redo()
  game
}

fn Game.repeat_after_undo(self, chosen_first: Symmetry) -> Symmetry {
  var game = self
  game.set_repeat(chosen_first)
  game.undone().repeat()
}

fn Game.pivot_after_undo(self, chosen_first: Tile) -> Pivot {
  var game = self
  game.choose_pivot(copy chosen_first)
  game.undone().pivot
}

pub fn Game.begin(edit self, take site: Site) {
  claim @attempt?.site == site and @court() == site.ruin and not @can_undo() and not @can_redo()

  @pivot = central
  @attempt = Attempt(site)
  @attempt_history.clear()
}

pub fn Game.go_home(edit self) {
  claim @attempt is none and @court() == old @own.court

  @attempt = none
}

pub fn Game.start_over(edit self, take courtyard: Courtyard, repeat: Symmetry) {
  claim @attempt is none and @court() == courtyard and @repeat() == repeat
  claim @start() == (old self).start_of(courtyard)
  claim courtyard == old @own.court or @undone().court() == old @own.court
  claim if courtyard != old @own.court and (old self).repeat() returns before {
    every chosen: Symmetry {
      if @repeat_after_undo(chosen) returns back { back == before }
    }
  }

  claim @pivot == central
  claim if courtyard != old @own.court and (old self).repeat() returns _ {
    every chosen: Tile {
      if @pivot_after_undo(chosen) returns back { back == central }
    }
  }

  @go_home()
  @pivot = central
  if courtyard == @own.court { return @set_repeat(repeat) }
  advance(edit @own, Own { court: courtyard, start: @repeats.size }, edit @own_history)
  @repeats.push(repeat)
}

// Takes the courtyard that another tab saved. The history goes, or Undo could erase that tab's
// work. There's no telling that tab's move from a new start, so the pivot stays only on a piece.
pub fn Game.reload(edit self, take own: Courtyard) {
  claim @own.court == own and not @own_history.can_undo() and not @own_history.can_redo()
  claim identical(@attempt, old @attempt) and identical(@attempt_history, old @attempt_history)
  claim @pivot
    == if own.tiles.any(tile => Pivot.middle_of(tile) == old @pivot) { old @pivot } else { central }

  if not own.tiles.any(tile => Pivot.middle_of(tile) == @pivot) { @pivot = central }
  @own.court = own
  @own_history.clear()
}
