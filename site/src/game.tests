import ./design { Design }
import ./point { Point, Side }
import ./puzzle { Puzzle }
import ./samples

type Plot = Int where 0 <= it < 4

type Step =
  | lay(Plot)
  | lift(Plot)
  | lift_all
  | undo
  | redo
  | begin
  | go_home
  | start_over
  | reload
  | set_wall(Wall)
  | choose_pivot(Plot?)

// These stand well clear of each other, and of any ruin.
fn bow_tie_at(plot: Int) -> Tile {
  Tile(:bow_tie, Side { from: Point { a: 50 + 5 * plot }, heading: 0 })
}

// The model of a history: every version of the board, which of them is showing, and which were new
// starts.
data Versions {
  boards: List<List<Tile>>,
  walls: List<Wall> = [:unwalled],
  at: Int = 0,
  starts: List<Int> = [],
}

fn Versions.board(self) -> List<Tile> { @boards[@at] }

fn Versions.wall(self) -> Wall { @walls[@at] }

fn Versions.change_to(edit self, board: [Tile], new_wall: Wall? = none) {
  wall = new_wall else @wall()
  if board == @board() and wall == @wall() { return }
  @at += 1
  @boards.truncate(@at)
  @boards.push(board)
  @walls.truncate(@at)
  @walls.push(wall)
  @starts = @starts.filter(version => version < @at)
}

test "a game agrees with plain lists of its boards" (steps: List<Step>) {
  site = Site(:broken_basin)  // Its stock has two bow ties.
  ruin = copy site.ruin.tiles
  lone = samples.lone_decagon()
  var game = Game(Courtyard(), Symmetry {})

  // The player's own comes first, and a puzzle's after it.
  var models: List<Versions> = [Versions { boards: [[]] }]
  var pivot_plot: Int? = none
  for step in steps {
    last = models.size - 1
    board = models[last].board()
    match step {
      :lay(plot) => {
        tile = bow_tie_at(plot)
        if board.has(tile) or (last == 1 and board.size == ruin.size + 2) {
          expect game.lay([tile]) fails
        } else {
          game.lay([tile])
          models[last].change_to(board + [tile])
        }
      }
      :lift(plot) => {
        game.lift([bow_tie_at(plot)])
        models[last].change_to(board.filter(tile => tile != bow_tie_at(plot)))
      }
      :lift_all => {
        game.lift(board)
        models[last].change_to(if last == 1 { ruin } else { [] })
      }
      :undo => {
        expect game.undo() == (models[last].at > 0)
        if models[last].starts.has(models[last].at) { pivot_plot = none }
        models[last].at = max(models[last].at - 1, 0)
      }
      :redo => {
        expect game.redo() == (models[last].at + 1 < models[last].boards.size)
        if models[last].starts.has(models[last].at + 1) { pivot_plot = none }
        models[last].at = min(models[last].at + 1, models[last].boards.size - 1)
      }
      :begin => {
        game.begin(site)
        models = [models[0], Versions { boards: [ruin] }]
        pivot_plot = none
      }
      :go_home => {
        game.go_home()
        models.truncate(1)
      }
      :start_over => {
        game.start_over(lone, Symmetry {})
        models.truncate(1)
        before = models[0].at
        models[0].change_to(lone.tiles, new_wall: Wall.unwalled)
        if models[0].at != before { models[0].starts.push(before + 1) }
        pivot_plot = none
      }
      :reload => {
        game.reload(lone)
        models[0] = Versions { boards: [lone.tiles] }
        pivot_plot = none
      }
      :set_wall(wall) => {
        game.set_wall(wall)
        if last == 0 { models[0].change_to(board, new_wall: wall) }
      }
      :choose_pivot(plot) => {
        game.choose_pivot(plot.map(it => bow_tie_at(it)))
        chosen: Int? = plot.map(it => Int(it))
        if last == 0 {
          pivot_plot = if chosen == pivot_plot { none } else { chosen }
        }
      }
    }

    shown = models[models.size - 1]
    expect game.court().tiles == shown.board() and game.own_court().tiles == models[0].board()
    expect game.court().wall == shown.wall() and game.own_court().wall == models[0].wall()
    expect game.pivot == (pivot_plot.map(plot => Pivot.middle_of(bow_tie_at(plot))) else central)
    expect game.can_undo() == (shown.at > 0)
      and game.can_redo() == (shown.at + 1 < shown.boards.size)
  }
}

test "Undo goes back 200 moves, and no further" {
  var game = Game(Courtyard(), Symmetry {})
  for plot in 0..203 { game.lay([bow_tie_at(plot)]) }
  while game.undo() {}
  expect game.court().tiles.size == 3
  while game.redo() {}
  expect game.court().tiles.size == 203
}

test "a paving is refused whole unless it has room and finishes the courtyard" {
  whole = Design.rose_court.courtyard().with_wall(:round(12))
  missing = whole.tiles.filter(tile => tile.kind == :decagon)
  holed = whole.without_tiles(missing)
  var game = Game(holed, Symmetry {})
  for tiles in [missing[..0], missing[1..], missing + [missing[0]]] {
    expect not game.pave(tiles) and game.court() == holed and not game.can_undo()
  }

  expect game.pave(missing) and game.court().tiles == holed.tiles + missing
  expect game.undo() and game.court() == holed and not game.can_undo()
}

test "after another tab's change, the pivot stays if its piece does" {
  both = Courtyard().with_tiles([bow_tie_at(0), bow_tie_at(1)])
  var game = Game(both, Symmetry {})
  game.choose_pivot(bow_tie_at(0))
  game.reload(both.without_tiles([bow_tie_at(1)]))
  expect game.pivot == Pivot.middle_of(bow_tie_at(0))
  game.reload(both.without_tiles([bow_tie_at(0)]))
  expect game.pivot == central
}
