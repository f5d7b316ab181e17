import ./samples

const twofold = Symmetry { folds: :two }
const pair = "r0:0,0,0,0 r0:1,0,0,0"
const pentagon = "p0:0,0,0,0"

fn courtyard_of(text: Str) -> Courtyard { plan.read(text) else panic("it's not a plan") }

fn Backlog.start_over(edit self, edit game: Game, next: Str) {
  @note_new_start(game, courtyard_of(next))
  game.start_over(courtyard_of(next), Symmetry {})
}

fn Backlog.plans(self, game: Game) -> List<Text> { @waiting(game.start()).map(it => it.plan) }

test "a replaced courtyard waits with its repeat until it's listed, but a design doesn't" {
  var backlog = Backlog(), game = Game(courtyard_of(pair), twofold)
  for next in [samples.lone_star, pentagon] { backlog.start_over(edit game, next) }
  expect backlog.waiting(game.start()) == [Replaced { plan: pair, repeat: twofold, start: 0 }]
  backlog.note_listed(game.start())
  expect backlog.plans(game) == []
}

test "the same pieces replace nothing, in whatever order they were laid" {
  var backlog = Backlog(), game = Game(courtyard_of(pair), twofold)
  backlog.start_over(edit game, each(pair, "r0:1,0,0,0 r0:0,0,0,0"))
  expect backlog.plans(game) == []
}

test "a courtyard doesn't wait while it's back on the board, by Undo or by New" {
  var backlog = Backlog(), game = Game(courtyard_of(pair), twofold)
  backlog.start_over(edit game, pentagon)
  expect game.undo() and backlog.plans(game) == []
  backlog.note_listed(game.start())
  expect game.redo() and backlog.plans(game) == [pair]
  backlog.start_over(edit game, pair)
  expect backlog.plans(game) == [pentagon]
}
