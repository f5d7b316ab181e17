// Runs Pave's search in a worker, so that the page goes on meanwhile, and says what came of it.
import worker
import ./courtyard { Courtyard }
import ./hand
import ./keeping
import ./message
import ./paver
import ./scene
import ./symmetry { Symmetry }
import ./tile { Tile }
import ./yard

// This leaves a second to check and draw the answer.
const time_to_search = 4s

const has_dead_ends = "No piece fits the marked sides. Lift a piece beside them first."
const not_found = "No paving found. Try lifting a few pieces, fewer repeats or a smaller wall."

data Job { court: Courtyard, repeat: Symmetry }

live on_the_board = Job { court: yard.court, repeat: yard.repeat }
var latest: Job? = none

pub action pave() {
  skip if running

  keeping.catch_up()
  if not scene.can_pave { return }
  hand.rest()
  if not scene.dead_ends.is_empty() { return message.refuse(:courtyard, has_dead_ends) }
  asked = copy @on_the_board
  @latest = asked
  answer = await race(() => await search(asked), () => await give_up())

  keeping.catch_up()
  if @on_the_board != asked { return }
  before = copy scene.totals
  if answer is some(tiles) and yard.pave(tiles) {
    hand.finish(before)
  } else {
    message.refuse(:courtyard, not_found)
  }
}

// A worker can't start if the network has gone since the page loaded. A search on the page's own
// thread can't be stopped, so that one is kept short.
fn search(asked: Job) -> List<Tile>? {
  await worker.run(() => paver.find(asked.court, asked.repeat))
    else paver.find(asked.court, asked.repeat, effort: paver.most_effort / 5)
}

fn give_up() -> List<Tile>? {
  await sleep(time_to_search)
  none
}

// A search is of no use once the player has moved on.
task abandon_search {
  restart on @on_the_board

  if @latest != @on_the_board { pave.stop() }
}
