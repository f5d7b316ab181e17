// The list of puzzles, and the card for the one that's being played.
import icons { Icon }
import ./commands
import ./garden { Thumbnail }
import ./hand
import ./progress
import ./puzzle { Puzzle, Site }
import ./sheet { Sheet }
import ./tally

pub view PuzzleList() {
  <Sheet title="Puzzles">
    <p class="muted">
      "Bring the water back with just a few pieces. Your own courtyard will wait for you."
    </p>
    <div class="choices of-puzzles">
      for choice in Puzzle.all {
        <button type="button" class="plain choice" on.click={commands.run(:attempt(choice))}>
          <Thumbnail tiles={Site(choice).ruin.tiles}/>
          <strong>{choice.title}</strong>
          if progress.solved.has(choice) { <span class="badge success">"Solved"</span> }
        </button>
      }
    </div>
  </Sheet>
}

pub view PuzzleCard(current: Puzzle) {
  <section class="puzzle" class.solved={progress.is_solved}>
    <h2>{current.title}</h2>
    <p role="status">
      if progress.is_solved { "Solved! The water runs again." } else { {current.story} }
    </p>
    <p class="goal">
      "Goal: {tally.count_channels(current.channels)}"
      if current.beds > 0 { " and {tally.count_beds(current.beds)}" }
    </p>
    <div class="row">
      if not progress.is_solved {
        <button on.click={hand.ask_for_hint()}><Icon name={icons.lightbulb}/>"Hint"</button>
      } else if Puzzle.all.get(Int(current) + 1) is some(next) {
        <button class="primary" on.click={commands.run(:attempt(next))}>"Next puzzle"</button>
      }
      <button on.click={commands.run(:go_home)}>"My courtyard"</button>
    </div>
  </section>
}
