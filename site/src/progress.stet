// Which puzzles the player has solved, which the browser keeps between visits.
import storage
import ./puzzle { Puzzle }
import ./scene
import ./yard

live saved_solved = storage.slot("solved", List<Puzzle>(), area: :unsent)

// What the page's first version saved. This is only read.
live former_solved = storage.slot("solved", List<Puzzle>())

pub live solved = @former_solved.value + @saved_solved.value

// Whether there's a puzzle on the board that has reached its goal.
pub live is_solved = yard.site is some(site) and site.puzzle.is_solved_by(scene.totals)

pub fn save() {
  current = yard.site?.puzzle else return
  if @is_solved and not @solved.has(current) { @saved_solved.change(it => it.push(current)) }
}
