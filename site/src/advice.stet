// The line under the courtyard, which says what just happened or what to do next.
import icons { Icon }
import ./aim
import ./courtyard { Refusal }
import ./fitting { Move }
import ./hand
import ./message { Line }
import ./paving
import ./pivot { Pivot, central }
import ./symmetry { Symmetry }
import ./yard

// Advice that wraps grows upward, and could reach the zoom buttons. So a long line is set smaller,
// and in a narrow window keeps to their left. These are the most bytes that a short one has. With
// no wall, they leave out the refusal of a move that would pass 600 pieces. With one, they also
// leave out what's said of Pave, dead ends and cut ribbons, which often takes two lines.
const longest_short_line = 80
const longest_short_line_with_wall = 50

pub view Advice() {
  line = message.line else suggestion()

  <p class="advice" class.refused={line.is_refusal} class.long={is_long(line)} role="status">
    {line.text}
  </p>
  if aim.is_pinned {
    <PinnedButtons/>
  } else if hand.can_turn {
    <small class="turn-tip"><kbd>"R"</kbd>" or a right click turns it"</small>
  }
}

// What's said of copies that can't join up always counts as long.
fn is_long(line: Line) -> Bool {
  if message.line is none and hand.move is some(move) and move.copies_off_grid > 0 { return true }
  line.text.size
    > if yard.wall == :unwalled { longest_short_line } else { longest_short_line_with_wall }
}

view PinnedButtons() {
  if hand.can_turn {
    <button on.click={hand.turn()}><Icon name={icons.rotate_cw}/>"Turn"</button>
  }
  if hand.move is some(move) {
    <button class="primary" disabled={move.refusal is not none} on.click={hand.use()}>
      "Lay it"
    </button>
  }
  if not hand.to_lift.is_empty() {
    <button class="primary" on.click={hand.use()}>"Lift it"</button>
  }
}

fn suggestion() -> Line {
  if paving.pave.running and hand.move is none and hand.traced is none {
    return Line { text: "Paving…" }
  }

  if hand.move?.refusal is some(refusal) {
    return Line { text: refusal.reason(), is_refusal: true }
  }

  text: Text = match hand.held {
    :piece(_) => about_laying()
    :lift => about_lifting()
    :trace => about_tracing()
    :pivot => about_the_pivot()
  }

  Line { text }
}

fn about_laying() -> Text {
  if hand.has_run_out { return Refusal.spent.reason() }
  is_first = yard.court.tiles.is_empty()
  if hand.move is none and not is_first { return "Choose a piece, and bring it to a free edge." }
  var text: Text = if is_first { "The first piece goes in the center" } else { "It fits" }
  if not hand.would_fill.is_empty() {
    text.add(" and closes {hand.would_fill.size.with_noun("ribbon", "ribbons")}")
  }

  text.add(if hand.move is some(move) { about_copies(move) } else { "." })
  if not hand.new_dead_ends.is_empty() {
    text.add(" It leaves {hand.new_dead_ends.size.with_noun("new dead end", "new dead ends")}.")
  }

  text
}

// Ends the sentence that says that the piece fits.
fn about_copies(move: Move) -> Text {
  (without_room, off_grid) = (move.copies_without_room, move.copies_off_grid)
  no_room = ", but {without_room.with_noun("copy has", "copies have")} no room"
  cant_join = "can't join up. Try {name_of(Symmetry.suited_to(yard.pivot))}."
  match (without_room, off_grid) {
    (0, 0) => "."
    (_, 0) => "{no_room}."
    (0, _) => ", but {off_grid.with_noun("copy", "copies")} {cant_join}"
    else => "{no_room}, and {off_grid} {cant_join}"
  }
}

// Mirror is named only if it has to be off.
fn name_of(repeat: Symmetry) -> Text {
  "×{repeat.folds.count}{if repeat.is_mirrored { "" } else { " without Mirror" }}"
}

fn about_lifting() -> Text {
  count = hand.to_lift.size
  if count > 0 { return "This lifts {count.with_noun("piece", "pieces")}." }
  if yard.site is not none { return "Choose one of your own pieces to lift." }
  "Choose a piece to lift out of the courtyard."
}

fn about_tracing() -> Text {
  ribbon = hand.traced else return "Point at a ribbon to see where it goes."
  crossings = ribbon.crossings()
  over = crossings.count(crossing => crossing.level == :over)
  what = if ribbon.holds_water(yard.wall) {
    "Closed, so it holds water"
  } else if ribbon.is_loop() {
    "Not all inside the wall, so it's a path"
  } else {
    "Open, so it's a path"
  }

  "{what}. Crossings: {over} over, {crossings.size - over} under."
}

fn about_the_pivot() -> Text {
  tile = hand.to_pivot_on else {
    if yard.pivot == central { return "Choose a piece to repeat round." }
    return "Choose a piece, or bare ground for the center."
  }

  if [yard.pivot, central].has(Pivot.middle_of(tile)) {
    return "This puts the pivot at the center."
  }

  "This puts the pivot on the {tile.kind.label.lower_ascii()}."
}
