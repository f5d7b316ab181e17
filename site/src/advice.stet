// The line under the courtyard, which says what just happened or what to do next.
import ./hand { Report }

pub view Advice() {
  line = hand.report else suggestion()

  <p class="advice" class.refused={line.is_refusal} role="status">{line.text}</p>
}

fn suggestion() -> Report {
  move = hand.move
    else return Report { text: "Choose a piece, and bring it to the courtyard's edge." }
  if move.refusal is some(refusal) { return Report { text: refusal.reason, is_refusal: true } }
  if move.copies_left_out == 0 { return Report { text: "It fits." } }
  Report {
    text: "It fits, but {move.copies_left_out.with_noun("copy has", "copies have")} no room.",
  }
}
