// The line under the courtyard, which says what just happened or what to do next.
import ./hand { Report }

pub view Advice() {
  line = hand.report else suggestion()

  <p class="advice" class.refused={line.is_refusal} role="status">{line.text}</p>
}

fn suggestion() -> Report {
  if hand.move?.refusal is some(refusal) {
    return Report { text: refusal.reason, is_refusal: true }
  }

  text: Text = match hand.held {
    :piece(_) => about_laying()
    :lift => about_lifting()
  }

  Report { text }
}

fn about_laying() -> Text {
  move = hand.move else return "Choose a piece, and bring it to the courtyard's edge."
  if move.copies_left_out == 0 { return "It fits." }
  "It fits, but {move.copies_left_out.with_noun("copy has", "copies have")} no room."
}

fn about_lifting() -> Text {
  if hand.to_lift.is_empty() { return "Choose a piece to lift out of the courtyard." }
  "This lifts {hand.to_lift.size.with_noun("piece", "pieces")}."
}
