// What the page has to say of the player's last command, such as a move, a refusal or a hint. While
// there's a message, the advice shows it in place of its own suggestion.
//
// A message goes when the player moves on, by aiming at something, pressing Escape, or changing the
// tool, the turn, the repeat or the courtyard. If it's only the view that brings something under a
// resting mouse, a message goes just if it was about the place that was there before.

// A line of the advice.
pub data Line { text: Text, is_refusal: Bool = false }

// A message is about the place that's aimed at, or about the courtyard as a whole.
pub type Subject = place | courtyard

pub var line: Line? = none
var subject = Subject.courtyard

pub fn say(about: Subject, text: Str) { (@subject, @line) = (about, Line { text }) }

pub fn refuse(about: Subject, reason: Str) {
  (@subject, @line) = (about, Line { text: reason, is_refusal: true })
}

pub fn player_moved_on() { @line = none }

pub fn view_moved_on() {
  if @subject == :place { @line = none }
}
