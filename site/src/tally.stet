// What a courtyard has in it, and how to tell the player what a move did.
pub data Tally { pieces: Int, channels: Int, beds: Int, paths: Int }

pub fn count_channels(count: Int) -> Text { count.with_noun("ribbon of water", "ribbons of water") }

pub fn count_beds(count: Int) -> Text { count.with_noun("flower bed", "flower beds") }

pub fn describe_change(before: Tally, after: Tally) -> Text {
  sentences: List<Text> = [
    sentence(after.pieces - before.pieces, "piece", "laid", "lifted"),
    sentence(after.channels - before.channels, "ribbon", "filled with water", "ran dry"),
    sentence(after.beds - before.beds, "star", "came into flower", "wilted"),
  ]
  sentences.filter(it => not it.is_empty()).join(" ")
}

fn sentence(change: Int, noun: Str, if_gained: Str, if_lost: Str) -> Text {
  if change == 0 { return "" }
  "{change.abs().with_noun(noun, "{noun}s")} {if change > 0 { if_gained } else { if_lost }}."
}
