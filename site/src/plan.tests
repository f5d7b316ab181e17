import ./samples

expect write(samples.lone_decagon()) == "d0:0,-1,0,-1"
expect read("") == Courtyard()

test "a plan reads back as the same courtyard" {
  courtyard = samples.jumble(each(0..10), 30)
  expect read(write(courtyard)) == courtyard
}

test "a damaged plan is refused" {
  text = each(
    "x0:0,0,0,0",
    "d10:0,0,0,0",
    "d0:0,0,0",
    "d0:0,0,0,0.5",
    "d0",
    "é",
    "d0:9223372036854775807,0,0,0",
    "d0:0,0,0,0 p0:0,0,0,0",
  )
  expect read(text) is none
}
