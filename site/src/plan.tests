import ./samples

expect write(samples.lone_decagon()) == "d0:0,-1,0,-1"
expect read("") == Courtyard()

test "a plan reads back as the same courtyard" {
  courtyard = samples.jumble(each(0..10), 30)
  expect read(write(courtyard)) == courtyard
}

test "a wall is saved with the tiles, or with none" (wall: Wall) {
  courtyard = each(Courtyard(), samples.lone_decagon()).with_wall(wall)
  expect read(write(courtyard)) == courtyard
}

expect write(samples.lone_decagon().with_wall(:oblong(12, 8))) == "wall:12x8 d0:0,-1,0,-1"
expect read("d0:0,-1,0,-1")?.wall == Wall.unwalled

test "a damaged plan is refused" {
  text = each(
    "x0:0,0,0,0",
    "d10:0,0,0,0",
    "d0:0,0,0",
    "d0:0,0,0,0.5",
    "d0",
    "wall:3",
    "wall:31 d0:0,0,0,0",
    "wall:7.5",
    "wall:12x",
    "wall:12x3",
    "wall:12 wall:12",
    "é",
    "d0:9223372036854775807,0,0,0",
    "d0:0,0,0,0 p0:0,0,0,0",
  )
  expect read(text) is none
}
