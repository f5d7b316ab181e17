import ./point { origin }

const base = Side { from: origin, heading: 0 }

test "a tile set against a decagon shares one side with it, and doesn't overlap it" {
  kind = each(Kind.all)
  decagon = Tile(:decagon, base)
  for seam in decagon.sides {
    for posture in 0..kind.postures {
      tile = Tile.against(kind, seam, posture)
      expect tile.sides.has(seam.reversed())
      expect not tile.overlaps(decagon) and not tile.is_askew_to(decagon)
    }
  }
}

test "the postures of a kind are all the different ways to set it against a side" {
  kind = each(Kind.all)
  turns = kind.turns()
  ways = Set.of(List.filled_by(turns.size, start => turns[start..] + turns[..start]))
  expect ways.size == kind.postures
}

test "a tile overlaps itself, and one that it holds entirely" {
  decagon = Tile(:decagon, base)
  expect decagon.overlaps(decagon)
  expect decagon.overlaps(Tile(:rhombus, Side { from: Point { c: 1 }, heading: 0 }))
}

test "a bow tie's waist takes the blunt corner of a hexagon, but not another waist" {
  bow_tie = Tile(:bow_tie, base)
  snug = Tile.against(:hexagon, bow_tie.sides[1], 1)
  expect snug.sides.has(bow_tie.sides[2].reversed()) and not snug.overlaps(bow_tie)
  expect Tile.against(:bow_tie, bow_tie.sides[1], 2).overlaps(bow_tie)
}

test "tiles that meet along part of a side are askew, and those that meet at a corner aren't" {
  rhombus = Tile(:rhombus, base)
  part_way = Point { c: 1, d: -1 }  // This is 0.618 of a side along the x axis.
  slipped = Tile(:rhombus, Side { from: part_way, heading: 5 })
  expect not rhombus.overlaps(slipped)
  expect rhombus.is_askew_to(slipped) and slipped.is_askew_to(rhombus)
  expect not rhombus.is_askew_to(Tile(:rhombus, Side { from: origin, heading: 5 }))
}

test "a tile coincides with itself when it's counted from another side" {
  hexagon = Tile(:hexagon, base)
  expect hexagon.coincides(Tile(:hexagon, hexagon.sides[3]))
  expect not hexagon.coincides(Tile(:hexagon, hexagon.sides[1]))
}

test "a mirrored tile has the mirrored sides" {
  tile = Tile(each(Kind.all), Side { from: Point { a: 2, b: -1, d: 3 }, heading: each(0..10) })
  expect Set.of(tile.mirrored().sides) == Set.of(tile.sides.map(side => side.mirrored()))
}
