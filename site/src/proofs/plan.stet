part of plan

spec fn is_word(text: [u8]) -> Bool {
  text.size > 0 and every byte in text { byte > ' ' }
}

spec fn numbers_of(point: Point) -> [u8] {
  opaque

  claim is_word(result)

  "{point.a},{point.b},{point.c},{point.d}"
}

spec fn word_for(tile: Tile) -> [u8] {
  opaque

  claim is_word(result) by { cases tile.kind }

  "{initial(tile.kind)}{tile.sides[0].heading}:" + numbers_of(tile.sides[0].from)
}

spec fn words_for(wall: Wall) -> List<[u8]> {
  match wall {
    :unwalled => []
    :round(width) => ["wall:{width}"]
    :oblong(width, height) => ["wall:{width}x{height}"]
  }
}

spec fn is_plan_of(text: [u8], courtyard: Courtyard) -> Bool {
  text.word_list() == words_for(courtyard.wall) + courtyard.tiles.map(word_for)
}

proof fn numbers_split(point: Point) {
  claim numbers_of(point).parts(',') == [
    signed_decimal(point.a),
    signed_decimal(point.b),
    signed_decimal(point.c),
    signed_decimal(point.d),
  ]

  unfold numbers_of(point)
}

proof fn a_word_splits(tile: Tile) {
  spec word = word_for(tile)
  spec side = tile.sides[0]
  claim every kind: Kind {
    initial(kind).size == 1 and word.starts_with(initial(kind)) == (kind == tile.kind)
  }

  claim word[1..].cut(':') == (signed_decimal(side.heading), some(numbers_of(side.from)))
}
