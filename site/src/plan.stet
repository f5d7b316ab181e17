// A courtyard as a line of text, for saving. Each word is a tile: its kind's initial, the heading
// of its first side, and that side's exact starting corner, as in "d0:0,-1,0,-1".
import ./courtyard { Courtyard, is_in_reach }
import ./kind { Kind }
import ./point { Heading, Point, Side }
import ./tile { Tile, the_first_side_decides }

part proofs/plan

pub fn write(courtyard: Courtyard) -> Text {
  claim read(result) == courtyard

  courtyard.tiles.map(write_tile).join(" ")
}

// Returns none if the text is malformed, or if its tiles break a rule of the courtyard.
pub fn read(text: Str) -> Courtyard? {
  claim every saved: Courtyard {
    if is_plan_of(text, saved) { result == saved }
  }

  var courtyard = Courtyard()
  for word in text.words() {
    invariant every saved: Courtyard {
      if is_plan_of(text, saved) { courtyard.tiles.is_prefix_of(saved.tiles) }
    }

    invariant courtyard.tiles.size <= text.word_list().size
      and _rest.remaining() == text.word_list()[courtyard.tiles.size..]

    tile = try read_tile(word)
    courtyard.lay(tile) catch _ { return none }
  }

  courtyard
}

fn initial(kind: Kind) -> Text { kind.name.first_bytes(1) }

fn write_tile(tile: Tile) -> Text {
  claim result == word_for(tile)

  Side { from, heading } = tile.sides[0]
  "{initial(tile.kind)}{heading}:{from.a},{from.b},{from.c},{from.d}"
}

pub fn read_tile(word: Str) -> Tile? {
  claim every tile: Tile {
    if word == word_for(tile) and is_in_reach(tile.sides[0].from) { result == tile }
  } by {
    a_word_splits(tile)
    if result is some(found) { the_first_side_decides(found, tile) }
  }

  kind = try Kind.all.first_where(it => word.starts_with(initial(it)))
  (digit, some(corner)) = (try word.strip_prefix(initial(kind))).cut(':') else return none
  heading = try Heading.of(try digit.to_int())
  Tile(kind, Side { from: try read_point(corner), heading })
}

fn read_point(text: Str) -> Point? {
  claim every point: Point {
    if text == numbers_of(point) and is_in_reach(point) { result == point }
  } by {
    numbers_split(point)
  }

  [a, b, c, d] = text.split(',').list() else return none
  corner = Point { a: try a.to_int(), b: try b.to_int(), c: try c.to_int(), d: try d.to_int() }
  if is_in_reach(corner) { corner } else { none }
}
