// A courtyard as a line of text, for saving. Each word is a tile: its kind's initial, the heading
// of its first side, and that side's exact starting corner, as in "d0:0,-1,0,-1". If there's a
// wall, a word such as "wall:12" or "wall:12x8" comes first.
import ./courtyard { Courtyard, is_in_reach }
import ./kind { Kind }
import ./point { Heading, Point, Side }
import ./tile { Tile, the_first_side_decides }
import ./wall { Span, Wall }

part proofs/plan

pub fn write(courtyard: Courtyard) -> Text {
  claim read(result) == courtyard

  (write_wall(courtyard.wall) + courtyard.tiles.map(write_tile)).join(" ")
}

// Returns none if the text is malformed, or if its tiles break a rule of the courtyard.
pub fn read(text: Str) -> Courtyard? {
  claim every saved: Courtyard {
    if is_plan_of(text, saved) { result == saved }
  }

  words = text.words().list()
  wall = read_wall(words.first() else "")
  var courtyard = Courtyard().with_wall(wall else :unwalled)
  for at, word in words[Int(wall is not none)..] {
    invariant every saved: Courtyard {
      if is_plan_of(text, saved) {
        courtyard.wall == saved.wall and courtyard.tiles == saved.tiles[..at]
      }
    }

    tile = try read_tile(word)
    courtyard.lay(tile) catch _ { return none }
  }

  courtyard
}

fn write_wall(wall: Wall) -> List<Text> {
  match wall {
    :unwalled => []
    :round(width) => ["wall:{width}"]
    :oblong(width, height) => ["wall:{width}x{height}"]
  }
}

fn read_wall(word: Str) -> Wall? {
  (first, second) = (try word.strip_prefix("wall:")).cut('x')
  width = try Span.of(try first.to_int())
  height = second else return Wall.round(width)
  Wall.oblong(width, try Span.of(try height.to_int()))
}

fn initial(kind: Kind) -> Text { kind.name.first_bytes(1) }

fn write_tile(tile: Tile) -> Text {
  claim result == word_for(tile)

  Side { from, heading } = tile.sides[0]
  "{initial(tile.kind)}{heading}:{from.a},{from.b},{from.c},{from.d}"
}

pub fn read_tile(word: Str) -> Tile? {
  claim every tile: Tile {
    if word == word_for(tile) and is_in_reach(tile.sides[0].from) { result == tile }
  } by {
    a_word_splits(tile)
    if result is some(found) { the_first_side_decides(found, tile) }
  }

  kind = try Kind.all.first_where(it => word.starts_with(initial(it)))
  (digit, some(corner)) = (try word.strip_prefix(initial(kind))).cut(':') else return none
  heading = try Heading.of(try digit.to_int())
  Tile(kind, Side { from: try read_point(corner), heading })
}

fn read_point(text: Str) -> Point? {
  claim every point: Point {
    if text == numbers_of(point) and is_in_reach(point) { result == point }
  } by {
    numbers_split(point)
  }

  [a, b, c, d] = text.split(',').list() else return none
  corner = Point { a: try a.to_int(), b: try b.to_int(), c: try c.to_int(), d: try d.to_int() }
  if is_in_reach(corner) { corner } else { none }
}
