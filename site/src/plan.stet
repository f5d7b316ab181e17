// A courtyard as a line of text, for saving. Each word is a tile: its kind's initial, the heading
// of its first side, and that side's exact starting corner, as in "d0:0,-1,0,-1".
import ./courtyard { Courtyard, is_in_reach }
import ./kind { Kind }
import ./point { Heading, Point, Side }
import ./tile { Tile }

pub fn write(courtyard: Courtyard) -> Text { courtyard.tiles.map(write_tile).join(" ") }

// Returns none if the text is malformed, or if its tiles break a rule of the courtyard.
pub fn read(text: Str) -> Courtyard? {
  var courtyard = Courtyard()
  for word in text.words() {
    tile = try read_tile(word)
    courtyard.lay(tile) catch _ { return none }
  }

  courtyard
}

fn initial(kind: Kind) -> Text { kind.name.first_bytes(1) }

fn write_tile(tile: Tile) -> Text {
  Side { from, heading } = tile.sides[0]
  "{initial(tile.kind)}{heading}:{from.a},{from.b},{from.c},{from.d}"
}

pub fn read_tile(word: Str) -> Tile? {
  kind = try Kind.all.first_where(it => word.starts_with(initial(it)))
  (digit, some(corner)) = (try word.strip_prefix(initial(kind))).cut(':') else return none
  heading = try Heading.of(try digit.to_int())
  Tile(kind, Side { from: try read_point(corner), heading })
}

fn read_point(text: Str) -> Point? {
  [a, b, c, d] = text.split(',').list() else return none
  point = Point { a: try a.to_int(), b: try b.to_int(), c: try c.to_int(), d: try d.to_int() }
  if is_in_reach(point) { point } else { none }
}
