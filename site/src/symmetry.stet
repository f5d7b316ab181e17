// Repeats a tile round the middle of the courtyard, as a kaleidoscope would.
import json { Json }
import ./geometry { is_rotation_of }
import ./point { Heading, Side }
import ./tile { Tile, the_first_side_decides }

pub table Folds | count: Int {
  one           | 1
  two           | 2
  five          | 5
  ten           | 10
}

pub data Symmetry { folds: Folds = :one, is_mirrored: Bool = false }
pub Symmetry is Json

spec fn Symmetry.turns_by(self, tenths: Int) -> Bool {
  match @folds {
    :one => tenths == 0
    :two => tenths % 5 == 0
    :five => tenths % 2 == 0
    :ten => true
  }
}

// Whether `other` lies where `tile` would after a turn about the center.
spec fn is_turned_copy(other: Tile, tile: Tile, tenths: Heading) -> Bool {
  opaque
  other.kind == tile.kind and every side in other.sides {
    any original in tile.sides { is_rotation_of(side, original, tenths) }
  }
}

spec fn Symmetry.turns_into(self, tile: Tile, other: Tile) -> Bool {
  any tenths in 0..10 { @turns_by(tenths) and is_turned_copy(other, tile, tenths) }
}

spec fn Symmetry.has_each_turn(self, tile: Tile, copies: [Tile]) -> Bool {
  every tenths in 0..10 {
    if @turns_by(tenths) {
      any other in copies { is_turned_copy(other, tile, tenths) }
    }
  }
}

// Which side each counts from makes no difference.
spec fn differ(one: Tile, other: Tile) -> Bool {
  one.kind != other.kind or any side in one.sides { not other.sides.has(side) }
}

spec fn are_all_different(tiles: [Tile]) -> Bool {
  every later in 0..tiles.size {
    every earlier in 0..later { differ(tiles[earlier], tiles[later]) }
  }
}

// The tile itself, and then each different copy of it. The turned copies come before the mirrored
// ones, so that a tile which overlaps its own reflection still makes a pinwheel.
pub fn Symmetry.repeat(self, tile: Tile) -> List<Tile> {
  claim result.size > 0 and result[0] == tile
  claim @has_each_turn(tile, result)
  claim if @is_mirrored { @has_each_turn(tile.mirrored(), result) }
  claim every other in result {
    @turns_into(tile, other) or (@is_mirrored and @turns_into(tile.mirrored(), other))
  }

  claim are_all_different(result)

  var tiles = List<Tile>()
  @add_turns(tile, edit tiles)
  if @is_mirrored { @add_turns(tile.mirrored(), edit tiles) }
  tiles
}

fn Symmetry.add_turns(self, tile: Tile, edit tiles: List<Tile>) {
  spec before = old tiles
  claim before.is_prefix_of(tiles) and @has_each_turn(tile, tiles)
  claim every i in before.size..tiles.size { @turns_into(tile, tiles[i]) }
  claim if are_all_different(before) { are_all_different(tiles) }
  claim if before.is_empty() { tiles.first() == tile }

  for tenths in 0..10 by 10 / @folds.count {
    invariant every done in 0..tenths {
      if done < 10 and @turns_by(done) {
        any other in tiles { is_turned_copy(other, tile, done) }
      }
    }

    invariant if before.is_empty() {
      if tenths == 0 { tiles.is_empty() } else { tiles.first() == tile }
    }

    turned = tile.turned(tenths)
    prove @turns_by(tenths)
    prove is_turned_copy(turned, tile, tenths)
    prove every other in tiles {
      if other.coincides(turned) { is_turned_copy(other, tile, tenths) }
    }

    proof if tenths == 0 { the_first_side_decides(turned, tile) }
    if not tiles.any(other => other.coincides(turned)) { tiles.push(turned) }
  }
}

// The side itself, and its turns and reflections.
pub fn Symmetry.copies_of(self, side: Side) -> List<Side> {
  turned = List.filled_by(@folds.count, fold => side.turned(fold * 10 / @folds.count))
  if @is_mirrored { turned + turned.map(it => it.mirrored()) } else { turned }
}

// Whether every copy of each tile is among them. One turn and one reflection lead to all the rest.
pub fn Symmetry.is_kept_by(self, tiles: [Tile]) -> Bool {
  tiles.all(tile => {
    turned = tile.turned(10 / @folds.count % 10)
    reflected = if @is_mirrored { tile.mirrored() } else { tile }
    [turned, reflected].all(copied => tiles.any(other => other.coincides(copied)))
  })
}
