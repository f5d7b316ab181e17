// Repeats a tile round a pivot, as a kaleidoscope would.
import json { Json }
import ./geometry { is_swing_of, stays_on_grid }
import ./pivot { Pivot, central }
import ./point { Heading, Point, Side }
import ./tile { Tile, the_first_side_decides }

pub table Folds | count: Int {
  one           | 1
  two           | 2
  five          | 5
  ten           | 10
}

pub data Symmetry { folds: Folds = :one, is_mirrored: Bool = false }
pub Symmetry is Json

spec fn Symmetry.turns_by(self, tenths: Int) -> Bool {
  match @folds {
    :one => tenths == 0
    :two => tenths % 5 == 0
    :five => tenths % 2 == 0
    :ten => true
  }
}

// The turns that Repeat makes, in tenths of a circle.
fn Symmetry.turns(self) -> List<Heading> {
  claim result.size > 0 and result[0] == 0
  claim every tenths: Heading { result.has(tenths) == @turns_by(tenths) }

  match @folds {
    :one => [0]
    :two => [0, 5]
    :five => [0, 2, 4, 6, 8]
    :ten => [0, 1, 2, 3, 4, 5, 6, 7, 8, 9]
  }
}

// Whether `other` lies where `tile` would if it were turned about `hub`, and `hub` put on `pivot`.
spec fn is_turned_copy(other: Tile, pivot: Pivot, tile: Tile, hub: Pivot, tenths: Heading) -> Bool {
  opaque
  other.kind == tile.kind and every side in other.sides {
    any original in tile.sides { is_swing_of(side, pivot, original, hub, tenths) }
  }
}

spec fn Symmetry.turns_into(self, tile: Tile, hub: Pivot, other: Tile, pivot: Pivot) -> Bool {
  any tenths in 0..10 {
    @turns_by(tenths) and is_turned_copy(other, pivot, tile, hub, tenths)
  }
}

spec fn Symmetry.has_each_turn(self, tile: Tile, hub: Pivot, copies: [Tile], pivot: Pivot) -> Bool {
  every tenths in 0..10 {
    if @turns_by(tenths) and stays_on_grid(pivot, hub, tenths) {
      any other in copies { is_turned_copy(other, pivot, tile, hub, tenths) }
    }
  }
}

// Which side each counts from makes no difference.
spec fn differ(one: Tile, other: Tile) -> Bool {
  one.kind != other.kind or any side in one.sides { not other.sides.has(side) }
}

spec fn are_all_different(tiles: [Tile]) -> Bool {
  every later in 0..tiles.size {
    every earlier in 0..later { differ(tiles[earlier], tiles[later]) }
  }
}

// The tile itself, and then each different copy of it that's on the grid. The turned copies come
// before the mirrored ones, so that a tile which overlaps its own reflection still makes a
// pinwheel.
pub fn Symmetry.copies_of(self, tile: Tile, pivot: Pivot) -> List<Tile> {
  claim result.size > 0 and result[0] == tile
  claim @has_each_turn(tile, pivot, result, pivot)
  claim if @is_mirrored {
    @has_each_turn(tile.mirrored(), pivot.mirrored(), result, pivot)
  }

  claim every other in result {
    @turns_into(tile, pivot, other, pivot)
      or (@is_mirrored and @turns_into(tile.mirrored(), pivot.mirrored(), other, pivot))
  }

  claim are_all_different(result)

  var tiles = List<Tile>()
  @add_turns(tile, pivot, edit tiles, pivot)

  // The shift back to the pivot comes last, as a reflection that's off the grid may be turned onto
  // it.
  if @is_mirrored {
    @add_turns(tile.mirrored(), pivot.mirrored(), edit tiles, pivot)
  }

  tiles
}

fn Symmetry.add_turns(self, tile: Tile, hub: Pivot, edit tiles: List<Tile>, pivot: Pivot) {
  spec before = old tiles
  claim before.is_prefix_of(tiles) and @has_each_turn(tile, hub, tiles, pivot)
  claim every i in before.size..tiles.size { @turns_into(tile, hub, tiles[i], pivot) }
  claim if are_all_different(before) { are_all_different(tiles) }
  claim if before.is_empty() and hub == pivot { tiles.first() == tile }

  turns = @turns()
  for at, tenths in turns {
    invariant every done in turns[..at] {
      if stays_on_grid(pivot, hub, done) {
        any other in tiles { is_turned_copy(other, pivot, tile, hub, done) }
      }
    }

    invariant if before.is_empty() and hub == pivot {
      if at == 0 { tiles.is_empty() } else { tiles.first() == tile }
    }

    turned = turned_copy(pivot, tile, hub, tenths) else continue
    prove @turns_by(tenths)
    prove every other in tiles {
      if other.coincides(turned) { is_turned_copy(other, pivot, tile, hub, tenths) }
    }

    if not tiles.any(other => other.coincides(turned)) { tiles.push(turned) }
  }
}

fn turned_copy(pivot: Pivot, tile: Tile, hub: Pivot, tenths: Heading) -> Tile? {
  claim (result is not none) == stays_on_grid(pivot, hub, tenths)
  claim if result is some(other) { is_turned_copy(other, pivot, tile, hub, tenths) }
  claim if tenths == 0 and hub == pivot { result == tile }

  shift = try hub.shift_to(pivot, tenths)
  turned = tile.turned(tenths).shifted(shift)
  prove every i in 0..tile.sides.size {
    is_swing_of(turned.sides[i], pivot, tile.sides[i], hub, tenths)
  }

  proof if tenths == 0 and hub == pivot { the_first_side_decides(turned, tile) }
  turned
}

// How many different copies `copies_of` leaves out. No Tile can hold one, so each is known by where
// its corners lie from the pivot.
pub fn Symmetry.count_off_grid(self, tile: Tile, pivot: Pivot) -> Size {
  claim if pivot == central { result == 0 }

  var off_grid = List<Set<Point>>()
  @add_turns_off_grid(tile, pivot, edit off_grid, pivot)
  if @is_mirrored {
    @add_turns_off_grid(tile.mirrored(), pivot.mirrored(), edit off_grid, pivot)
  }

  off_grid.size
}

fn Symmetry.add_turns_off_grid(
  self,
  tile: Tile,
  hub: Pivot,
  edit off_grid: List<Set<Point>>,
  pivot: Pivot,
) {
  claim if hub == central and pivot == central { off_grid.size == old off_grid.size }

  for tenths in @turns() {
    if hub.shift_to(pivot, tenths) is not none { continue }
    corners = Set.of(hub.arms_to(tile).map(arm => arm.turned(tenths)))
    if not off_grid.has(corners) { off_grid.push(corners) }
  }
}

// A repeat whose copies all stay on the grid. The pivot's piece may have been lifted, but its place
// tells what that was. Only a star's middle allows fifths of a turn, and any other piece's allows
// a half. Only a star's, or an upright or level piece's, allows a reflection.
pub fn Symmetry.suited_to(pivot: Pivot) -> Symmetry {
  is_on_a_star = Symmetry { folds: :five }.turns().all(tenths => pivot.allows_turn(tenths))
  Symmetry { folds: if is_on_a_star { :five } else { :two }, is_mirrored: pivot.allows_mirror() }
}

// The side itself, and its turns and reflections about the center.
pub fn Symmetry.copies_of_side(self, side: Side) -> List<Side> {
  turned = @turns().map(tenths => side.turned(tenths))
  if @is_mirrored { turned + turned.map(it => it.mirrored()) } else { turned }
}

// Whether every copy of each tile, round the center, is among them. The last turn and one
// reflection lead to all the rest.
pub fn Symmetry.is_kept_by(self, tiles: [Tile]) -> Bool {
  last_turn = @turns().last() else panic("every repeat has a turn")
  tiles.all(tile => {
    turned = tile.turned(last_turn)
    reflected = if @is_mirrored { tile.mirrored() } else { tile }
    [turned, reflected].all(copied => tiles.any(other => other.coincides(copied)))
  })
}
