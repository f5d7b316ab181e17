import ./fitting { moves }
import ./picture { Picture }
import ./pivot { central }
import ./plan

fn tally_of(courtyard: Courtyard) -> Tally {
  drawn = Picture(courtyard.tiles, :unwalled)
  Tally { pieces: 0, channels: drawn.channels.size, beds: drawn.bed_count(), paths: 0 }
}

test "each puzzle is solved by following its hints, with moves that snap, and no sooner" {
  site = Site(each(Puzzle.all))
  var courtyard = copy site.ruin
  while site.hint(courtyard) is some(hint) {
    expect not site.puzzle.is_solved_by(tally_of(courtyard))
    expect site.pieces_left(hint.tile.kind, courtyard.tiles) > 0
    offered = courtyard.free_sides()
      .flat_map(seam => moves(courtyard, hint.tile.kind, seam, Symmetry {}, central))
    move = offered.first_where(it => it.piece.coincides(hint.tile)) else panic("it doesn't snap")
    courtyard.lay(move.piece)
  }

  expect site.puzzle.is_solved_by(tally_of(courtyard))
  expect Kind.all.all(kind => site.pieces_left(kind, courtyard.tiles) == 0)
}

test "a hint points out a misplaced piece first" {
  site = Site(:little_pool)
  var courtyard = copy site.ruin
  misplaced = Tile.against(:hexagon, courtyard.free_sides()[1], 1)
  courtyard.lay(misplaced)
  expect site.hint(courtyard) == Hint { tile: misplaced, is_misplaced: true }
}

test "an attempt refuses more pieces than are in stock, and a lifted piece goes back there" {
  fresh = Attempt(Site(:broken_basin))
  answer = copy fresh.site.answer
  spare = plan.read_tile("b0:50,0,0,0") else panic("it's not a tile")
  expect fresh.with_tiles(answer + [spare]) fails Refusal.spent

  solved = fresh.with_tiles(answer)
  expect solved.with_tiles([spare]) fails Refusal.spent
  expect solved.without_tiles([answer[0]]).with_tiles([spare]) succeeds
  expect solved.without_tiles(solved.court.tiles) == fresh
}

test "a goal needs both its water and its flowers, and more of either will do" {
  for (channels, beds, is_solved) in [
    (6, 11, true), (5, 11, false), (6, 10, false), (7, 12, true),
  ] {
    expect Puzzle.dry_roses.is_solved_by(Tally { pieces: 0, channels, beds, paths: 0 }) == is_solved
  }
}
