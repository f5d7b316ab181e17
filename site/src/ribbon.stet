// Straps join across the seams into ribbons.
import ./geometry { faces }
import ./strap {
  Crossing, End, Strap, a_decagon_has_a_crossing_strap, a_laid_strap_ends_at_laid_sides,
  a_side_has_both_levels, a_strap_carries_on, crossings_along, joins, lean_together,
  one_strap_at_an_end, straps_of,
}
import ./tile { Tile, has_neighbor, have_distinct_sides }
import ./wall { Wall }

part proofs/ribbon

pub type Ribbon { pub readonly straps: List<Strap> }
  claim @straps.size > 0
  claim every i in 1..@straps.size { joins(@straps[i - 1].exit, @straps[i].entry) }

spec fn Ribbon.start(self) -> End { @straps[0].entry }

spec fn Ribbon.finish(self) -> End { @straps[@straps.size - 1].exit }

pub spec fn Ribbon.is_closed(self) -> Bool { joins(@finish(), @start()) }

spec fn Ribbon.passes(self, end: End) -> Bool {
  any strap in @straps { strap.has_end(end) }
}

// It has no strap twice, in either direction.
spec fn Ribbon.never_retraces(self) -> Bool {
  every later, strap in @straps {
    every earlier in 0..later {
      not @straps[earlier].has_end(strap.entry) and not @straps[earlier].has_end(strap.exit)
    }
  }
}

// The end by which another strap would carry this ribbon on.
fn Ribbon.way_on(self) -> End { @straps[@straps.size - 1].exit.across() }

pub fn Ribbon.is_loop(self) -> Bool {
  claim result == @is_closed()

  @way_on() == @straps[0].entry
}

pub fn Ribbon.holds_water(self, wall: Wall) -> Bool {
  // Water has nowhere to leak: whatever leaves one of the ribbon's straps enters another.
  spec is_watertight = every strap in @straps {
    any next in @straps { joins(strap.exit, next.entry) }
  }

  spec is_inside = every strap in @straps { strap.stays_inside(wall) }
  claim if result { is_watertight }
  claim if is_watertight and @never_retraces() and is_inside { result }
  claim result == (@is_closed() and is_inside)

  @is_loop() and @straps.all(strap => strap.stays_inside(wall))
}

// The longest unbroken part of it that stays inside the wall, if any does.
pub fn Ribbon.stretch_inside(self, wall: Wall) -> Ribbon? {
  var from = 0, longest = (0, 0)
  for at, strap in @straps {
    if not strap.stays_inside(wall) {
      from = at + 1
    } else if at + 1 - from > longest.1 - longest.0 {
      longest = (from, at + 1)
    }
  }

  if longest.0 < longest.1 { Ribbon { straps: @straps[longest.0..longest.1] } } else { none }
}

pub fn Ribbon.loose_ends(self) -> List<End> {
  if @is_loop() { [] } else { [@straps[0].entry, @straps[@straps.size - 1].exit] }
}

spec fn alternates(crossings: [Crossing]) -> Bool {
  every i in 1..crossings.size { crossings[i].level != crossings[i - 1].level }
}

// Every crossing of every strap, but for the free side where an open ribbon starts.
pub spec fn Ribbon.all_crossings(self) -> [Crossing] {
  all = @straps.flat_map(crossings_along)
  if @is_closed() or all.is_empty() { all } else { all[1..] }
}

// The ribbon's crossings, in order.
pub fn Ribbon.crossings(self) -> List<Crossing> {
  claim result == @all_crossings()
  claim alternates(result)
  claim if @is_loop() {
    result.size > 0 and result[0].level != result[result.size - 1].level
  }

  // There's one for each seam that it passes, and two for each decagon.
  claim result.size
    == @straps.size - Int(not @is_closed()) + 2 * @straps.count(strap => strap.kind == :decagon)

  var crossings = List<Crossing>()
  for at, strap in @straps {
    invariant crossings == @straps[..at].flat_map(crossings_along)
    invariant crossings.size == at + 2 * @straps[..at].count(it => it.kind == :decagon)
    invariant crossings.size >= at and (at == 0) == crossings.is_empty() and alternates(crossings)
    invariant if at > 0 {
      crossings[0].level == @straps[0].entry.level
        and crossings[crossings.size - 1].level == @straps[at - 1].entry.level
    }

    crossings.extend(strap.crossings())
  }

  // An open ribbon begins at a free side, where it crosses nothing.
  if @is_loop() { crossings } else { crossings[1..] }
}

// Every strap in both of its directions, found by the end that it's entered at.
type Loom { straps: Map<End, Strap> = Map() }
  claim every entry, strap in @straps { strap.entry == entry }

fn Loom.new(tiles: [Tile]) -> Loom {
  claim if have_distinct_sides(tiles) { result.has_just_the_straps_of(tiles) }

  var loom = Loom {}
  printed = tiles.flat_map(straps_of)
  proof printed_straps_are_all(tiles, printed)
  for at, strap in printed {
    invariant every _, held in loom.straps { held.is_on(tiles) }
    invariant every i in 0..at {
      loom.straps.has(printed[i].entry) and loom.straps.has(printed[i].exit)
    }

    proof a_laid_strap_ends_at_laid_sides(tiles, strap)
    loom.add(strap)
    loom.add(strap.reversed())
  }

  proof nothing_is_overwritten(loom, tiles)
  loom
}

fn Loom.add(edit self, strap: Strap) { @straps[strap.entry] = strap }

fn Loom.follow(self, first: Strap) -> Ribbon {
  // A ribbon stays open only if it comes to a side with no strap beyond it.
  claim result.is_closed() or @is_loose(result.finish())
  claim result.straps[0] == first
  claim if @is_paired() and @holds(first) { @carries(result) and result.never_retraces() }

  var ribbon = Ribbon { straps: [first] }
  while not ribbon.is_loop() {
    invariant ribbon.straps[0] == first
    invariant if @is_paired() and @holds(first) { @carries(ribbon) and ribbon.never_retraces() }

    next = @straps.get(ribbon.way_on()) else break
    proof if @is_paired() and @holds(first) { the_next_strap_is_new(self, ribbon, next) }
    ribbon.straps.push(next)
  }

  ribbon
}

fn Loom.ribbons(self) -> List<Ribbon> {
  claim if @is_paired() { @has_finished(result) and share_no_strap(result) }
  claim if @is_paired() {
    every entry, _ in @straps { is_woven(entry, result) }
  }

  straps = @straps.values()

  // Open ribbons have to be followed from an end, so they go first. What's left lies on loops.
  loose = straps.filter(strap => not @straps.has(strap.entry.across()))
  spec loose_count = loose.size
  firsts = loose + straps
  prove every first in firsts { @holds(first) }
  prove every i in 0..loose_count { @is_loose(firsts[i].entry) }
  prove every entry, _ in @straps {
    any first in firsts { first.entry == entry }
  }

  prove every entry, _ in @straps {
    if @is_loose(entry) {
      any i in 0..loose_count { firsts[i].entry == entry }
    }
  }

  var ribbons = List<Ribbon>(), woven = Set<End>()
  for at, first in firsts {
    invariant every end: End { woven.has(end) == is_woven(end, ribbons) }
    invariant every i in 0..at { woven.has(firsts[i].entry) }
    invariant if @is_paired() { @has_finished(ribbons) and share_no_strap(ribbons) }

    if woven.has(first.entry) { continue }
    ribbon = @follow(first)
    proof if @is_paired() { a_new_ribbon_is_whole(self, ribbons, ribbon) }
    proof one_more_is_woven(ribbons, ribbon)
    mark_ends(edit woven, ribbon)
    ribbons.push(ribbon)
  }

  ribbons
}

fn mark_ends(edit woven: Set<End>, ribbon: Ribbon) {
  claim every end: End {
    woven.has(end) == ((old woven).has(end) or ribbon.passes(end))
  }

  for strap in ribbon.straps {
    woven.add(strap.entry)
    woven.add(strap.exit)
  }
}

// No strap is dropped, and none is made up.
pub spec fn have_just_the_straps_of(ribbons: [Ribbon], tiles: [Tile]) -> Bool {
  every strap: Strap {
    strap.is_on(tiles) == any ribbon in ribbons {
      ribbon.straps.has(strap) or ribbon.straps.has(strap.reversed())
    }
  }
}

// No strap is woven twice, whether in one ribbon or in two.
pub spec fn share_no_strap(ribbons: [Ribbon]) -> Bool {
  opaque
  every later, ribbon in ribbons {
    ribbon.never_retraces() and every earlier in 0..later {
      every strap in ribbon.straps {
        not ribbons[earlier].passes(strap.entry) and not ribbons[earlier].passes(strap.exit)
      }
    }
  }
}

// No ribbon is cut short. One that isn't closed starts and finishes at sides with no tile across.
pub spec fn stop_only_at_free_sides(ribbons: [Ribbon], tiles: [Tile]) -> Bool {
  every ribbon in ribbons {
    ribbon.is_closed()
      or not (has_neighbor(ribbon.start().side, tiles) or has_neighbor(ribbon.finish().side, tiles))
  }
}

pub spec fn is_weave_of(ribbons: [Ribbon], tiles: [Tile]) -> Bool {
  have_just_the_straps_of(ribbons, tiles)
    and share_no_strap(ribbons)
    and stop_only_at_free_sides(ribbons, tiles)
}

spec fn is_crossed(crossing: Crossing, ribbons: [Ribbon]) -> Bool {
  any ribbon in ribbons {
    any other in ribbon.all_crossings() {
      other.doubled_point() == crossing.doubled_point() and other.level != crossing.level
    }
  }
}

// Wherever a ribbon goes over, one goes under at exactly that point, and the other way round.
pub spec fn are_interlaced(ribbons: [Ribbon]) -> Bool {
  every ribbon in ribbons {
    every crossing in ribbon.all_crossings() { is_crossed(crossing, ribbons) }
  }
}

// All the ribbons that these tiles make. Each strap is in just one of them.
pub fn weave(tiles: [Tile]) -> List<Ribbon> {
  // Every courtyard's tiles meet this condition.
  claim if have_distinct_sides(tiles) { is_weave_of(result, tiles) and are_interlaced(result) }

  loom = Loom(tiles)
  ribbons = loom.ribbons()
  proof if have_distinct_sides(tiles) {
    a_loom_of_tiles_is_paired(loom, tiles)
    the_straps_are_all_woven(loom, tiles, ribbons)
    loose_ends_are_at_free_sides(loom, tiles, ribbons)
    a_weave_is_interlaced(ribbons, tiles)
  }

  ribbons
}

// The ribbons that would fill with water if `added` were laid.
pub fn closed_by(added: [Tile], laid: [Tile], wall: Wall) -> List<Ribbon> {
  new_sides = Set.of(added.flat_map(tile => tile.sides))
  weave(laid + added).filter(ribbon => {
    ribbon.holds_water(wall) and ribbon.straps.any(strap => new_sides.has(strap.entry.side))
  })
}
