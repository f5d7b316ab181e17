part of ribbon

spec fn Loom.holds(self, strap: Strap) -> Bool { @straps.get(strap.entry) == strap }

spec fn Loom.has_just_the_straps_of(self, tiles: [Tile]) -> Bool {
  every strap: Strap { strap.is_on(tiles) == @holds(strap) }
}

// It has each strap in both directions.
spec fn Loom.is_paired(self) -> Bool {
  opaque
  every _, strap in @straps { @holds(strap.reversed()) }
}

spec fn Loom.carries(self, ribbon: Ribbon) -> Bool {
  every strap in ribbon.straps { @holds(strap) }
}

spec fn Loom.is_loose(self, end: End) -> Bool {
  every entry, _ in @straps { not joins(end, entry) }
}

// The ribbon has been followed as far as it goes, both ways.
spec fn Loom.is_whole(self, ribbon: Ribbon) -> Bool {
  @carries(ribbon)
    and (ribbon.is_closed() or (@is_loose(ribbon.start()) and @is_loose(ribbon.finish())))
}

spec fn Loom.has_finished(self, ribbons: [Ribbon]) -> Bool {
  opaque
  every ribbon in ribbons { @is_whole(ribbon) }
}

spec fn is_woven(end: End, ribbons: [Ribbon]) -> Bool {
  opaque
  any ribbon in ribbons { ribbon.passes(end) }
}

proof fn printed_straps_are_all(tiles: [Tile], printed: [Strap]) {
  require every tile in tiles { straps_of(tile) returns _ }
  require printed == tiles.flat_map(straps_of)
  claim every strap in printed { strap.is_on(tiles) }
  claim every strap: Strap {
    if strap.is_on(tiles) {
      any other in printed { other.has_end(strap.entry) }
    }
  }
}

proof fn nothing_is_overwritten(loom: Loom, tiles: [Tile]) {
  require every _, held in loom.straps { held.is_on(tiles) }
  require every strap: Strap {
    if strap.is_on(tiles) { loom.straps.has(strap.entry) }
  }

  claim if have_distinct_sides(tiles) { loom.has_just_the_straps_of(tiles) }

  prove every strap: Strap {
    if have_distinct_sides(tiles) and strap.is_on(tiles) { loom.holds(strap) }
  } by {
    one_strap_at_an_end(tiles, strap, loom.straps[strap.entry])
  }
}

proof fn a_loom_of_tiles_is_paired(loom: Loom, tiles: [Tile]) {
  require loom.has_just_the_straps_of(tiles)
  claim loom.is_paired()

  prove every _, strap in loom.straps { loom.holds(strap.reversed()) } by {
    a_laid_strap_ends_at_laid_sides(tiles, strap)
  }
}

// Two of a loom's straps that share one end share the other too.
proof fn ends_come_in_pairs(loom: Loom, one: Strap, other: Strap) {
  require loom.is_paired(), loom.holds(one), loom.holds(other)
  claim (one.entry == other.entry) == (one.exit == other.exit)
  claim (one.entry == other.exit) == (one.exit == other.entry)
  claim loom.straps.has(one.exit) and loom.straps.has(other.exit)
}

// If the next strap had been met before, then so would the last one, unless the ribbon had closed.
proof fn the_next_strap_is_new(loom: Loom, ribbon: Ribbon, next: Strap) {
  require loom.is_paired(), loom.carries(ribbon), ribbon.never_retraces(), not ribbon.is_closed()
  require loom.holds(next), joins(ribbon.finish(), next.entry)
  claim not ribbon.passes(next.entry) and not ribbon.passes(next.exit)

  straps = ribbon.straps
  prove every i in 0..straps.size {
    not straps[i].has_end(next.entry) and not straps[i].has_end(next.exit)
  } by {
    ends_come_in_pairs(loom, straps[i], next)
    prove if i > 0 { joins(straps[i - 1].exit, straps[i].entry) }
  }
}

// A whole ribbon has whatever joins one of its straps.
proof fn nothing_branches_off(loom: Loom, whole: Ribbon, end: End, next: End) {
  require loom.is_whole(whole), whole.passes(end), joins(end, next), loom.straps.has(next)
  claim whole.passes(next)
}

proof fn both_ends_or_neither(loom: Loom, ribbon: Ribbon, strap: Strap) {
  require loom.is_paired(), loom.carries(ribbon), loom.holds(strap)
  claim ribbon.passes(strap.entry) == ribbon.passes(strap.exit)
}

// So a ribbon that starts off a whole one stays off it.
proof fn ribbons_never_merge(loom: Loom, whole: Ribbon, ribbon: Ribbon, at: Int) {
  require loom.is_paired(), loom.is_whole(whole), loom.carries(ribbon)
  require not whole.passes(ribbon.start()), 0 <= at < ribbon.straps.size
  claim not whole.passes(ribbon.straps[at].entry) and not whole.passes(ribbon.straps[at].exit)

  strap = ribbon.straps[at]
  both_ends_or_neither(loom, whole, strap)
  if at > 0 and whole.passes(strap.entry) {
    ribbons_never_merge(loom, whole, ribbon, at - 1)
    ends_come_in_pairs(loom, strap, ribbon.straps[at - 1])
    nothing_branches_off(loom, whole, strap.entry, ribbon.straps[at - 1].exit)
  }
}

// Once all the loose ends are woven, a new ribbon can't finish at one, so it closes.
proof fn a_new_ribbon_is_whole(loom: Loom, ribbons: [Ribbon], ribbon: Ribbon) {
  require loom.is_paired(), loom.has_finished(ribbons), share_no_strap(ribbons)
  require loom.carries(ribbon), ribbon.never_retraces(), not is_woven(ribbon.start(), ribbons)
  require ribbon.is_closed() or loom.is_loose(ribbon.finish())
  require loom.is_loose(ribbon.start()) or every entry, _ in loom.straps {
    if loom.is_loose(entry) { is_woven(entry, ribbons) }
  }

  claim loom.has_finished(ribbons + [ribbon]) and share_no_strap(ribbons + [ribbon])

  prove every whole in ribbons {
    every at in 0..ribbon.straps.size {
      not whole.passes(ribbon.straps[at].entry) and not whole.passes(ribbon.straps[at].exit)
    }
  } by {
    ribbons_never_merge(loom, whole, ribbon, at)
  }

  prove not is_woven(ribbon.finish(), ribbons)

  ends_come_in_pairs(loom, ribbon.straps[0], ribbon.straps[ribbon.straps.size - 1])
}

proof fn one_more_is_woven(ribbons: [Ribbon], ribbon: Ribbon) {
  claim every end: End {
    is_woven(end, ribbons + [ribbon]) == (is_woven(end, ribbons) or ribbon.passes(end))
  }
}

proof fn the_straps_are_all_woven(loom: Loom, tiles: [Tile], ribbons: [Ribbon]) {
  require loom.has_just_the_straps_of(tiles), loom.is_paired(), loom.has_finished(ribbons)
  require every entry, _ in loom.straps { is_woven(entry, ribbons) }
  claim have_just_the_straps_of(ribbons, tiles)

  prove every strap: Strap {
    strap.is_on(tiles) == any ribbon in ribbons {
      ribbon.straps.has(strap) or ribbon.straps.has(strap.reversed())
    }
  } by {
    a_held_strap_is_woven(loom, ribbons, strap)
  }
}

proof fn a_held_strap_is_woven(loom: Loom, ribbons: [Ribbon], strap: Strap) {
  require loom.is_paired(), loom.has_finished(ribbons)
  require if loom.holds(strap) { is_woven(strap.entry, ribbons) }
  claim loom.holds(strap) == any ribbon in ribbons {
    ribbon.straps.has(strap) or ribbon.straps.has(strap.reversed())
  }

  unfold loom.has_finished(ribbons)
  unfold is_woven(strap.entry, ribbons)
  unfold loom.is_paired()
}

proof fn loose_ends_are_at_free_sides(loom: Loom, tiles: [Tile], ribbons: [Ribbon]) {
  require loom.has_just_the_straps_of(tiles), loom.has_finished(ribbons)
  claim stop_only_at_free_sides(ribbons, tiles)

  prove every end: End {
    if has_neighbor(end.side, tiles) { not loom.is_loose(end) }
  } by {
    a_strap_carries_on(tiles, end)
  }
}

// Whether the ribbon has this crossing on its strap number `at`.
spec fn Ribbon.crosses_at(self, at: Int, crossing: Crossing) -> Bool {
  0 <= at < @straps.size
    and crossings_along(@straps[at]).has(crossing)
    and (at > 0 or crossing.place != :seam or @is_closed())
}

proof fn crossings_by_strap(ribbon: Ribbon, crossing: Crossing) {
  claim ribbon.all_crossings().has(crossing)
    == any at in 0..ribbon.straps.size { ribbon.crosses_at(at, crossing) }

  (first, rest) = (ribbon.straps[0], ribbon.straps[1..])
  prove ribbon.straps == [first] + rest
  prove rest.flat_map(crossings_along).has(crossing)
    == any at in 1..ribbon.straps.size { ribbon.crosses_at(at, crossing) }
}

proof fn crossed_by(
  ribbons: [Ribbon],
  crossing: Crossing,
  ribbon: Ribbon,
  at: Int,
  other: Crossing,
) {
  require ribbons.has(ribbon), ribbon.crosses_at(at, other)
  require other.doubled_point() == crossing.doubled_point(), other.level != crossing.level
  claim is_crossed(crossing, ribbons)

  crossings_by_strap(ribbon, other)
}

proof fn crossed_at_a_seam(ribbons: [Ribbon], tiles: [Tile], crossing: Crossing, partner: Strap) {
  spec end = crossing.strap.entry

  require have_just_the_straps_of(ribbons, tiles), stop_only_at_free_sides(ribbons, tiles)
  require crossing.place == :seam, has_neighbor(end.side, tiles)
  require partner.is_on(tiles),
    partner.entry == End { side: end.side, level: crossing.level.opposite() }

  claim is_crossed(crossing, ribbons)

  if ribbons.first_where(ribbon => ribbon.passes(partner.entry)) is some(ribbon)
      and ribbon.straps.find_where(it => it.has_end(partner.entry)) is some(found) {
    // A crossing at a strap's exit belongs to the next strap.
    at = if ribbon.straps[found].entry == partner.entry {
      found
    } else if found + 1 < ribbon.straps.size {
      found + 1
    } else {
      0
    }

    other = Crossing { strap: ribbon.straps[at], place: :seam, level: partner.entry.level }
    one_point_on_a_seam(crossing, other)
    crossed_by(ribbons, crossing, ribbon, at, other)
  }
}

proof fn one_point_on_a_seam(one: Crossing, other: Crossing) {
  spec (mine, theirs) = (one.strap.entry.side, other.strap.entry.side)

  require one.place == :seam, other.place == :seam, mine == theirs or faces(mine, theirs)

  claim one.doubled_point() == other.doubled_point()
}

proof fn crossed_in_a_decagon(
  ribbons: [Ribbon],
  tiles: [Tile],
  crossing: Crossing,
  partner: Strap,
) {
  require have_just_the_straps_of(ribbons, tiles)
  require crossing.place != :seam, crossing.level != crossing.nearer_end().level
  require partner.is_on(tiles),
    partner.kind == :decagon,
    lean_together(crossing.nearer_end(), partner.entry)
  claim is_crossed(crossing, ribbons)

  if ribbons.first_where(it => it.straps.has(partner) or it.straps.has(partner.reversed()))
        is some(ribbon)
      and ribbon.straps.find_where(it => it == partner or it == partner.reversed()) is some(at) {
    other = Crossing {
      strap: ribbon.straps[at],
      place: if ribbon.straps[at] == partner { :first_inner } else { :second_inner },
      level: partner.exit.level,
    }

    crossed_by(ribbons, crossing, ribbon, at, other)
  }
}

proof fn a_crossing_is_crossed(
  ribbons: [Ribbon],
  tiles: [Tile],
  ribbon: Ribbon,
  crossing: Crossing,
) {
  require have_just_the_straps_of(ribbons, tiles), stop_only_at_free_sides(ribbons, tiles)
  require ribbons.has(ribbon), ribbon.all_crossings().has(crossing)
  claim is_crossed(crossing, ribbons)

  crossings_by_strap(ribbon, crossing)
  prove every it in ribbon.straps { it.is_on(tiles) }
  own = crossing.strap
  if crossing.place == :seam {
    prove every at in 0..ribbon.straps.size {
      if ribbon.crosses_at(at, crossing) { has_neighbor(own.entry.side, tiles) }
    } by {
      a_laid_strap_ends_at_laid_sides(
        tiles,
        ribbon.straps[if at > 0 { at - 1 } else { ribbon.straps.size - 1 }],
      )
    }

    end = End { side: own.entry.side, level: crossing.level.opposite() }
    a_side_has_both_levels(tiles, end)
    prove every partner: Strap {
      if partner.is_on(tiles) and partner.entry == end { is_crossed(crossing, ribbons) }
    } by {
      crossed_at_a_seam(ribbons, tiles, crossing, partner)
    }
  } else {
    a_decagon_has_a_crossing_strap(
      tiles,
      if crossing.place == :first_inner { own } else { own.reversed() },
    )
    prove every partner: Strap {
      if partner.is_on(tiles)
          and partner.kind == :decagon
          and lean_together(crossing.nearer_end(), partner.entry) {
        is_crossed(crossing, ribbons)
      }
    } by {
      crossed_in_a_decagon(ribbons, tiles, crossing, partner)
    }
  }
}

proof fn a_weave_is_interlaced(ribbons: [Ribbon], tiles: [Tile]) {
  require have_just_the_straps_of(ribbons, tiles), stop_only_at_free_sides(ribbons, tiles)
  claim are_interlaced(ribbons)

  prove every ribbon in ribbons {
    every crossing in ribbon.all_crossings() { is_crossed(crossing, ribbons) }
  } by {
    a_crossing_is_crossed(ribbons, tiles, ribbon, crossing)
  }
}
