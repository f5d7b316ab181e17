// Straps join across the seams into ribbons.
import ./strap { Crossing, End, Strap, straps_of }
import ./tile { Tile }

pub type Ribbon { pub readonly straps: List<Strap> }
  claim @straps.size > 0
  claim every i in 1..@straps.size { @straps[i].entry == @straps[i - 1].exit.across() }
  claim every i in 1..@straps.size { @straps[i].entry.level == @straps[i - 1].exit.level }

// The end by which another strap would carry this ribbon on.
fn Ribbon.way_on(self) -> End { @straps[@straps.size - 1].exit.across() }

pub fn Ribbon.holds_water(self) -> Bool {
  // Water has nowhere to leak: whatever leaves one of the ribbon's straps enters another.
  claim if result {
    every strap in @straps {
      any next in @straps { next.entry == strap.exit.across() }
    }
  }

  @way_on() == @straps[0].entry
}

pub fn Ribbon.loose_ends(self) -> List<End> {
  if @holds_water() { [] } else { [@straps[0].entry, @straps[@straps.size - 1].exit] }
}

spec fn alternates(crossings: [Crossing]) -> Bool {
  every i in 1..crossings.size { crossings[i].level != crossings[i - 1].level }
}

// The ribbon's crossings, in order.
pub fn Ribbon.crossings(self) -> List<Crossing> {
  claim alternates(result)
  claim if @holds_water() {
    result.size > 0 and result[0].level != result[result.size - 1].level
  }

  claim result.size >= @straps.size - 1

  var crossings = List<Crossing>()
  for at, strap in @straps {
    invariant crossings.size >= at and (at == 0) == crossings.is_empty() and alternates(crossings)
    invariant if at > 0 {
      crossings[0].level == @straps[0].entry.level
        and crossings[crossings.size - 1].level == @straps[at - 1].entry.level
    }

    crossings.extend(strap.crossings())
  }

  // An open ribbon begins at a free side, where it crosses nothing.
  if @holds_water() { crossings } else { crossings[1..] }
}

// Every strap in both of its directions, found by the end that it's entered at.
type Loom { straps: Map<End, Strap> = Map() }
  claim every entry, strap in @straps { strap.entry == entry }

fn Loom.new(tiles: [Tile]) -> Loom {
  var loom = Loom {}
  for strap in tiles.flat_map(straps_of) {
    loom.add(strap)
    loom.add(strap.reversed())
  }

  loom
}

fn Loom.add(edit self, strap: Strap) { @straps[strap.entry] = strap }

fn Loom.follow(self, first: Strap) -> Ribbon {
  // A ribbon stays dry only if it comes to a side with no strap beyond it.
  claim result.holds_water() or not @straps.has(result.way_on())

  var ribbon = Ribbon { straps: [first] }
  while not ribbon.holds_water() { ribbon.straps.push(@straps.get(ribbon.way_on()) else break) }
  ribbon
}

// All the ribbons that these tiles make. Each strap is in just one of them.
pub fn weave(tiles: [Tile]) -> List<Ribbon> {
  loom = Loom(tiles)
  straps = loom.straps.values()

  // Open ribbons have to be followed from an end, so they go first. What's left lies on loops.
  loose = straps.filter(strap => not loom.straps.has(strap.entry.across()))
  var ribbons = List<Ribbon>(), woven = Set<End>()
  for first in loose + straps {
    if woven.has(first.entry) { continue }
    ribbon = loom.follow(first)
    for strap in ribbon.straps {
      woven.add(strap.entry)
      woven.add(strap.exit)
    }

    ribbons.push(ribbon)
  }

  ribbons
}

// The ribbons that would fill with water if `added` were laid.
pub fn closed_by(added: [Tile], laid: [Tile]) -> List<Ribbon> {
  new_sides = Set.of(added.flat_map(tile => tile.sides))
  weave(laid + added).filter(ribbon => {
    ribbon.holds_water() and ribbon.straps.any(strap => new_sides.has(strap.entry.side))
  })
}
