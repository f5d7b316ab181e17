// The lines on a decagon or a pentagon make a star. It's enclosed, and becomes a flower bed, once
// its tile has a neighbor on every side.
import ./tile { Tile }

// `has_neighbor` has an answer for each of the tile's sides.
pub data Star { tile: Tile, has_neighbor: List<Bool> }

pub fn Star.is_flower_bed(self) -> Bool { not @has_neighbor.has(false) }

pub fn stars_of(tiles: [Tile]) -> List<Star> {
  sides = Set.of(tiles.flat_map(tile => tile.sides))
  starred = tiles.filter(tile => tile.kind is :decagon | :pentagon)
  starred.map(tile => Star {
    tile,
    has_neighbor: tile.sides.map(side => sides.has(side.reversed())),
  })
}
