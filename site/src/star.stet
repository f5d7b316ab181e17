// The lines on a decagon or a pentagon make a star. It's enclosed, and becomes a flower bed, once
// its tile has a neighbor on every side.
import ./geometry { faces }
import ./point { Side }
import ./tile { Tile, has_neighbor }

// `has_neighbor` has an answer for each of the tile's sides.
pub data Star { tile: Tile, has_neighbor: List<Bool> }

pub fn Star.is_flower_bed(self) -> Bool { not @has_neighbor.has(false) }

spec fn has_star(tile: Tile) -> Bool { tile.kind == :decagon or tile.kind == :pentagon }

pub spec fn has_enclosed_star(tile: Tile, tiles: [Tile]) -> Bool {
  has_star(tile) and every side in tile.sides { has_neighbor(side, tiles) }
}

pub fn stars_of(tiles: [Tile]) -> List<Star> {
  claim result.map(star => star.tile) == tiles.filter(has_star)
  claim every star in result { star.is_flower_bed() == has_enclosed_star(star.tile, tiles) }
  claim result.count(star => star.is_flower_bed())
    == tiles.count(tile => has_enclosed_star(tile, tiles))

  sides = Set.of(tiles.flat_map(tile => tile.sides))
  prove every side: Side {
    has_neighbor(side, tiles) == any other in sides { faces(side, other) }
  }

  starred = tiles.filter(tile => tile.kind is :decagon | :pentagon)
  stars = starred.map(tile => star_of(tile, sides))
  prove every tile in starred {
    star_of(tile, sides).is_flower_bed() == has_enclosed_star(tile, tiles)
  }

  stars
}

fn star_of(tile: Tile, laid: Set<Side>) -> Star {
  claim result.tile == tile
  claim result.is_flower_bed() == every side in tile.sides {
    any other in laid { faces(side, other) }
  }

  Star { tile, has_neighbor: tile.sides.map(side => side.is_faced_by(laid)) }
}
