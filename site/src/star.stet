// The lines on a decagon or a pentagon make a star. It's enclosed, and becomes a flower bed, once
// each side of its tile has a neighbor or is beyond the wall. One that's all outside stays bare.
import ./geometry { faces, reaches_inside }
import ./point { Side }
import ./tile { Tile, has_neighbor }
import ./wall { Wall }

// `has_neighbor` has an answer for each of the tile's sides.
pub data Star { tile: Tile, has_neighbor: List<Bool>, is_flower_bed: Bool }

spec fn has_star(tile: Tile) -> Bool { tile.kind == :decagon or tile.kind == :pentagon }

pub spec fn has_enclosed_star(tile: Tile, tiles: [Tile], wall: Wall) -> Bool {
  has_star(tile)
    and (any side in tile.sides { reaches_inside(side, wall) })
    and (every side in tile.sides { has_neighbor(side, tiles) or not reaches_inside(side, wall) })
}

pub fn stars_of(tiles: [Tile], wall: Wall) -> List<Star> {
  claim result.map(star => star.tile) == tiles.filter(has_star)
  claim every star in result {
    star.is_flower_bed == has_enclosed_star(star.tile, tiles, wall)
  }

  claim result.count(star => star.is_flower_bed)
    == tiles.count(tile => has_enclosed_star(tile, tiles, wall))

  sides = Set.of(tiles.flat_map(tile => tile.sides))
  prove every side: Side {
    has_neighbor(side, tiles) == any other in sides { faces(side, other) }
  }

  starred = tiles.filter(tile => tile.kind is :decagon | :pentagon)
  stars = starred.map(tile => star_of(tile, sides, wall))
  prove every tile in starred {
    star_of(tile, sides, wall).is_flower_bed == has_enclosed_star(tile, tiles, wall)
  }

  stars
}

fn star_of(tile: Tile, laid: Set<Side>, wall: Wall) -> Star {
  claim result.tile == tile
  claim result.is_flower_bed
    == ((any side in tile.sides { reaches_inside(side, wall) }) and every side in tile.sides {
      (any other in laid { faces(side, other) }) or not reaches_inside(side, wall)
    })

  Star {
    tile,
    has_neighbor: tile.sides.map(side => side.is_faced_by(laid)),
    is_flower_bed: tile.sides.any(side => wall.is_reached_by(side))
      and tile.sides.all(side => side.is_faced_by(laid) or not wall.is_reached_by(side)),
  }
}
