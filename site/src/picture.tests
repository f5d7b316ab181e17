import ./design { Design }
import ./measuring

// The numbers of ribbons of water, flower beds and paths.
fn counts(design: Design, wall: Wall) -> (Int, Int, Int) {
  drawn = Picture(design.courtyard().tiles, wall)
  (drawn.channels.size, drawn.bed_count(), drawn.path_count)
}

expect counts(:rose_court, :round(12)) == (6, 11, 45)
expect counts(:rose_court, :round(11)) == (1, 11, 50)
expect counts(:orchard, :oblong(12, 8)) == (0, 13, 60)
expect counts(:orchard, :oblong(8, 12)).1 == 9

// Four more decagons only touch this wall, each at a corner.
expect counts(:orchard, :round(4)).1 == 3

test "in a wall of any size, the water and the flowers are where measuring says" {
  set_time_limit(120s)
  tiles = each(Design.rose_court, :winding_stream, :lace_fountain, :orchard).courtyard().tiles
  ribbons = weave(tiles)
  sides = Set.of(tiles.flat_map(tile => tile.sides))
  for size in 4..=18 {
    for wall in [Wall.round(size), :oblong(size, 30), :oblong(30, size)] {
      wet = ribbons.filter(ribbon => {
        line = pattern.course(ribbon)
        line.first() == line.last() and line.all(at => measuring.is_inside(wall, at))
      })

      drawn = Picture(tiles, wall)
      expect drawn.channels.map(channel => channel.line) == wet.map(line_of)
      expect drawn.path_count == ribbons.size - wet.size
      for star in drawn.stars {
        inside = star.tile.sides.filter(side => measuring.reaches_inside(wall, side))
        is_enclosed = inside.size > 0 and inside.all(side => sides.has(side.reversed()))
        expect star.is_flower_bed == is_enclosed
      }
    }
  }
}
