import ./fitting { nearest_seam }
import ./samples

test "the arrow keys reach every free side" {
  sides = samples.jumble(each(0..6), 25).free_sides()
  stops = sides.map(just_outside)
  var reached: List<Spot> = [stops[0]], visited = 0
  while visited < reached.size {
    for arrow in Arrow.all {
      stop = next(stops, reached[visited], arrow) else continue
      if not reached.has(stop) { reached.push(stop) }
    }

    visited += 1
  }

  expect Set.of(reached.filter_map(stop => nearest_seam(sides, stop))) == Set.of(sides)
}
