import ./design { Design }
import ./measuring
import ./plane { distance_to_line }
import ./ribbon { weave }

test "strollers keep to the paths and fish to the water, and neither jumps" {
  ribbons = weave(Design.orchard.courtyard().tiles)
  of_water = each(true, false)
  allowed = ribbons.filter(ribbon => ribbon.holds_water(:unwalled) == of_water).map(pattern.course)
  routes = longest(ribbons, :unwalled, 2, of_water: of_water)
  expect routes.size == 2
  for route in routes {
    for step in 0..=250 {
      traveled = route.length() * F64(step) / 100.0
      at = route.pose_after(traveled).at
      expect allowed.any(line => distance_to_line(line, at) < 1e-6)
      expect distance(at, route.pose_after(traveled - 1.0).at) < 1.001
    }
  }
}

test "a stroller shows on a bridge, and is hidden under one" {
  route = longest(weave(Design.lone_star.courtyard().tiles), :unwalled, 1)[0]
  opacities = [58.8, route.length() - 58.8].map(along => route.pose_after(along).opacity)
  expect opacities == [0.0, 1.0]
}

test "strollers stay inside the wall, even on a closed ribbon that it cuts" {
  ribbons = weave(each(Design.rose_court, :orchard).courtyard().tiles)
  wall = each(measuring.walls)
  routes = longest(ribbons, wall, 99)
  expect routes.size > 5 and not routes.any(route => route.is_loop)
  for route in routes {
    for step in 0..=100 {
      at = route.pose_after(route.length() * F64(step) / 50.0).at
      expect measuring.is_inside(wall, at)
      expect distance(at, route.pose_after(route.length() * F64(step) / 50.0 - 1.0).at) < 1.001
    }
  }
}
