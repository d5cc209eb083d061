// The steps that take what's proved of each edge's path to the rings that are made of them.

part of rugged

spec fn RoughMap.has_border_at(self, spot: Spot, view: View) -> Bool {
  any edge, _ in @survey.edges { spot.is_on_path(@survey.path(edge, view)) }
}

// Says whether every edge passes a spot on the same side as it does when it's straight.
spec fn RoughMap.keeps_sides(self, spot: Spot, view: View) -> Bool {
  every edge, _ in @survey.edges {
    spot.crossings(@survey.path(edge, view)) == spot.crossings(@survey.path(edge, plain))
  }
}

proof fn borders_avoid_landmark(map: RoughMap, landmark: Point, view: View) {
  spec spot = Spot.at(landmark)

  require estimates_are_right(), map.has_landmark(landmark)

  claim map.keeps_sides(spot, view) and not map.has_border_at(spot, view)

  if map.survey.landmarks.find_where(point => identical(point, landmark)) is some(position) {
    prove every edge, _ in map.survey.edges {
      spot.crossings(map.survey.path(edge, view)) == spot.crossings(map.survey.path(edge, plain))
        and not spot.is_on_path(map.survey.path(edge, view))
    } by {
      edge_avoids_landmark(map.survey, edge, position, view, spot)
    }
  }
}

spec fn RoughMap.is_walked(self, steps: [Step], view: View, spot: Spot) -> Bool {
  (rough, straight) = (closed(@ring(steps, view)), closed(@ring(steps, plain)))
  (if spot.is_on_path(rough) { @has_border_at(spot, view) })
    and if @keeps_sides(spot, view) { spot.crossings(rough) == spot.crossings(straight) }
}

proof fn polygon_is_walked(map: RoughMap, region: Size, view: View, spot: Spot) {
  require region < map.region_count()

  claim map.is_walked(map.network.boundaries[region].outline, view, spot)
  claim every hole in map.network.boundaries[region].holes { map.is_walked(hole, view, spot) }

  (boundary, shape) = (map.network.boundaries[region], map.network.shapes[region])

  // The outline and each hole are walked alike.
  ring_is_walked(map, boundary.outline, shape.outline, view, spot)
  prove every i, hole in boundary.holes { map.is_walked(hole, view, spot) } by {
    ring_is_walked(map, hole, shape.holes[i], view, spot)
  }
}

proof fn ring_is_walked(map: RoughMap, steps: [Step], corners: [Point], view: View, spot: Spot) {
  require runs_along(map.network.edges, steps, corners)

  claim map.is_walked(steps, view, spot)

  if steps.size > 0 {
    steps_are_walked(map, steps, corners, steps.size, view, spot)
    steps_are_walked(map, steps, corners, steps.size, plain, spot)
  }
}

// The path along a ring's first `count` steps, up to the corner that they reach.
spec fn RoughMap.trail(self, steps: [Step], corners: [Point], count: Int, view: View) -> [Point] {
  require 0 <= count <= steps.size, corners.size > 0

  @ring(steps[..count], view) + [corners[count % corners.size]]
}

proof fn steps_are_walked(
  map: RoughMap,
  steps: [Step],
  corners: [Point],
  count: Int,
  view: View,
  spot: Spot,
) {
  spec trail = map.trail(steps, corners, count, view)

  require runs_along(map.network.edges, steps, corners), 0 <= count <= steps.size, steps.size > 0

  claim identical(trail[0], corners[0])
  claim if spot.is_on_path(trail) { map.has_border_at(spot, view) }
  claim if map.keeps_sides(spot, view) {
    spot.crossings(trail) == spot.crossings(map.trail(steps, corners, count, plain))
  }

  decreases count

  if count > 0 {
    (step, end) = (steps[count - 1], corners[count % corners.size])
    steps_are_walked(map, steps, corners, count - 1, view, spot)
    step_is_walked(map, step, end, view, spot)
    trail_grows(map, steps, corners, count, view, spot)
    trail_grows(map, steps, corners, count, plain, spot)
  }
}

proof fn trail_grows(
  map: RoughMap,
  steps: [Step],
  corners: [Point],
  count: Int,
  view: View,
  spot: Spot,
) {
  spec trail = map.trail(steps, corners, count, view)
  spec before = map.trail(steps, corners, count - 1, view)
  spec last = map.stretch(steps[count - 1], view) + [corners[count % corners.size]]

  require runs_along(map.network.edges, steps, corners), 0 < count <= steps.size

  claim identical(trail[0], before[0])
  claim spot.is_on_path(trail) == (spot.is_on_path(before) or spot.is_on_path(last))
  claim spot.crossings(trail) == spot.crossings(before) + spot.crossings(last)

  prove identical(trail, before + last[1..])
  chained_paths_add_up(spot, before, last)
}

proof fn step_is_walked(map: RoughMap, step: Step, end: Point, view: View, spot: Spot) {
  spec path = map.stretch(step, view) + [end]

  require step.side(map.network.edges) is some(side) and identical(side.to, end)

  claim if spot.is_on_path(path) { map.has_border_at(spot, view) }
  claim if map.keeps_sides(spot, view) {
    spot.crossings(path) == spot.crossings(map.stretch(step, plain) + [end])
  }

  rough = map.survey.path(step.edge, view)
  prove identical(path, if step.is_forward { rough } else { rough.reversed() })
  on_reversed_path(spot, rough)
  crossings_reverse(spot, rough)
}
