// The steps that take what's proved of each edge's path to the rings that are made of them.

part of rugged

spec fn RoughMap.has_border_at(self, spot: Spot, depth: Size) -> Bool {
  any edge, _ in @survey.edges { spot.is_on_path(@survey.path(edge, depth)) }
}

// Says whether every edge passes a spot on the same side as it does when it's straight.
spec fn RoughMap.keeps_sides(self, spot: Spot, depth: Size) -> Bool {
  every edge, _ in @survey.edges {
    spot.crossings(@survey.path(edge, depth)) == spot.crossings(@survey.path(edge, 0))
  }
}

proof fn borders_avoid_landmark(map: RoughMap, landmark: Point, depth: Size) {
  spec spot = Spot.at(landmark)

  require estimates_are_right(), map.has_landmark(landmark)

  claim map.keeps_sides(spot, depth) and not map.has_border_at(spot, depth)

  if map.survey.landmarks.find_where(point => identical(point, landmark)) is some(position) {
    prove every edge, _ in map.survey.edges {
      spot.crossings(map.survey.path(edge, depth)) == spot.crossings(map.survey.path(edge, 0))
        and not spot.is_on_path(map.survey.path(edge, depth))
    } by {
      edge_avoids_landmark(map.survey, edge, position, depth, spot)
    }
  }
}

spec fn RoughMap.is_walked(self, steps: [Step], depth: Size, spot: Spot) -> Bool {
  (rough, straight) = (closed(@ring(steps, depth)), closed(@ring(steps, 0)))
  (if spot.is_on_path(rough) { @has_border_at(spot, depth) })
    and if @keeps_sides(spot, depth) { spot.crossings(rough) == spot.crossings(straight) }
}

proof fn polygon_is_walked(map: RoughMap, region: Size, depth: Size, spot: Spot) {
  require region < map.region_count()

  claim map.is_walked(map.network.boundaries[region].outline, depth, spot)
  claim every hole in map.network.boundaries[region].holes { map.is_walked(hole, depth, spot) }

  (boundary, shape) = (map.network.boundaries[region], map.network.shapes[region])

  // The outline and each hole are walked alike.
  ring_is_walked(map, boundary.outline, shape.outline, depth, spot)
  prove every i, hole in boundary.holes { map.is_walked(hole, depth, spot) } by {
    ring_is_walked(map, hole, shape.holes[i], depth, spot)
  }
}

proof fn ring_is_walked(map: RoughMap, steps: [Step], corners: [Point], depth: Size, spot: Spot) {
  require runs_along(map.network.edges, steps, corners)

  claim map.is_walked(steps, depth, spot)

  if steps.size > 0 {
    steps_are_walked(map, steps, corners, steps.size, depth, spot)
    steps_are_walked(map, steps, corners, steps.size, 0, spot)
  }
}

// The path along a ring's first `count` steps, up to the corner that they reach.
spec fn RoughMap.trail(self, steps: [Step], corners: [Point], count: Int, depth: Size) -> [Point] {
  require 0 <= count <= steps.size, corners.size > 0

  @ring(steps[..count], depth) + [corners[count % corners.size]]
}

proof fn steps_are_walked(
  map: RoughMap,
  steps: [Step],
  corners: [Point],
  count: Int,
  depth: Size,
  spot: Spot,
) {
  spec trail = map.trail(steps, corners, count, depth)

  require runs_along(map.network.edges, steps, corners), 0 <= count <= steps.size, steps.size > 0

  claim identical(trail[0], corners[0])
  claim if spot.is_on_path(trail) { map.has_border_at(spot, depth) }
  claim if map.keeps_sides(spot, depth) {
    spot.crossings(trail) == spot.crossings(map.trail(steps, corners, count, 0))
  }

  decreases count

  if count > 0 {
    (step, end) = (steps[count - 1], corners[count % corners.size])
    steps_are_walked(map, steps, corners, count - 1, depth, spot)
    step_is_walked(map, step, end, depth, spot)
    trail_grows(map, steps, corners, count, depth, spot)
    trail_grows(map, steps, corners, count, 0, spot)
  }
}

proof fn trail_grows(
  map: RoughMap,
  steps: [Step],
  corners: [Point],
  count: Int,
  depth: Size,
  spot: Spot,
) {
  spec trail = map.trail(steps, corners, count, depth)
  spec before = map.trail(steps, corners, count - 1, depth)
  spec last = map.stretch(steps[count - 1], depth) + [corners[count % corners.size]]

  require runs_along(map.network.edges, steps, corners), 0 < count <= steps.size

  claim identical(trail[0], before[0])
  claim if spot.is_on_path(trail) { spot.is_on_path(before) or spot.is_on_path(last) }
  claim spot.crossings(trail) == spot.crossings(before) + spot.crossings(last)

  prove identical(trail, before + last[1..])
  crossings_add_up(spot, before, last)
}

proof fn step_is_walked(map: RoughMap, step: Step, end: Point, depth: Size, spot: Spot) {
  spec path = map.stretch(step, depth) + [end]

  require step.side(map.network.edges) is some(side) and identical(side.to, end)

  claim if spot.is_on_path(path) { map.has_border_at(spot, depth) }
  claim if map.keeps_sides(spot, depth) {
    spot.crossings(path) == spot.crossings(map.stretch(step, 0) + [end])
  }

  rough = map.survey.path(step.edge, depth)
  prove identical(path, if step.is_forward { rough } else { rough.reversed() })
  on_reversed_path(spot, rough)
  crossings_reverse(spot, rough)
}
