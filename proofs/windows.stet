// The steps that take "a window changes nothing inside itself" from one edge to a whole ring.

part of rugged

spec fn RoughMap.ring_looks_whole(self, steps: [Step], view: View, spot: Spot) -> Bool {
  spot.sees_alike(closed(@ring(steps, view)), closed(@ring(steps, view.without_window())))
}

proof fn window_keeps_rings(map: RoughMap, region: Size, view: View, spot: Spot) {
  require estimates_are_right(), region < map.region_count(), view.shows(spot)

  claim map.ring_looks_whole(map.network.boundaries[region].outline, view, spot)
  claim every hole in map.network.boundaries[region].holes {
    map.ring_looks_whole(hole, view, spot)
  }

  (boundary, shape) = (map.network.boundaries[region], map.network.shapes[region])

  // The outline and each hole are kept alike.
  window_keeps_ring(map, boundary.outline, shape.outline, view, spot)
  prove every i, hole in boundary.holes { map.ring_looks_whole(hole, view, spot) } by {
    window_keeps_ring(map, hole, shape.holes[i], view, spot)
  }
}

proof fn window_keeps_ring(map: RoughMap, steps: [Step], corners: [Point], view: View, spot: Spot) {
  require estimates_are_right(), runs_along(map.network.edges, steps, corners), view.shows(spot)

  claim map.ring_looks_whole(steps, view, spot)

  if steps.size > 0 {
    window_keeps_trail(map, steps, corners, steps.size, view, spot)
    steps_are_walked(map, steps, corners, steps.size, view, spot)
    steps_are_walked(map, steps, corners, steps.size, view.without_window(), spot)
  }
}

proof fn window_keeps_trail(
  map: RoughMap,
  steps: [Step],
  corners: [Point],
  count: Int,
  view: View,
  spot: Spot,
) {
  spec whole = view.without_window()

  require estimates_are_right(), view.shows(spot)
  require runs_along(map.network.edges, steps, corners), 0 <= count <= steps.size, steps.size > 0

  claim spot.sees_alike(
    map.trail(steps, corners, count, view),
    map.trail(steps, corners, count, whole),
  )

  decreases count

  if count > 0 {
    window_keeps_trail(map, steps, corners, count - 1, view, spot)
    window_keeps_step(map, steps[count - 1], corners[count % corners.size], view, spot)
    trail_grows(map, steps, corners, count, view, spot)
    trail_grows(map, steps, corners, count, whole, spot)
  }
}

proof fn window_keeps_step(map: RoughMap, step: Step, end: Point, view: View, spot: Spot) {
  spec whole = view.without_window()

  require estimates_are_right(), view.shows(spot)
  require step.side(map.network.edges) is some(side) and identical(side.to, end)

  claim spot.sees_alike(map.stretch(step, view) + [end], map.stretch(step, whole) + [end])

  (part, all) = (map.survey.path(step.edge, view), map.survey.path(step.edge, whole))
  prove identical(
    map.stretch(step, view) + [end],
    if step.is_forward { part } else { part.reversed() },
  )
  prove identical(
    map.stretch(step, whole) + [end],
    if step.is_forward { all } else { all.reversed() },
  )
  window_keeps_edge(map.survey, step.edge, view, spot)
  on_reversed_path(spot, part)
  crossings_reverse(spot, part)
}

proof fn window_keeps_line(map: RoughMap, edge: Size, detail: F64, window: Window) {
  spec seen = map.line(edge, view_of(detail, window))
  spec whole = map.line(edge, View { detail })

  require estimates_are_right(), edge < map.network.edges.size

  claim agree_in(window, seen, whole)

  prove every spot: Spot {
    if spot.is_in(window.bounds()) { spot.is_on_path(seen) == spot.is_on_path(whole) }
  } by {
    if spot.is_in(window.bounds()) {
      window_keeps_edge(map.survey, edge, view_of(detail, window), spot)
    }
  }
}
