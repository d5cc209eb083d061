// The steps that tie the polygons at depth 0 to the rings that were welded.

part of rugged

proof fn depth_zero_is_welded(map: RoughMap) {
  claim if map.polygons(0) returns straight { identical(straight, map.network.shapes) }

  prove every i, shape in map.network.shapes {
    map.is_drawn(shape, map.network.boundaries[i], plain)
  } by {
    boundary = map.network.boundaries[i]
    ring_is_straight(map, boundary.outline, shape.outline)
    prove every j, hole in shape.holes { identical(hole, map.ring(boundary.holes[j], plain)) } by {
      ring_is_straight(map, boundary.holes[j], hole)
    }
  }
}

proof fn ring_is_straight(map: RoughMap, steps: [Step], corners: [Point]) {
  require steps.size == corners.size
  require every i, step in steps {
    step.side(map.network.edges) is some(side) and identical(side.from, corners[i])
  }

  claim identical(map.ring(steps, plain), corners)
  decreases steps.size

  if steps.size > 0 {
    ring_is_straight(map, steps[..steps.size - 1], corners[..steps.size - 1])
  }
}
