// What the proofs of `Network.new` keep track of, as it adds one ring after another.

part of network

spec fn keeps_spans(edges: [Edge], before: [Edge]) -> Bool {
  before.size <= edges.size and every i, edge in before { identical(edges[i].span, edge.span) }
}

// Two normal points are equal exactly when their bits are.
spec fn is_normal(point: Point) -> Bool {
  opaque

  not has_nan(point) and identical(point, normalized(point))
}

spec fn has_normal_corners(shape: Polygon) -> Bool {
  (every corner in shape.outline { is_normal(corner) }) and every hole in shape.holes {
    every corner in hole { is_normal(corner) }
  }
}

spec fn are_normal(edges: [Edge]) -> Bool {
  every edge in edges { is_normal(edge.span.from) and is_normal(edge.span.to) }
}

proof fn normalized_is_normal(point: Point) { claim has_nan(point) or is_normal(normalized(point)) }

proof fn equal_is_identical(a: Point, b: Point) {
  about is_normal(a), is_normal(b)
  claim if is_normal(a) and is_normal(b) and a == b { identical(a, b) }

  prove if a == b {
    identical(a.x + 0.0, b.x + 0.0) and identical(a.y + 0.0, b.y + 0.0)
  }
}

proof fn edges_are_distinct(builder: Builder) {
  claim if are_normal(builder.edges) { are_distinct(builder.edges) }
}

proof fn no_nan_in_rings(polygons: [Polygon]) {
  claim if every polygon in polygons { not polygon.has_nan() } {
    every point in points_of(rings_of(polygons)) { not has_nan(point) }
  }
}
