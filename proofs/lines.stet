// What a map's lines and rings are in any view. The calls in rugged.stet claim to return these, and
// the promises are proved of them.

part of rugged

spec fn view_of(detail: F64, window: Window?) -> View {
  View { detail, window: window.map(Window.bounds) }
}

// What one step adds to a ring: the corner that it leaves, and then its edge's bends. Neighbors
// step along the same edge, so they get the same points.
spec fn RoughMap.stretch(self, step: Step, view: View) -> [Point] {
  edge = @network.edges.get(step.edge) else return []
  bends = @survey.bends_at(step.edge, view)
  if step.is_forward { [edge.span.from] + bends } else { [edge.span.to] + bends.reversed() }
}

// An edge's points, from corner to corner.
spec fn RoughMap.line(self, position: Size, view: View) -> [Point] {
  edge = @network.edges.get(position) else return []
  @stretch(Step { edge: position, is_forward: true }, view) + [edge.span.to]
}

spec fn RoughMap.ring(self, steps: [Step], view: View) -> [Point] {
  decreases steps.size

  last = steps.last() else return []
  @ring(steps[..steps.size - 1], view) + @stretch(last, view)
}

spec fn RoughMap.is_drawn(self, polygon: Polygon, boundary: Boundary, view: View) -> Bool {
  identical(polygon.outline, @ring(boundary.outline, view))
    and polygon.holes.size == boundary.holes.size
    and every i, hole in polygon.holes { identical(hole, @ring(boundary.holes[i], view)) }
}

spec fn RoughMap.is_cache(self, cache: [List<Point>], view: View) -> Bool {
  every edge, bends in cache { identical(bends, @survey.bends_at(edge, view)) }
}

spec fn RoughMap.is_shown(self, shown: RegionPolygon, view: View) -> Bool {
  shown.region < @region_count()
    and @is_drawn(shown.polygon, @network.boundaries[shown.region], view)
}

spec fn RoughMap.has_line(self, points: [Point], view: View) -> Bool {
  any edge in 0..@network.edges.size { identical(points, @line(edge, view)) }
}
