// An edge's fences keep it from another edge that bends, one that's straight, and a landmark.

part of survey

// Either edge gets the same line, turned so that it's on the left.
proof fn line_is_shared(a: Segment, b: Segment, places: Places?) {
  require a != b, not a.has_nan(), not b.has_nan()

  claim if line_between(a, b, places) is some(line) {
    identical(line_between(b, a, places), some(line.reversed()))
  }

  claim if line_between(a, b, places) is some(line) and estimates_are_right() {
    line.reversed().has_on_left(b)
  }
}

proof fn corridors_are_private(
  survey: Survey,
  i: Size,
  j: Size,
  own: Corridor,
  other: Corridor,
  spot: Spot,
) {
  require survey.are_different(i, j)
  require survey.is_corridor_for(survey.edges[i], own),
    survey.is_corridor_for(survey.edges[j], other)

  claim if own.includes(spot) and other.includes(spot) {
    spot.is_end_of(own.span) and spot.is_end_of(other.span)
  }

  if own.includes(spot) and other.includes(spot) {
    bounds_meet(spot, own.bounds, other.bounds)
    line_is_shared(own.span, other.span, survey.places)
    fence_parts(own, other, spot)
  }
}

proof fn corridor_avoids_span(survey: Survey, i: Size, j: Size, own: Corridor, spot: Spot) {
  require survey.are_different(i, j),
    survey.is_corridor_for(survey.edges[i], own),
    estimates_are_right()

  claim if own.includes(spot) and spot.is_on(survey.edges[j].span) {
    spot.is_end_of(own.span) and spot.is_end_of(survey.edges[j].span)
  }

  other = survey.edges[j]
  stays_in_bounds(spot, other.span, other.reach())
  bounds_meet(spot, other.reach(), own.bounds)
  line_is_shared(own.span, other.span, survey.places)
  if line_between(own.span, other.span, survey.places) is some(line) {
    stays_on_left(spot, other.span, line.reversed())
    sides_swap(spot, other.span.to, line)
  }
}

proof fn path_is_bounded(survey: Survey, edge: Size, view: View, spot: Spot) {
  require survey.has_edge(edge), estimates_are_right()

  claim if spot.is_on_path(survey.path(edge, view)) {
    if survey.corridor(edge) is some(own) {
      own.includes(spot)
    } else {
      spot.is_on(survey.edges[edge].span)
    }
  }

  if survey.corridor(edge) is some(own) { path_is_included(own, view, spot) }
}

proof fn landmark_is_excluded(edge: RoughEdge, own: Corridor, landmark: Point, spot: Spot) {
  require identical(own.bounds, edge.reach()), fences_off_landmark(edge, landmark, own.fences)
  require spot.is_at(landmark), not has_nan(landmark), estimates_are_right()

  claim own.excludes(spot) and not own.includes(spot)

  shares_bounds(spot, landmark, own.bounds)
  if own.fences.first_where(fence => fence.shuts_out(landmark)) is some(fence) {
    shares_bounds(spot, landmark, fence.obstacle)
    shares_side(spot, landmark, fence.line)
    sides_swap(spot, landmark, fence.line)
  }
}
