// The steps that take `bends_have_their_places` from one edge to every line and ring.

part of rugged

proof fn view_is_rounded(map: RoughMap, view: View) {
  claim every edge in 0..map.network.edges.size { map.has_rounded_line(map.line(edge, view)) }
  claim every boundary in map.network.boundaries {
    map.has_rounded_ring(map.ring(boundary.outline, view))
      and every hole in boundary.holes { map.has_rounded_ring(map.ring(hole, view)) }
  }

  prove every edge in 0..map.network.edges.size { map.has_rounded_line(map.line(edge, view)) } by {
    edge_is_rounded(map, edge, view)
  }

  prove every steps: List<Step> { map.has_rounded_ring(map.ring(steps, view)) } by {
    ring_is_rounded(map, steps, view)
  }
}

proof fn ring_is_rounded(map: RoughMap, steps: [Step], view: View) {
  claim map.has_rounded_ring(map.ring(steps, view))
  decreases steps.size

  if steps.last() is some(last) {
    ring_is_rounded(map, steps[..steps.size - 1], view)
    edge_is_rounded(map, last.edge, view)
  }
}

proof fn edge_is_rounded(map: RoughMap, edge: Size, view: View) {
  claim every bend in map.survey.bends_at(edge, view) { is_rounded(bend, map.survey.places) }

  if map.survey.corridor(edge) is some(found) { bends_are_rounded(found, view) }
}
