// Refuses a network whose regions overlap. There are three ways that they can: two edges collide,
// the edges around a corner disagree about who has the ground between them, or a group of edges
// lies wholly inside a region that has no hole for it.

import ./bounds { Bounds }
import ./locator { Locator }
import ./network { Edge }
import ./plane { precedes }
import ./problem { Problem, overlap }

pub fn refuse_overlaps(locator: Locator) fails Problem {
  refuse_collisions(locator)

  var spokes = locator.edges.flat_map(edge => [edge, edge.reversed()])
  spokes.sort_with(is_before)
  for wheel in spokes.chunks_by(spoke => spoke.span.from) {
    refuse_disputed_wedges(wheel)
    refuse_wrong_surroundings(wheel[wheel.size - 1], locator)
  }
}

fn refuse_collisions(locator: Locator) {
  for i, edge in locator.edges {
    for j in locator.edges_near(Bounds.of_segment(edge.span)) {
      other = locator.edges[j]
      if j <= i or not edge.span.collides_with(other.span) { continue }
      shorter = if edge.span.length() <= other.span.length() { edge.span } else { other.span }
      fail overlap(edge.region(), other.region(), shorter.from)
    }
  }
}

// Orders edges by the corner that they leave, and then counterclockwise from just after south.
fn is_before(a: Edge, b: Edge) -> Bool {
  if a.span.from != b.span.from { return precedes(a.span.from, b.span.from) }
  if is_eastward(a) != is_eastward(b) { return is_eastward(a) }
  a.span.side_of(b.span.to) is :left
}

// Due north counts as eastward, and due south doesn't.
fn is_eastward(edge: Edge) -> Bool { precedes(edge.span.from, edge.span.to) }

fn refuse_disputed_wedges(wheel: [Edge]) {
  for i, spoke in wheel {
    next = wheel[(i + 1) % wheel.size]
    if spoke.left == next.right { continue }
    fail overlap(spoke.left else spoke.region(), next.right else next.region(), spoke.span.from)
  }
}

// Every connected group of edges has a corner whose spokes all go eastward. The last of them has
// the ground west of the corner on its left, and the next edge to the west has to agree.
fn refuse_wrong_surroundings(last_spoke: Edge, locator: Locator) {
  if not is_eastward(last_spoke) { return }
  corner = last_spoke.span.from
  found = locator.region_west_of(corner)
  if found == last_spoke.left { return }
  region = last_spoke.left else last_spoke.region()
  fail overlap(region, found else region, corner)
}
