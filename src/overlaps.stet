// Refuses a network whose regions overlap. There are three ways that they can: two edges collide,
// the edges around a corner disagree about who has the ground between them, or a group of edges
// lies wholly inside a region that has no hole for it.

import ./blame { Symptom }
import ./bounds { Bounds }
import ./locator { Locator }
import ./network { Edge, Network, are_distinct }
import ./plane { Point, Segment, direction, estimates_are_right, precedes }
import ./rings { Polygon }
import ./spot { Spot, bounds_meet, stays_in_bounds }

// `meeting_place` steps away from a crossing by its largest coordinate, halved this many times. A
// float has 53 bits, so a shorter step would be rounded away. The longest step still leaves
// the place right to about seven digits, so that it reads as the crossing.
const most_halvings = 54
const fewest_halvings = 24

pub fn checked_network(polygons: [Polygon], tolerance: F64) -> (Network, Locator) fails Symptom {
  network = Network(polygons, tolerance)
  locator = Locator(network.edges)
  refuse_overlaps(locator)
  refuse_twisted_rings(network)
  (network, locator)
}

fn refuse_overlaps(locator: Locator) fails Symptom {
  claim if succeeds and estimates_are_right() and are_distinct(locator.edges) {
    only_meet_at_ends(locator.edges)
  }

  refuse_collisions(locator)

  var spokes = locator.edges.flat_map(edge => [edge, edge.reversed()])
  spokes.sort_with(is_before)
  for wheel in spokes.chunks_by(spoke => spoke.span.from) {
    refuse_disputed_wedges(wheel)
    refuse_wrong_surroundings(wheel[wheel.size - 1], locator)
  }
}

// A hole that twists out through a corner of its outline looks like more of the region, so
// `refuse_overlaps` only sees the twist when it's given that ring by itself.
fn refuse_twisted_rings(network: Network) fails Symptom {
  for region, boundary in network.boundaries {
    if boundary.holes.is_empty() { continue }
    for ring in [boundary.outline] + boundary.holes {
      refuse_overlaps(Locator(network.ring_alone(ring, region)))
    }
  }
}

fn refuse_collisions(locator: Locator) {
  spec edges = locator.edges
  spec is_exact = estimates_are_right() and are_distinct(edges)

  claim if succeeds and is_exact { only_meet_at_ends(edges) }

  for i, edge in locator.edges {
    invariant if is_exact {
      every a in 0..i {
        every b in a + 1..edges.size { are_apart(edges[a].span, edges[b].span) }
      }
    }

    prove every b in i + 1..edges.size {
      if is_exact {
        are_near(edge.span, edges[b].span) or are_apart(edge.span, edges[b].span)
      }
    } by {
      far_is_apart(edge.span, edges[b].span)
    }

    near = locator.edges_near(Bounds.of_segment(edge.span))
    for done, j in near {
      invariant if is_exact {
        every b in near[..done] {
          if i < b < edges.size { are_apart(edge.span, edges[b].span) }
        }
      }

      other = locator.edges[j]
      if j <= i or not edge.span.collides_with(other.span) { continue }
      fail Symptom.clash(edge.region(), other.region(), meeting_place(rim_of(edge), rim_of(other)))
    }
  }
}

// Turns an edge so that its `region` is on the left.
fn rim_of(edge: Edge) -> Segment {
  if edge.left == edge.region() { edge.span } else { edge.span.reversed() }
}

// Returns where two segments collide. If they cross between floats, it's a point just on the left
// of both, unless that ground is too thin to hold one.
fn meeting_place(a: Segment, b: Segment) -> Point {
  for (line, end) in [(a, b.from), (a, b.to), (b, a.from), (b, a.to)] {
    if line.has_partway(end) { return end }
  }

  crossing = a.crossing_of(b)
  if is_left_of_both(crossing, a, b) { return crossing }
  inward = heading_left_of(a, b) + heading_left_of(b, a)
  for halvings in reverse fewest_halvings..=most_halvings {
    place = crossing + inward * crossing.max_abs_component().ldexp(-halvings)
    if is_left_of_both(place, a, b) { return place }
  }

  crossing
}

fn is_left_of_both(point: Point, a: Segment, b: Segment) -> Bool {
  a.side_of(point) is not :right and b.side_of(point) is not :right
}

// Returns the direction along a segment that leads to the left of a line that it crosses.
fn heading_left_of(line: Segment, segment: Segment) -> Point {
  heading = direction(segment.from, segment.to)
  if line.side_of(segment.to) is :left { heading } else { -heading }
}

// Orders edges by the corner that they leave, and then counterclockwise from just after south.
fn is_before(a: Edge, b: Edge) -> Bool {
  if a.span.from != b.span.from { return precedes(a.span.from, b.span.from) }
  if is_eastward(a) != is_eastward(b) { return is_eastward(a) }
  a.span.side_of(b.span.to) is :left
}

// Due north counts as eastward, and due south doesn't.
fn is_eastward(edge: Edge) -> Bool { precedes(edge.span.from, edge.span.to) }

fn refuse_disputed_wedges(wheel: [Edge]) {
  for i, spoke in wheel {
    next = wheel[(i + 1) % wheel.size]
    if spoke.left == next.right { continue }
    fail Symptom.clash(
      spoke.left else spoke.region(),
      next.right else next.region(),
      spoke.span.from,
    )
  }
}

// Every connected group of edges has a corner whose spokes all go eastward. The last of them has
// the ground west of the corner on its left, and the next edge to the west has to agree.
fn refuse_wrong_surroundings(last_spoke: Edge, locator: Locator) {
  if not is_eastward(last_spoke) { return }
  corner = last_spoke.span.from
  found = locator.region_west_of(corner)
  if found == last_spoke.left { return }
  region = last_spoke.left else last_spoke.region()
  fail Symptom.clash(region, found else region, corner)
}

pub spec fn only_meet_at_ends(edges: [Edge]) -> Bool {
  opaque

  every j, edge in edges {
    every i in 0..j { are_apart(edges[i].span, edge.span) }
  }
}

spec fn are_apart(a: Segment, b: Segment) -> Bool {
  every spot: Spot { not spot.is_collision_of(a, b) }
}

spec fn are_near(a: Segment, b: Segment) -> Bool {
  Bounds.of_segment(b).overlaps(Bounds.of_segment(a))
}

proof fn far_is_apart(a: Segment, b: Segment) {
  claim every spot: Spot {
    if a.differs_from(b) and spot.is_collision_of(a, b) { are_near(a, b) }
  } by {
    stays_in_bounds(spot, a, Bounds.of_segment(a))
    stays_in_bounds(spot, b, Bounds.of_segment(b))
    bounds_meet(spot, Bounds.of_segment(b), Bounds.of_segment(a))
  }
}
