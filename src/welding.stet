// Makes rings that run along each other agree, corner for corner. Computed maps seldom do: two
// cells' corners differ in their last bits, or one's corner is partway along another's edge.

import ./bounds { Bounds }
import ./bounds_tree { BoundsTree }
import ./plane { Point, Segment, direction, distance, precedes }

// Returns the rings in the same order. A corner stays put unless it's within the tolerance of an
// earlier one that did, and then it joins one that stays. An edge that passes that near to a corner
// gains it. No ring has the same corner twice in a row, or ends with its first one.
pub fn weld(rings: [List<Point>], tolerance: F64) -> List<List<Point>> {
  (corners, joined) = join_corners(rings.join([]), tolerance)
  tree = BoundsTree(corners.map(Bounds.of_point))
  var welded = List<List<Point>>(), start = 0
  for ring in rings {
    var points = List<Point>()
    for edge in edges_of(joined[start..start + ring.size]) {
      if edge.from == edge.to { continue }
      nearby = tree.overlapping(Bounds.of_segment(edge).grown(tolerance)).map(i => corners[i])
      points.push(edge.from)
      points.append(corners_along(edge, nearby, tolerance))
    }

    welded.push(points)
    start += ring.size
  }

  welded
}

pub fn edges_of(ring: [Point]) -> List<Segment> {
  List.filled_by(ring.size, i => Segment { from: ring[i], to: ring[(i + 1) % ring.size] })
}

// Returns the distinct corners, and then the corner that each point has become.
fn join_corners(points: [Point], tolerance: F64) -> (List<Point>, List<Point>) {
  tree = BoundsTree(points.map(Bounds.of_point))
  var corners = List<Point>()
  var joined = copy points
  var choices = List.filled(points.size, Choices.zero)
  for i, point in points {
    if choices[i] is not :zero { continue }

    // Adding 0 turns -0 into 0, so that equal corners have the same bits.
    corner = Point { x: point.x + 0.0, y: point.y + 0.0 }
    corners.push(corner)
    for near in tree.overlapping(Bounds.of_point(corner).grown(tolerance)) {
      if not is_within(corner, points[near], tolerance) { continue }
      joined[near] = corner
      choices[near] = if choices[near] is :zero { :one } else { :several }
    }
  }

  // A point that could become either of two corners goes with the nearest point that has settled,
  // which is likely to be a neighbor's copy of it. Parting those would open a gap along their edge.
  for i, point in points {
    if choices[i] is not :several { continue }
    leader = tree.overlapping(Bounds.of_point(point).grown(tolerance))
      .filter(near => choices[near] is :one and is_within(joined[near], point, tolerance))
      .min_by(near => (distance(point, points[near]), near))
    if leader is some(near) { joined[i] = joined[near] }
    choices[i] = :one
  }

  (corners, joined)
}

// How many corners a point could still become.
type Choices = zero | one | several

fn is_within(corner: Point, point: Point, tolerance: F64) -> Bool {
  distance(corner, point) <= tolerance
}

// Returns the candidates that lie along the edge, in order from its start.
fn corners_along(edge: Segment, candidates: [Point], tolerance: F64) -> List<Point> {
  // Neighbors run along an edge in opposite directions, and rounding mustn't make them disagree.
  is_forward = precedes(edge.from, edge.to)
  forward = if is_forward { edge } else { edge.reversed() }
  along = direction(forward.from, forward.to)
  var found = candidates.filter(corner => is_along(forward, corner, tolerance))
  found.sort_by(corner => ((corner - forward.from).dot(along), corner.x, corner.y))
  if not is_forward { found.reverse() }
  found
}

fn is_along(edge: Segment, corner: Point, tolerance: F64) -> Bool {
  if edge.ends_at(corner) { return false }
  edge.passes_through(corner) or distance(corner, edge.nearest_to(corner)) < tolerance
}
