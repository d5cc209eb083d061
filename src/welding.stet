// Makes rings that run along each other agree, corner for corner. Computed maps seldom do: two
// cells' corners differ in their last bits, or one's corner is partway along another's edge.

import ./bounds { Bounds }
import ./bounds_tree { BoundsTree }
import ./plane { Point, Segment, direction, distance, precedes }

// Returns the rings in the same order. Corners that are within the tolerance of each other become
// the one that was given first, and an edge that passes that near to a corner gains it. No ring
// has the same corner twice in a row, or ends with its first one.
pub fn weld(rings: [List<Point>], tolerance: F64) -> List<List<Point>> {
  (corners, joined) = join_corners(rings.join([]), tolerance)
  tree = BoundsTree(corners.map(Bounds.of_point))
  var welded = List<List<Point>>(), start = 0
  for ring in rings {
    var points = List<Point>()
    for edge in edges_of(joined[start..start + ring.size]) {
      if edge.from == edge.to { continue }
      nearby = tree.overlapping(Bounds.of_segment(edge).grown(tolerance)).map(i => corners[i])
      points.push(edge.from)
      points.append(corners_along(edge, nearby, tolerance))
    }

    welded.push(points)
    start += ring.size
  }

  welded
}

pub fn edges_of(ring: [Point]) -> List<Segment> {
  List.filled_by(ring.size, i => Segment { from: ring[i], to: ring[(i + 1) % ring.size] })
}

// Returns the distinct corners, and then the corner that each point has become.
fn join_corners(points: [Point], tolerance: F64) -> (List<Point>, List<Point>) {
  tree = BoundsTree(points.map(Bounds.of_point))
  var corners = List<Point>(), joined = copy points, is_joined = List.filled(points.size, false)
  for i, point in points {
    if is_joined[i] { continue }

    // Adding 0 turns -0 into 0, so that equal corners have the same bits.
    corner = Point { x: point.x + 0.0, y: point.y + 0.0 }
    corners.push(corner)
    for near in tree.overlapping(Bounds.of_point(corner).grown(tolerance)) {
      if is_joined[near] or distance(corner, points[near]) > tolerance { continue }
      joined[near] = corner
      is_joined[near] = true
    }
  }

  (corners, joined)
}

// Returns the candidates that lie along the edge, in order from its start.
fn corners_along(edge: Segment, candidates: [Point], tolerance: F64) -> List<Point> {
  // Neighbors run along an edge in opposite directions, and rounding mustn't make them disagree.
  is_forward = precedes(edge.from, edge.to)
  forward = if is_forward { edge } else { edge.reversed() }
  along = direction(forward.from, forward.to)
  var found = candidates.filter(corner => is_along(forward, corner, tolerance))
  found.sort_by(corner => ((corner - forward.from).dot(along), corner.x, corner.y))
  if not is_forward { found.reverse() }
  found
}

fn is_along(edge: Segment, corner: Point, tolerance: F64) -> Bool {
  if edge.ends_at(corner) { return false }
  edge.passes_through(corner) or distance(corner, edge.nearest_to(corner)) < tolerance
}
