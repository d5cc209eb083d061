// Makes rings that run along each other agree, corner for corner. Computed maps seldom do: two
// cells' corners differ in their last bits, or one's corner is partway along another's edge.

import ./bounds { Bounds }
import ./bounds_tree { BoundsTree }
import ./plane { Point, Segment, direction, distance, has_nan, precedes }
import ./subsequence { passes_through }

// Returns the rings in the same order. A corner stays put unless it's within the tolerance of an
// earlier one that did, and then it joins one that stays. An edge that passes that near to a corner
// gains it. No ring has the same corner twice in a row, or ends with its first one.
pub fn weld(rings: [List<Point>], tolerance: F64) -> List<List<Point>> {
  claim result.size == rings.size
  claim every i, ring in result { is_welded(ring, rings[i], points_of(rings), tolerance) }

  points = rings.flat_map(ring => ring)
  (corners, joined) = join_corners(points, tolerance)
  tree = BoundsTree(corners.map(Bounds.of_point))
  var welded = List<List<Point>>(), start = 0
  for done, ring in rings {
    invariant welded.size == done and start == points_of(rings[..done]).size
    invariant every i, earlier in welded { is_welded(earlier, rings[i], points, tolerance) }

    own = joined[start..start + ring.size]
    welded.push(weld_ring(own, corners, tree, tolerance))
    start += ring.size
  }

  welded
}

// The ring's corners have been joined already. `tree` has all of the map's corners.
fn weld_ring(ring: [Point], corners: [Point], tree: BoundsTree, tolerance: F64) -> List<Point> {
  claim passes_through(result, without_repeats(ring, ring.size))
  claim every point in result {
    any corner in ring + corners { identical(point, corner) }
  }

  var points = List<Point>()
  for done, edge in edges_of(ring) {
    // Gaining corners never loses or reorders the ring's own.
    invariant passes_through(points, without_repeats(ring, done))

    if edge.from == edge.to { continue }
    nearby = tree.overlapping(Bounds.of_segment(edge).grown(tolerance)).map(i => corners[i])
    gained = corners_along(edge, nearby, tolerance)
    proof subsequence.joined(points, without_repeats(ring, done), [edge.from] + gained, [edge.from])
    points.push(edge.from)
    points.append(gained)
  }

  points
}

pub fn edges_of(ring: [Point]) -> List<Segment> {
  List.filled_by(ring.size, i => Segment { from: ring[i], to: ring[(i + 1) % ring.size] })
}

// Returns the distinct corners, and then the corner that each point has become.
fn join_corners(points: [Point], tolerance: F64) -> (List<Point>, List<Point>) {
  claim every corner in result.0 { is_given(corner, points) }
  claim are_joined(result.1, points, points, tolerance)

  tree = BoundsTree(points.map(Bounds.of_point))
  var corners = List<Point>()
  var joined = points.map(normalized)
  var choices = List.filled(points.size, Choices.zero)
  for i, point in points {
    if choices[i] is not :zero { continue }
    corner = normalized(point)
    corners.push(corner)
    for near in tree.overlapping(Bounds.of_point(corner).grown(tolerance)) {
      if not is_within(corner, points[near], tolerance) { continue }
      joined[near] = corner
      choices[near] = if choices[near] is :zero { :one } else { :several }
    }
  }

  // A point that could become either of two corners goes with the nearest point that has settled,
  // which is likely to be a neighbor's copy of it. Parting those would open a gap along their edge.
  for i, point in points {
    if choices[i] is not :several { continue }
    leader = tree.overlapping(Bounds.of_point(point).grown(tolerance))
      .filter(near => choices[near] is :one and is_within(joined[near], point, tolerance))
      .min_by(near => (distance(point, points[near]), near))
    if leader is some(near) { joined[i] = joined[near] }
    choices[i] = :one
  }

  (corners, joined)
}

// Adding 0 turns -0 into 0, so that equal corners have the same bits.
pub fn normalized(point: Point) -> Point {
  // The claims about corners call this too, so they couldn't tell if it moved one.
  claim result == point or has_nan(point)

  Point { x: point.x + 0.0, y: point.y + 0.0 }
}

// How many corners a point could still become.
type Choices = zero | one | several

fn is_within(corner: Point, point: Point, tolerance: F64) -> Bool {
  distance(corner, point) <= tolerance
}

// Returns the candidates that lie along the edge, in order from its start.
fn corners_along(edge: Segment, candidates: [Point], tolerance: F64) -> List<Point> {
  claim every point in result {
    any corner in candidates { identical(point, corner) }
  }

  // Neighbors run along an edge in opposite directions, and rounding mustn't make them disagree.
  is_forward = precedes(edge.from, edge.to)
  forward = if is_forward { edge } else { edge.reversed() }
  along = direction(forward.from, forward.to)
  var found = candidates.filter(corner => is_along(forward, corner, tolerance))
  found.sort_by(corner => ((corner - forward.from).dot(along), corner.x, corner.y))
  if not is_forward { found.reverse() }
  found
}

fn is_along(edge: Segment, corner: Point, tolerance: F64) -> Bool {
  if edge.ends_at(corner) { return false }
  edge.passes_through(corner) or distance(corner, edge.nearest_to(corner)) < tolerance
}

// Says whether a ring has only the map's own corners, and passes in order through each corner of
// `given`, or one that it was joined to.
pub spec fn is_welded(ring: [Point], given: [Point], all: [Point], tolerance: F64) -> Bool {
  opaque

  (every point in ring { is_given(point, all) }) and any joined: List<Point> {
    are_joined(joined, given, all, tolerance)
      and passes_through(ring, without_repeats(joined, joined.size))
  }
}

// Each corner stays put, or moves to another of the map's corners that's within the tolerance.
spec fn are_joined(joined: [Point], given: [Point], all: [Point], tolerance: F64) -> Bool {
  joined.size == given.size and every i, corner in joined {
    is_given(corner, all)
      and (identical(corner, normalized(given[i])) or distance(corner, given[i]) <= tolerance)
  }
}

pub spec fn is_given(point: Point, all: [Point]) -> Bool {
  any corner in all { identical(point, normalized(corner)) }
}

// Those of a ring's first `count` corners that differ from the next one.
spec fn without_repeats(ring: [Point], count: Int) -> [Point] {
  decreases max(count, 0)

  corner = ring.get(count - 1) else return []
  without_repeats(ring, count - 1) + if corner == ring[count % ring.size] { [] } else { [corner] }
}

pub spec fn points_of(rings: [List<Point>]) -> [Point] { rings.flat_map(ring => ring) }
