// Joins corners that are within the tolerance of each other. A corner stays put unless it's that
// near an earlier one that did, and then it joins one that stays.

import ../bounds { Bounds }
import ../bounds_tree { BoundsTree }
import ../plane { Point, distance, normalized }
import ../rings { Polygon, corners_are_in_place, corners_of, points_of, rings_of }

// All of a map's corners, ring after ring. `joined` and the tree go by position in `given`.
pub type Corners {
  pub readonly given: List<Point>,
  pub readonly joined: List<Point>,
  pub readonly tree: BoundsTree,
  pub readonly tolerance: F64,
}
  claim are_joined(@joined, @given, @given, @tolerance)

// How many corners a point could still become.
type Choices = zero | one | several

pub fn Corners.new(polygons: [Polygon], tolerance: F64) -> Corners {
  claim identical(result.given, points_of(rings_of(polygons)))
  claim identical(result.tolerance, tolerance)

  given = corners_of(polygons)
  tree = BoundsTree(given.map(Bounds.of_point))
  joined = join_corners(given, tree, tolerance)
  Corners { given, joined, tree, tolerance }
}

// Returns the polygons that the corners came from, with what each corner has become.
pub fn Corners.joined_polygons(self, polygons: [Polygon]) -> List<Polygon> {
  proved require identical(@given, points_of(rings_of(polygons)))

  claim @are_joinings(result, polygons)

  var joined = List<Polygon>(), start = 0
  for done, polygon in polygons {
    invariant start == points_of(rings_of(polygons[..done])).size
    invariant @are_joinings(joined, polygons[..done])

    proof corners_are_in_place(polygons, done)
    var end = start + polygon.outline.size
    outline = copy @joined[start..end]
    var holes = List<List<Point>>()
    for count, hole in polygon.holes {
      invariant end == start + polygon.outline.size + points_of(polygon.holes[..count]).size
      invariant holes.size == count
      invariant every i, ring in holes { are_joined(ring, polygon.holes[i], @given, @tolerance) }

      holes.push(copy @joined[end..end + hole.size])
      end += hole.size
    }

    joined.push(Polygon { outline, holes })
    start = end
  }

  joined
}

// Returns the corner that each point has become.
fn join_corners(points: [Point], tree: BoundsTree, tolerance: F64) -> List<Point> {
  claim are_joined(result, points, points, tolerance)

  var joined = points.map(normalized)
  var choices = List.filled(points.size, Choices.zero)
  for i, point in points {
    if choices[i] is not :zero { continue }
    corner = normalized(point)
    for near in tree.overlapping(Bounds.of_point(corner).grown(tolerance)) {
      if not are_within(corner, points[near], tolerance) { continue }
      joined[near] = corner
      choices[near] = if choices[near] is :zero { :one } else { :several }
    }
  }

  // A point that could become either of two corners goes with the nearest point that has settled,
  // which is likely to be a neighbor's copy of it. Parting those would open a gap along their edge.
  for i, point in points {
    if choices[i] is not :several { continue }
    leader = nearest(points, tree, point, tolerance, near => {
      choices[near] is :one and are_within(joined[near], point, tolerance)
    })

    if leader is some(near) { joined[i] = joined[near] }
    choices[i] = :one
  }

  joined
}

// Returns the position of the nearest point that suits, up to `range` away along each axis. Short
// looks are tried first, since the whole range may have much of the map in it.
fn nearest(
  points: [Point],
  tree: BoundsTree,
  to: Point,
  range: F64,
  suits: fn(Size) -> Bool,
) -> Size? {
  claim if result is some(found) { suits(found) }

  for shift in reverse 0..=10 {
    look = range.ldexp(-2 * shift)
    found = tree.overlapping(Bounds.of_point(to).grown(look))
      .filter(i => suits(i))
      .min_by(i => (distance(to, points[i]), i))
    if found is some(i) and (shift == 0 or distance(to, points[i]) < look) { return i }
  }

  none
}

pub fn are_within(corner: Point, point: Point, tolerance: F64) -> Bool {
  distance(corner, point) <= tolerance
}

pub spec fn Corners.has(self, point: Point) -> Bool {
  any corner in @joined { identical(point, corner) }
}

pub spec fn Corners.are_joinings(self, joined: [Polygon], given: [Polygon]) -> Bool {
  joined.size == given.size and every i, polygon in joined {
    are_joined(polygon.outline, given[i].outline, @given, @tolerance)
      and polygon.holes.size == given[i].holes.size
      and every j, hole in polygon.holes { are_joined(hole, given[i].holes[j], @given, @tolerance) }
  }
}

// Each corner stays put, or moves to another of the map's corners that's within the tolerance.
pub spec fn are_joined(joined: [Point], given: [Point], all: [Point], tolerance: F64) -> Bool {
  joined.size == given.size and every i, corner in joined {
    is_given(corner, all)
      and (identical(corner, normalized(given[i])) or distance(corner, given[i]) <= tolerance)
  }
}

pub spec fn is_given(point: Point, all: [Point]) -> Bool {
  any corner in all { identical(point, normalized(corner)) }
}
