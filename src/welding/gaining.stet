// Adds corners to the edges that pass by them, once corners have been joined. An edge gains a
// corner that it touched as the two were given, or that's in range of it as they are now.

import ../bounds { Bounds }
import ../plane { Point, PointKey, Segment, direction, eastward, key_of }
import ../rings { Polygon, edges_of, sides_of }
import ../subsequence { passes_through }
import ../welding { without_repeats }
import ./joining { Corners, are_within }

// A corner that's given within this part of the tolerance of an edge *touches* it. That's a little
// more than the gaps that README.md says a tolerance is good for.
const touching_share = 0.15

pub type Gains {
  pub readonly corners: read Corners,
  pub readonly given: [Polygon],
  pub readonly joined: [Polygon],
  // This goes by a corner's position in `corners`.
  touches_an_edge: List<Bool>,
  // A corner's range is how near an edge has to be to gain it. It's the tolerance, unless it's
  // here.
  shortened_ranges: Map<PointKey, F64> = Map(),
}
  claim @corners.are_joinings(@joined, @given)

pub fn Gains.new(corners: Corners, given: [Polygon], joined: [Polygon]) -> Gains {
  proved require corners.are_joinings(joined, given)

  claim identical(result.corners, corners) and identical(result.given, given)

  var touches_an_edge = List.filled(corners.given.size, false)
  range = corners.tolerance * touching_share
  for region, polygon in given {
    edges = sides_of(joined[region])
    for i, given_edge in sides_of(polygon) {
      for position in positions_near_as_given(corners, edges[i], given_edge, range) {
        touches_an_edge[position] = true
      }
    }
  }

  Gains { corners, given, joined, touches_an_edge }
}

// Returns the joined polygons, with the corners that their edges gain at the present ranges.
pub fn Gains.polygons(self) -> List<Polygon> {
  claim @are_weldings(result)

  List.filled_by(@given.size, region => {
    (given, joined) = (@given[region], @joined[region])
    Polygon {
      outline: @ring(given.outline, joined.outline),
      holes: List.filled_by(given.holes.size, i => @ring(given.holes[i], joined.holes[i])),
    }
  })
}

// Cuts each corner's range to a part of the tolerance, unless it's shorter already.
pub fn Gains.shorten_ranges(edit self, corners: [Point], share: F64) {
  for corner in corners {
    @shortened_ranges[key_of(corner)] = min(@range_of(corner), @corners.tolerance * share)
  }
}

fn Gains.range_of(self, corner: Point) -> F64 {
  @shortened_ranges.get(key_of(corner)) else @corners.tolerance
}

// `joined` has what each corner of `given` has become.
fn Gains.ring(self, given: [Point], joined: [Point]) -> List<Point> {
  claim passes_through(result, without_repeats(joined, joined.size))
  claim every point in result {
    any corner in joined + @corners.joined { identical(point, corner) }
  }

  given_edges = edges_of(given)
  var points = List<Point>()
  for done, edge in edges_of(joined) {
    // Gaining corners never loses or reorders the ring's own.
    invariant passes_through(points, without_repeats(joined, done))

    if edge.from == edge.to { continue }
    gained = @gained_by(edge, given_edges[done])
    proof subsequence.chains_pass_through(
      points,
      without_repeats(joined, done),
      [edge.from] + gained,
      [edge.from],
    )
    points.push(edge.from)
    points.append(gained)
  }

  points
}

// Returns all the corners that an edge gains, in order from its start. `given` is where the edge
// was before its ends were joined.
fn Gains.gained_by(self, edge: Segment, given: Segment) -> List<Point> {
  claim every point in result { @corners.has(point) }

  // Cutting the edge at the corners that it touched gives its neighbors the very same pieces, so
  // they can't disagree about which other corners are in range.
  var found = List<Point>(), from = edge.from
  for to in @touched_as_given(edge, given) {
    invariant every point in found { @corners.has(point) }

    found.append(@in_range_as_joined(Segment { from, to }))
    found.push(to)
    from = to
  }

  found + @in_range_as_joined(Segment { from, to: edge.to })
}

// Joining can pull these corners as much as twice the tolerance from the edge. They include any
// that only touched a neighbor's copy of the edge, which may be as far off again.
fn Gains.touched_as_given(self, edge: Segment, given: Segment) -> List<Point> {
  claim every point in result { @corners.has(point) }

  found = positions_near_as_given(@corners, edge, given, 2.0 * @corners.tolerance * touching_share)
  in_order(edge, found.filter(i => @touches_an_edge[i]).map(i => @corners.joined[i]))
}

fn Gains.in_range_as_joined(self, edge: Segment) -> List<Point> {
  claim every point in result { @corners.has(point) }

  joined = @corners.joined
  found = @corners.tree.overlapping(Bounds.of_segment(edge).grown(@corners.tolerance))
    .filter(i => is_in_range(edge, joined[i], @range_of(joined[i])))
  in_order(edge, found.map(i => joined[i]))
}

// Returns the positions of the corners that were within `range` of the edge as it was given, and
// that joining hasn't moved past its ends.
fn positions_near_as_given(
  corners: Corners,
  edge: Segment,
  given: Segment,
  range: F64,
) -> List<Size> {
  // Nothing is between the ends of an edge once they're joined, and a wide tolerance leaves most
  // edges that way.
  if edge.from == edge.to { return [] }
  corners.tree.overlapping(Bounds.of_segment(given).grown(range))
    .filter(i => is_beside(edge, corners.joined[i]) and is_in_range(given, corners.given[i], range))
}

// Returns each of the corners once, in order from the edge's start.
fn in_order(edge: Segment, take corners: List<Point>) -> List<Point> {
  claim every point in result {
    any corner in old corners { identical(point, corner) }
  }

  forward = eastward(edge)
  heading = direction(forward.from, forward.to)
  corners.sort_by(corner => ((corner - forward.from).dot(heading), corner.x, corner.y))
  corners.dedup()
  if forward != edge { corners.reverse() }
  corners
}

fn is_beside(edge: Segment, corner: Point) -> Bool {
  not edge.ends_at(corner) and not edge.ends_at(eastward(edge).nearest_to(corner))
}

// An edge's own ends don't count.
fn is_in_range(edge: Segment, corner: Point, range: F64) -> Bool {
  if edge.ends_at(corner) { return false }
  if edge.has_partway(corner) { return true }

  // A distance can be rounded to 0, so only the exact test will do for a range of 0.
  range > 0.0 and are_within(corner, eastward(edge).nearest_to(corner), range)
}

pub spec fn Gains.are_weldings(self, welded: [Polygon]) -> Bool {
  welded.size == @given.size and every i, polygon in welded {
    polygon.is_welding_of(@given[i], @corners.given, @corners.tolerance)
  }
}
