// Makes rings that run along each other agree, corner for corner. Computed maps seldom do: two
// cells' corners differ in their last bits, or one's corner is partway along another's edge.

import ./bounds { Bounds }
import ./bounds_tree { BoundsTree }
import ./locator { is_west_of }
import ./plane { Point, Segment, direction, distance, has_nan, precedes }
import ./rings { Polygon, edges_of, points_of, rings_in, rings_of, sides_of }
import ./subsequence { passes_through }

// A corner that's given within this part of the tolerance of an edge *touches* it. That's a little
// more than the gaps that README.md says a tolerance is good for.
const touching_share = 0.15

// A corner that folds a ring tries each of these parts of the tolerance as its range, in turn.
const shorter_shares = [0.5, 0.25, 0.0]

// All of a map's corners. The tree and the other lists go by position in `given`.
type Corners {
  given: [Point],
  tree: BoundsTree,
  joined: [Point],
  touches_an_edge: List<Bool>,
  tolerance: F64,
  // For a corner that has folded a ring, this is how near an edge has to be to gain it.
  shortened_ranges: Map<CornerKey, F64> = Map(),
}

type CornerKey = (u64, u64)

// Joining corners has left a ring with too few of them, and the map can't be sound.
pub data Flattened { region: Size }

// Returns the polygons in the same order. A corner stays put unless it's within the tolerance of an
// earlier one that did, and then it joins one that stays. An edge that passes that near to a corner
// gains it, unless that would fold a tip flat. No ring has the same corner twice in a row, or ends
// with its first one.
pub fn weld(given: [Polygon], tolerance: F64) -> List<Polygon> fails Flattened {
  spec all = points_of(rings_of(given))

  claim if succeeds {
    result.size == given.size
      and every i, polygon in result { polygon.is_welding_of(given[i], all, tolerance) }
  }

  points = corners_of(given)
  tree = BoundsTree(points.map(Bounds.of_point))
  joined_points = join_corners(points, tree, tolerance)
  touches_an_edge = List.filled(points.size, false)
  var corners = Corners { given: points, tree, joined: joined_points, touches_an_edge, tolerance }
  joined = corners.joined_polygons(given)
  refuse_flattened_rings(joined)
  corners.find_touches(given, joined)
  var welded = weld_polygons(given, joined, corners)
  for share in shorter_shares {
    folded = welded.flat_map(polygon => rings_in(polygon).flat_map(ring => folded_corners(ring)))
    if folded.is_empty() { break }
    corners.shorten_ranges(folded, share)
    welded = weld_polygons(given, joined, corners)
  }

  // Where a region's rings touch, a tip's two sides needn't follow each other in one ring.
  for share in shorter_shares {
    squeezed = squeezed_corners(joined, welded)
    if squeezed.is_empty() { break }
    corners.shorten_ranges(squeezed, share)
    welded = weld_polygons(given, joined, corners)
  }

  welded
}

fn corners_of(polygons: [Polygon]) -> List<Point> {
  claim identical(result, points_of(rings_of(polygons)))

  var corners = List<Point>()
  for done, polygon in polygons {
    invariant identical(corners, points_of(rings_of(polygons[..done])))

    proof corners_are_in_place(polygons, done)
    corners.extend(polygon.outline)
    corners.append(polygon.holes.flat_map(hole => hole))
  }

  corners
}

// Returns the polygons that the corners came from, with what each corner has become.
fn Corners.joined_polygons(self, polygons: [Polygon]) -> List<Polygon> {
  proved require identical(@given, points_of(rings_of(polygons)))
  proved require are_joined(@joined, @given, @given, @tolerance)

  claim @are_joinings(result, polygons)

  var joined = List<Polygon>(), start = 0
  for done, polygon in polygons {
    invariant start == points_of(rings_of(polygons[..done])).size
    invariant @are_joinings(joined, polygons[..done])

    proof corners_are_in_place(polygons, done)
    var end = start + polygon.outline.size
    outline = copy @joined[start..end]
    var holes = List<List<Point>>()
    for count, hole in polygon.holes {
      invariant end == start + polygon.outline.size + points_of(polygon.holes[..count]).size
      invariant holes.size == count
      invariant every i, ring in holes { are_joined(ring, polygon.holes[i], @given, @tolerance) }

      holes.push(copy @joined[end..end + hole.size])
      end += hole.size
    }

    joined.push(Polygon { outline, holes })
    start = end
  }

  joined
}

// A tolerance that's far too wide puts much of the map in range of each edge, so it's refused
// before any edge looks for corners to gain.
fn refuse_flattened_rings(polygons: [Polygon]) {
  var thin: Size? = none
  for region, polygon in polygons {
    for ring in rings_in(polygon) {
      if ring.size < 3 { continue }
      second = ring.first_where(corner => corner != ring[0]) else fail Flattened { region }
      if thin is none and ring.all(corner => corner == ring[0] or corner == second) {
        thin = region
      }
    }
  }

  // A ring with two corners may yet gain a third. But edges that don't cross are at most three
  // times as many as their corners, which only gives enough sides for two rings to a corner.
  region = thin else return
  ring_count = polygons.sum(polygon => 1 + polygon.holes.size)
  if ring_count > 2 * Set.of(corners_of(polygons).map(key_of)).size { fail Flattened { region } }
}

fn weld_polygons(given: [Polygon], joined: [Polygon], corners: Corners) -> List<Polygon> {
  proved require corners.are_joinings(joined, given)
  proved require are_joined(corners.joined, corners.given, corners.given, corners.tolerance)

  claim result.size == given.size
  claim every i, polygon in result {
    polygon.is_welding_of(given[i], corners.given, corners.tolerance)
  }

  List.filled_by(given.size, region => {
    (before, after) = (given[region], joined[region])
    Polygon {
      outline: weld_ring(before.outline, after.outline, corners),
      holes: List.filled_by(
        before.holes.size,
        i => weld_ring(before.holes[i], after.holes[i], corners),
      ),
    }
  })
}

// `ring` has what each corner of `given` has become.
fn weld_ring(given: [Point], ring: [Point], corners: Corners) -> List<Point> {
  claim passes_through(result, without_repeats(ring, ring.size))
  claim every point in result {
    any corner in ring + corners.joined { identical(point, corner) }
  }

  given_edges = edges_of(given)
  var points = List<Point>()
  for done, edge in edges_of(ring) {
    // Gaining corners never loses or reorders the ring's own.
    invariant passes_through(points, without_repeats(ring, done))

    if edge.from == edge.to { continue }
    gained = corners.along(edge, given_edges[done])
    proof subsequence.joined(points, without_repeats(ring, done), [edge.from] + gained, [edge.from])
    points.push(edge.from)
    points.append(gained)
  }

  points
}

// Returns the corner that each point has become.
fn join_corners(points: [Point], tree: BoundsTree, tolerance: F64) -> List<Point> {
  claim are_joined(result, points, points, tolerance)

  var joined = points.map(normalized)
  var choices = List.filled(points.size, Choices.zero)
  for i, point in points {
    if choices[i] is not :zero { continue }
    corner = normalized(point)
    for near in tree.overlapping(Bounds.of_point(corner).grown(tolerance)) {
      if not is_within(corner, points[near], tolerance) { continue }
      joined[near] = corner
      choices[near] = if choices[near] is :zero { :one } else { :several }
    }
  }

  // A point that could become either of two corners goes with the nearest point that has settled,
  // which is likely to be a neighbor's copy of it. Parting those would open a gap along their edge.
  for i, point in points {
    if choices[i] is not :several { continue }
    leader = nearest(points, tree, point, tolerance, near => {
      choices[near] is :one and is_within(joined[near], point, tolerance)
    })

    if leader is some(near) { joined[i] = joined[near] }
    choices[i] = :one
  }

  joined
}

// Returns the position of the nearest point that suits, up to `range` away along each axis. Short
// looks are tried first, since the whole range may have much of the map in it.
fn nearest(
  points: [Point],
  tree: BoundsTree,
  to: Point,
  range: F64,
  suits: fn(Size) -> Bool,
) -> Size? {
  claim if result is some(found) { suits(found) }

  for shift in reverse 0..=10 {
    look = range.ldexp(-2 * shift)
    found = tree.overlapping(Bounds.of_point(to).grown(look))
      .filter(i => suits(i))
      .min_by(i => (distance(to, points[i]), i))
    if found is some(i) and (shift == 0 or distance(to, points[i]) < look) { return i }
  }

  none
}

// Adding 0 turns -0 into 0, so that equal corners have the same bits.
pub fn normalized(point: Point) -> Point {
  // The claims about corners call this too, so they couldn't tell if it moved one.
  claim result == point or has_nan(point)

  Point { x: point.x + 0.0, y: point.y + 0.0 }
}

// How many corners a point could still become.
type Choices = zero | one | several

fn is_within(corner: Point, point: Point, tolerance: F64) -> Bool {
  distance(corner, point) <= tolerance
}

// Returns the corners that an edge gains, in order from its start. `given` is where the edge was
// before its ends were joined.
fn Corners.along(self, edge: Segment, given: Segment) -> List<Point> {
  claim every point in result { @has(point) }

  // Cutting the edge at the corners that it touched gives its neighbors the very same pieces, so
  // they can't disagree about which other corners are in range.
  var found = List<Point>(), from = edge.from
  for to in @touching(edge, given) {
    invariant every point in found { @has(point) }

    found.append(@near(Segment { from, to }))
    found.push(to)
    from = to
  }

  found + @near(Segment { from, to: edge.to })
}

fn Corners.find_touches(edit self, given: [Polygon], joined: [Polygon]) {
  for region, polygon in given {
    edges = sides_of(joined[region])
    for i, given_edge in sides_of(polygon) {
      for position in @passed_by(edges[i], given_edge, @tolerance * touching_share) {
        @touches_an_edge[position] = true
      }
    }
  }
}

// Joining can pull these as much as twice the tolerance from the edge. They include any that only
// touch a neighbor's copy of the edge, which may be as far off again.
fn Corners.touching(self, edge: Segment, given: Segment) -> List<Point> {
  claim every point in result { @has(point) }

  found = @passed_by(edge, given, 2.0 * @tolerance * touching_share)
  in_order(edge, found.filter(i => @touches_an_edge[i]).map(i => @joined[i]))
}

// Returns the positions of the corners beside an edge that were in range of it before joining.
fn Corners.passed_by(self, edge: Segment, given: Segment, range: F64) -> List<Size> {
  // Nothing is beside an edge whose ends were joined, and a wide tolerance leaves most that way.
  if edge.from == edge.to { return [] }
  @tree.overlapping(Bounds.of_segment(given).grown(range))
    .filter(i => is_beside(edge, @joined[i]) and is_along(given, @given[i], range))
}

fn Corners.near(self, edge: Segment) -> List<Point> {
  claim every point in result { @has(point) }

  found = @tree.overlapping(Bounds.of_segment(edge).grown(@tolerance))
    .filter(i => is_along(edge, @joined[i], @range_of(@joined[i])))
  in_order(edge, found.map(i => @joined[i]))
}

fn Corners.range_of(self, corner: Point) -> F64 {
  @shortened_ranges.get(key_of(corner)) else @tolerance
}

fn Corners.shorten_ranges(edit self, corners: [Point], share: F64) {
  for corner in corners {
    @shortened_ranges[key_of(corner)] = min(@range_of(corner), @tolerance * share)
  }
}

fn key_of(corner: Point) -> CornerKey { (corner.x.bits(), corner.y.bits()) }

// Returns the corners that a ring passes on its way to a tip, and again on the way straight back.
// A sharp tip is folded flat like that when one of its sides gains the other's corners.
fn folded_corners(ring: [Point]) -> List<Point> {
  var folded = List<Point>()
  for tip in 0..ring.size {
    for steps in 1..ring.size.ceil_div(2) {
      corner = ring[(tip + steps) % ring.size]
      if corner != ring[(tip - steps).floor_mod(ring.size)] { break }
      folded.push(corner)

      // Going on past the next tip would cost the square of a zigzag's size.
      if ring[(tip + steps + 1) % ring.size] == ring[(tip + steps - 1) % ring.size] { break }
    }
  }

  folded
}

// Returns the corners that have squeezed some of a region's ground to no width, by being gained.
fn squeezed_corners(joined: [Polygon], welded: [Polygon]) -> List<Point> {
  var squeezed = List<Point>()
  for region, polygon in welded {
    before = sides_of(joined[region]).filter(side => side.from != side.to)
    after = sides_of(polygon).filter(side => side.from != side.to)
    if after.size > before.size { squeezed.append(squeezed_in_region(before, after)) }
  }

  squeezed
}

fn squeezed_in_region(before: [Segment], after: [Segment]) -> List<Point> {
  var gains = Map<CornerKey, Int>()
  for side in after { gains.increment(key_of(side.from)) }
  for side in before { gains.get_or_insert(key_of(side.from), 0) -= 1 }
  suspects =
    doubled(after).filter(side => [side.from, side.to].any(end => gains.get(key_of(end)) != 0))
  if suspects.is_empty() { return [] }

  // A slit is run along twice too, but it has the region's ground on both sides.
  tree = BoundsTree(after.map(Bounds.of_segment))
  suspects
    .filter(side => not is_enclosed((side.from + side.to) * 0.5, after, tree))
    .flat_map(side => [side.from, side.to])
    .filter(end => gains.get(key_of(end)) != 0)
}

// Returns the sides that join the same two corners as an earlier one.
fn doubled(sides: [Segment]) -> List<Segment> {
  var seen = Set<(CornerKey, CornerKey)>(), found = List<Segment>()
  for side in sides.map(eastward) {
    key = (key_of(side.from), key_of(side.to))
    if seen.has(key) { found.push(side) } else { seen.add(key) }
  }

  found
}

fn is_enclosed(point: Point, sides: [Segment], tree: BoundsTree) -> Bool {
  westward = Bounds { low: Point { x: -F64.infinity(), y: point.y }, high: point }
  tree.overlapping(westward).count(i => is_west_of(sides[i], point)) % 2 == 1
}

// Returns each of the corners once, in order from the edge's start.
fn in_order(edge: Segment, take corners: List<Point>) -> List<Point> {
  claim every point in result {
    any corner in old corners { identical(point, corner) }
  }

  forward = eastward(edge)
  heading = direction(forward.from, forward.to)
  corners.sort_by(corner => ((corner - forward.from).dot(heading), corner.x, corner.y))
  corners.dedup()
  if forward != edge { corners.reverse() }
  corners
}

// Neighbors run along an edge in opposite directions, and rounding mustn't make them disagree.
fn eastward(edge: Segment) -> Segment {
  if precedes(edge.from, edge.to) { edge } else { edge.reversed() }
}

fn is_beside(edge: Segment, corner: Point) -> Bool {
  not edge.ends_at(corner) and not edge.ends_at(eastward(edge).nearest_to(corner))
}

fn is_along(edge: Segment, corner: Point, tolerance: F64) -> Bool {
  if edge.ends_at(corner) { return false }
  if edge.passes_through(corner) { return true }

  // A distance can be rounded to 0, so only the exact test will do for a tolerance of 0.
  tolerance > 0.0 and is_within(corner, eastward(edge).nearest_to(corner), tolerance)
}

spec fn Corners.has(self, point: Point) -> Bool {
  any corner in @joined { identical(point, corner) }
}

// Says whether a ring has only the map's own corners, and passes in order through each corner of
// `given`, or one that it was joined to.
pub spec fn is_welded(ring: [Point], given: [Point], all: [Point], tolerance: F64) -> Bool {
  opaque

  (every point in ring { is_given(point, all) }) and any joined: List<Point> {
    are_joined(joined, given, all, tolerance)
      and passes_through(ring, without_repeats(joined, joined.size))
  }
}

// Each corner stays put, or moves to another of the map's corners that's within the tolerance.
spec fn are_joined(joined: [Point], given: [Point], all: [Point], tolerance: F64) -> Bool {
  joined.size == given.size and every i, corner in joined {
    is_given(corner, all)
      and (identical(corner, normalized(given[i])) or distance(corner, given[i]) <= tolerance)
  }
}

pub spec fn is_given(point: Point, all: [Point]) -> Bool {
  any corner in all { identical(point, normalized(corner)) }
}

// Those of a ring's first `count` corners that differ from the next one.
spec fn without_repeats(ring: [Point], count: Int) -> [Point] {
  decreases max(count, 0)

  corner = ring.get(count - 1) else return []
  without_repeats(ring, count - 1) + if corner == ring[count % ring.size] { [] } else { [corner] }
}

spec fn Corners.are_joinings(self, joined: [Polygon], given: [Polygon]) -> Bool {
  joined.size == given.size and every i, polygon in joined {
    are_joined(polygon.outline, given[i].outline, @given, @tolerance)
      and polygon.holes.size == given[i].holes.size
      and every j, hole in polygon.holes { are_joined(hole, given[i].holes[j], @given, @tolerance) }
  }
}

proof fn corners_are_in_place(polygons: [Polygon], i: Int) {
  spec before = points_of(rings_of(polygons[..i]))
  spec after = points_of(rings_of(polygons[..i + 1]))

  require 0 <= i < polygons.size

  claim identical(after, before + polygons[i].outline + points_of(polygons[i].holes))
  claim identical(points_of(rings_of(polygons)), after + points_of(rings_of(polygons[i + 1..])))

  prove identical(
    rings_of(polygons[..i + 1]),
    rings_of(polygons[..i]) + [polygons[i].outline] + polygons[i].holes,
  )
  prove identical(rings_of(polygons), rings_of(polygons[..i + 1]) + rings_of(polygons[i + 1..]))
}
