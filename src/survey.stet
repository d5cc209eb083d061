// Gives each edge of a map its corridor, fenced off from every edge and landmark within its reach.
//
// A corridor is worked out when it's asked for, since all of a map's fences together would take
// many times the memory of the map.

part proofs/apart

import ./bounds { Bounds }
import ./bounds_tree { BoundsTree }
import ./corridor {
  Corridor, Fence, Roughness, bends_of, fence_parts, path_is_included, path_is_simple,
  path_keeps_its_side, reach, window_keeps_path,
}
import ./divider
import ./plane { Point, Segment, estimates_are_right, has_nan, precedes }
import ./rounding { Places }
import ./spot {
  Spot, bounds_meet, shares_bounds, shares_side, sides_swap, stays_in_bounds, stays_on_left,
}
import ./view { View }

pub data RoughEdge { span: Segment, roughness: Roughness }

fn RoughEdge.reach(self) -> Bounds { reach(@span, @roughness) }

pub type Survey {
  pub readonly edges: List<RoughEdge>,
  reaches: BoundsTree,
  pub readonly landmarks: List<Point>,
  landmark_tree: BoundsTree,
  seed: Int,
  pub readonly places: Places?,
}
  claim @reaches.items.size == @edges.size and @landmark_tree.items.size == @landmarks.size
  claim every i, edge in @edges { identical(@reaches.items[i], edge.reach()) }
  claim every i, landmark in @landmarks {
    identical(@landmark_tree.items[i], Bounds.of_point(landmark))
  }

// The edges mustn't collide with each other or with a landmark.
pub fn Survey.new(
  take edges: List<RoughEdge>,
  take landmarks: List<Point>,
  seed: Int,
  places: Places?,
) -> Survey {
  claim identical(result.edges, edges) and identical(result.landmarks, landmarks)
  claim result.places == places

  reaches = BoundsTree(edges.map(edge => edge.reach()))
  landmark_tree = BoundsTree(landmarks.map(Bounds.of_point))
  Survey { edges, reaches, landmarks, landmark_tree, seed, places }
}

// Returns the position of each edge whose reach meets the area, in no particular order.
pub fn Survey.edges_reaching(self, area: Bounds) -> List<Size> { @reaches.overlapping(area) }

// Says whether the fence between two edges keeps the first away from a point, in any view. The
// point has to be within the rival's reach, since the fence doesn't hold beyond that.
pub fn Survey.is_fenced_off(self, edge: Size, rival: Size, point: Point) -> Bool {
  // Places needn't be checked. They can only refuse the line, and then both edges stay straight.
  line_between(@edges[edge].span, @edges[rival].span, places: none) is some(line)
    and line.side_of(point) is :right
}

// Returns the points between an edge's ends, in order.
pub fn Survey.bends(self, edge: Size, view: View) -> List<Point> {
  claim identical(result, @bends_at(edge, view))

  // Working out the corridor is most of the cost of an edge that has few bends.
  if not view.bends(@edges[edge].span, @edges[edge].roughness) { return [] }
  corridor = @corridor(edge) else return []
  corridor.bends(view)
}

pub spec fn Survey.bends_at(self, edge: Size, view: View) -> [Point] {
  opaque

  corridor = @corridor(edge) else return []
  bends_of(corridor, view)
}

// An edge's ends, with its bends between them.
pub spec fn Survey.path(self, edge: Size, view: View) -> [Point] {
  require edge < @edges.size

  [@edges[edge].span.from] + @bends_at(edge, view) + [@edges[edge].span.to]
}

pub spec fn Survey.has_edge(self, edge: Size) -> Bool {
  edge < @edges.size and not @edges[edge].span.has_nan()
}

pub spec fn Survey.are_different(self, i: Size, j: Size) -> Bool {
  @has_edge(i) and @has_edge(j) and @edges[i].span != @edges[j].span
}

// Two edges only meet at an end of both, or where they met when they were straight.
pub proof fn edges_stay_apart(survey: Survey, i: Size, j: Size, view: View, spot: Spot) {
  require survey.are_different(i, j), estimates_are_right()

  claim if spot.is_on_path(survey.path(i, view)) and spot.is_on_path(survey.path(j, view)) {
    (a, b) = (survey.edges[i].span, survey.edges[j].span)
    (spot.is_end_of(a) and spot.is_end_of(b)) or (spot.is_on(a) and spot.is_on(b))
  }

  path_is_bounded(survey, i, view, spot)
  path_is_bounded(survey, j, view, spot)
  if survey.corridor(i) is some(own) {
    // The other edge is either straight, or has a corridor of its own.
    corridor_avoids_span(survey, i, j, own, spot)
    if survey.corridor(j) is some(other) { corridors_are_private(survey, i, j, own, other, spot) }
  }

  if survey.corridor(j) is some(other) { corridor_avoids_span(survey, j, i, other, spot) }
}

pub proof fn edge_stays_simple(survey: Survey, edge: Size, view: View, spot: Spot) {
  require survey.has_edge(edge), estimates_are_right()

  claim spot.is_passed_at_most_once(survey.path(edge, view))

  if survey.corridor(edge) is some(own) { path_is_simple(own, view, spot) }
}

// An edge that misses a landmark when it's straight always does, and passes it on the same side.
pub proof fn edge_avoids_landmark(
  survey: Survey,
  edge: Size,
  landmark: Size,
  view: View,
  spot: Spot,
) {
  require survey.has_edge(edge), estimates_are_right(), landmark < survey.landmarks.size
  require spot.is_at(survey.landmarks[landmark]), not has_nan(survey.landmarks[landmark])

  claim spot.crossings(survey.path(edge, view)) == spot.crossing(survey.edges[edge].span)
  claim if spot.is_on_path(survey.path(edge, view)) { spot.is_on(survey.edges[edge].span) }

  path_is_bounded(survey, edge, view, spot)
  if survey.corridor(edge) is some(own) {
    landmark_is_excluded(survey.edges[edge], own, survey.landmarks[landmark], spot)
    path_keeps_its_side(own, view, spot)
  }
}

pub proof fn window_keeps_edge(survey: Survey, edge: Size, view: View, spot: Spot) {
  require survey.has_edge(edge), estimates_are_right(), view.shows(spot)

  claim spot.sees_alike(survey.path(edge, view), survey.path(edge, view.without_window()))

  if survey.corridor(edge) is some(own) { window_keeps_path(own, view, spot) }
}

// Returns none for an edge that stays straight, since its roughness is 0 or there's no room for
// one of its fences. If that fence is with another edge, the other one stays straight too.
pub fn Survey.corridor(self, position: Size) -> Corridor? {
  claim if result is some(found) {
    @edges.get(position) is some(edge) and @is_corridor_for(edge, found)
  }

  edge = @edges[position]
  if edge.roughness == 0.0 { return none }
  Corridor(edge.span, edge.roughness, @seed, try @fences_around(edge), @places)
}

fn Survey.fences_around(self, edge: RoughEdge) -> List<Fence>? {
  claim if result is some(fences) { @fences_off_all(edge, fences) and are_around(edge, fences) }

  area = edge.reach()
  var fences = List<Fence>()
  near_edges = @reaches.overlapping(area)
  for done, i in near_edges {
    invariant are_around(edge, fences)
    invariant every j, other in @edges {
      if near_edges[..done].has(j) { @fences_off_edge(edge, other, fences) }
    }

    other = @edges[i]
    if other.span == edge.span { continue }
    line = try line_between(edge.span, other.span, @places)
    fences.push(Fence { line, obstacle: other.reach() })
  }

  near_landmarks = @landmark_tree.overlapping(area)
  for done, i in near_landmarks {
    invariant every other in @edges { @fences_off_edge(edge, other, fences) }
    invariant every j, landmark in @landmarks {
      if near_landmarks[..done].has(j) { fences_off_landmark(edge, landmark, fences) }
    }

    landmark = @landmarks[i]
    line = try divider.before_landmark(edge.span, landmark)
    fences.push(Fence { line, obstacle: Bounds.of_point(landmark) })
  }

  fences
}

// Two edges have to get the very same line, whichever of them asks, so they're put in order first.
fn line_between(own: Segment, other: Segment, places: Places?) -> Segment? {
  is_first = if own.from == other.from {
    precedes(own.to, other.to)
  } else {
    precedes(own.from, other.from)
  }

  if is_first {
    divider.between_borders(own, other, places)
  } else {
    (try divider.between_borders(other, own, places)).reversed()
  }
}

spec fn Survey.is_corridor_for(self, edge: RoughEdge, found: Corridor) -> Bool {
  identical(found.span, edge.span)
    and identical(found.roughness, edge.roughness)
    and found.places == @places
    and identical(found.bounds, edge.reach())
    and @fences_off_all(edge, found.fences)
    and if estimates_are_right() and not edge.span.has_nan() { found.is_sound() }
}

// Says whether there's a fence for every other edge, and every landmark, within an edge's reach.
spec fn Survey.fences_off_all(self, edge: RoughEdge, fences: [Fence]) -> Bool {
  (every other in @edges { @fences_off_edge(edge, other, fences) })
    and every landmark in @landmarks { fences_off_landmark(edge, landmark, fences) }
}

spec fn Survey.fences_off_edge(self, edge: RoughEdge, other: RoughEdge, fences: [Fence]) -> Bool {
  if other.span == edge.span or not other.reach().overlaps(edge.reach()) { return true }
  line = line_between(edge.span, other.span, @places) else return false
  any fence in fences { identical(fence, Fence { line, obstacle: other.reach() }) }
}

// The landmark has to be strictly beyond its fence.
spec fn fences_off_landmark(edge: RoughEdge, landmark: Point, fences: [Fence]) -> Bool {
  if estimates_are_right() and edge.reach().has(landmark) {
    any fence in fences { fence.shuts_out(landmark) }
  }
}

spec fn are_around(edge: RoughEdge, fences: [Fence]) -> Bool {
  if estimates_are_right() {
    every fence in fences { fence.line.has_on_left(edge.span) }
  }
}
