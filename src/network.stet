// Turns polygons into one list of edges, in which an edge that two regions share appears once.

part proofs/rings

import ./blame { Symptom }
import ./plane { Point, Segment, has_nan, normalized, precedes }
import ./rings { Polygon, edges_of, is_flat, points_of, rings_of }
import ./welding { weld }

// A side that has no region is none.
pub data Edge { span: Segment, left: Size? = none, right: Size? = none }

pub data Step { edge: Size, is_forward: Bool }

// A region's rings, as steps along the network's edges.
pub data Boundary { outline: List<Step>, holes: List<List<Step>> }

// Each edge runs from its lower end, as `precedes` orders them.
pub data Network {
  edges: List<Edge>,
  boundaries: List<Boundary>,
  // These are the polygons as they were welded.
  shapes: ProofOnly<List<Polygon>>,
}

type SpanKey = (u64, u64, u64, u64)

type Builder { edges: List<Edge> = [], positions: Map<SpanKey, Size> = Map() }
  claim every i, edge in @edges {
    @positions.get(key_of(edge.span)) == i and not precedes(edge.span.to, edge.span.from)
  }
  claim every key, i in @positions { i < @edges.size and key_of(@edges[i].span) == key }

pub fn Network.new(polygons: [Polygon], tolerance: F64) -> Network fails Symptom {
  spec all = points_of(rings_of(polygons))

  claim if succeeds {
    result.is_traced()
      and result.shapes.size == polygons.size
      and every i, shape in result.shapes { shape.is_welding_of(polygons[i], all, tolerance) }
  }

  claim if succeeds and every polygon in polygons { not polygon.has_nan() } {
    are_distinct(result.edges)
  }

  shapes = weld(polygons, tolerance)

  prove every point in all { has_nan(point) or is_normal(normalized(point)) } by {
    normalized_is_normal(point)
  }

  prove if every point in all { not has_nan(point) } {
    every shape in shapes { has_normal_corners(shape) }
  }

  var builder = Builder {}, boundaries = List<Boundary>()
  for region, shape in shapes {
    invariant boundaries.size == region
    invariant every i, boundary in boundaries { traces(builder.edges, boundary, shapes[i]) }
    invariant if every point in all { not has_nan(point) } { are_normal(builder.edges) }

    spec before = builder.edges
    outline = builder.add_ring(shape.outline, region, is_hole: false)
    holes = builder.add_holes(shape.holes, region)
    prove keeps_spans(builder.edges, before)
    prove traces(builder.edges, Boundary { outline, holes }, shape)
    boundaries.push(Boundary { outline, holes })
  }

  proof no_nan_in_rings(polygons)
  proof edges_are_distinct(builder)
  Network { edges: builder.edges, boundaries, shapes: proof_only(shapes) }
}

// Returns the edges of a map that has nothing but this ring, as the region's outline.
pub fn Network.ring_alone(self, ring: [Step], region: Size) -> List<Edge> {
  sides = ring.map(step => {
    span = @edges[step.edge].span
    if step.is_forward { span } else { span.reversed() }
  })

  is_region_on_left = is_counterclockwise(sides)
  without_slits(sides).map(span => {
    edge = if is_region_on_left {
      Edge { span, left: region }
    } else {
      Edge { span, right: region }
    }

    if precedes(span.from, span.to) { edge } else { edge.reversed() }
  })
}

pub fn Edge.reversed(self) -> Edge { Edge { span: @span.reversed(), left: @right, right: @left } }

// Returns a region that the edge bounds. If there are two, it's the one that was given first.
pub fn Edge.region(self) -> Size {
  if (@left, @right) is (some(left), some(right)) { return min(left, right) }
  @left else @right else panic("an edge comes from a region's ring")
}

// Returns what's across the edge from `region`.
pub fn Edge.neighbor(self) -> Size? { max(try @left, try @right) }

fn Builder.add_holes(edit self, rings: [List<Point>], region: Size) -> List<List<Step>> {
  claim if succeeds {
    keeps_spans(@edges, old @edges)
      and result.size == rings.size
      and every i, steps in result { runs_along(@edges, steps, rings[i]) }
  }

  claim if succeeds and are_normal(old @edges) and every ring in rings {
    every corner in ring { is_normal(corner) }
  } {
    are_normal(@edges)
  }

  var holes = List<List<Step>>()
  for done, ring in rings {
    invariant keeps_spans(@edges, old @edges) and holes.size == done

    holes.push(@add_ring(ring, region, is_hole: true))
  }

  holes
}

fn Builder.add_ring(edit self, ring: [Point], region: Size, is_hole: Bool) -> List<Step> {
  claim if succeeds {
    keeps_spans(@edges, old @edges) and runs_along(@edges, result, ring)
  }

  claim if succeeds and are_normal(old @edges) and every corner in ring { is_normal(corner) } {
    are_normal(@edges)
  }

  if is_flat(ring) { fail Symptom.no_area(region) }
  sides = edges_of(ring)
  is_region_on_left = is_counterclockwise(sides) != is_hole
  var steps = List<Step>()
  for done, side in sides {
    invariant keeps_spans(@edges, old @edges) and steps.size == done
    invariant every i, taken in steps { identical(taken.side(@edges), some(sides[i])) }

    step = @step_along(side)
    edit edge = @edges[step.edge]
    edit owner = if step.is_forward == is_region_on_left { edge.left } else { edge.right }
    if owner is some(other) { fail Symptom.clash(region, other, side.from) }
    owner = region
    steps.push(step)
  }

  steps
}

fn Builder.step_along(edit self, side: Segment) -> Step {
  claim keeps_spans(@edges, old @edges) and identical(result.side(@edges), some(side))
  claim if are_normal(old @edges) and is_normal(side.from) and is_normal(side.to) {
    are_normal(@edges)
  }

  is_forward = precedes(side.from, side.to)
  span = if is_forward { side } else { side.reversed() }
  edge = @positions.get_or_insert(key_of(span), @edges.size)
  if edge == @edges.size { @edges.push(Edge { span }) }
  Step { edge, is_forward }
}

fn key_of(span: Segment) -> SpanKey {
  (span.from.x.bits(), span.from.y.bits(), span.to.x.bits(), span.to.y.bits())
}

// A slit is an edge that a ring runs along in both directions, so it encloses nothing.
fn without_slits(sides: [Segment]) -> List<Segment> {
  keys = Set.of(sides.map(key_of))
  sides.filter(side => not keys.has(key_of(side.reversed())))
}

// Slits aside, the bottom edge at a ring's lowest corner has the ring's inside above it. Unlike the
// turn at that corner, this is right even if the ring passes through the corner twice.
fn is_counterclockwise(sides: [Segment]) -> Bool {
  rim = without_slits(sides)
  if rim.is_empty() { return true }  // A ring that's all slits is the same either way.
  var bottom = rim[0], is_leaving = true
  for side in rim {
    if precedes(side.from, bottom.from) { bottom = side }
  }

  for side in rim {
    if not side.ends_at(bottom.from) { continue }
    outward = if side.from == bottom.from { side } else { side.reversed() }
    if bottom.side_of(outward.to) is :right { (bottom, is_leaving) = (outward, outward == side) }
  }

  is_leaving
}

// The step's edge, in the direction that the step takes.
pub spec fn Step.side(self, edges: [Edge]) -> Segment? {
  edge = edges.get(@edge) else return none
  if @is_forward { edge.span } else { edge.span.reversed() }
}

// Says whether no two edges join the same two corners, in either direction.
pub spec fn are_distinct(edges: [Edge]) -> Bool {
  opaque

  every j, edge in edges {
    not edge.span.has_nan() and every i in 0..j { edges[i].span.differs_from(edge.span) }
  }
}

// Says whether the steps go from each corner of a ring to the next, and back to the first.
pub spec fn runs_along(edges: [Edge], steps: [Step], ring: [Point]) -> Bool {
  steps.size == ring.size and every i, step in steps {
    identical(step.side(edges), some(Segment { from: ring[i], to: ring[(i + 1) % ring.size] }))
  }
}

pub spec fn traces(edges: [Edge], boundary: Boundary, shape: Polygon) -> Bool {
  runs_along(edges, boundary.outline, shape.outline)
    and boundary.holes.size == shape.holes.size
    and every i, hole in boundary.holes { runs_along(edges, hole, shape.holes[i]) }
}

pub spec fn Network.is_traced(self) -> Bool {
  opaque

  @boundaries.size == @shapes.size
    and every i, shape in @shapes { traces(@edges, @boundaries[i], shape) }
}
