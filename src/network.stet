// Turns polygons into one list of edges, in which an edge that two regions share appears once.

import ./plane { Point, Segment, precedes }
import ./problem { Problem }
import ./welding { edges_of }

// A ring is a list of corners, in either direction. The last one is joined to the first.
pub data Polygon { outline: List<Point>, holes: List<List<Point>> = [] }

// A side that has no region is none.
pub data Edge { span: Segment, left: Size? = none, right: Size? = none }

pub data Step { edge: Size, is_forward: Bool }

// A region's rings, as steps along the network's edges.
pub data Boundary { outline: List<Step>, holes: List<List<Step>> }

// Each edge runs from its lower end, as `precedes` orders them.
pub data Network { edges: List<Edge>, boundaries: List<Boundary> }

type Builder { edges: List<Edge> = [], positions: Map<(u64, u64, u64, u64), Size> = Map() }

pub fn Network.new(polygons: [Polygon], tolerance: F64) -> Network fails Problem {
  rings = welding.weld(polygons.flat_map(polygon => [polygon.outline] + polygon.holes), tolerance)
  var builder = Builder {}, boundaries = List<Boundary>(), next = 0
  for region, polygon in polygons {
    outline = builder.add_ring(rings[next], region, is_hole: false)
    holes = rings[next + 1..next + 1 + polygon.holes.size].map(
      hole => builder.add_ring(hole, region, is_hole: true)
    )
    next += 1 + holes.size
    boundaries.push(Boundary { outline, holes })
  }

  Network { edges: builder.edges, boundaries }
}

pub fn Edge.reversed(self) -> Edge { Edge { span: @span.reversed(), left: @right, right: @left } }

// Returns a region that the edge bounds. If there are two, it's the one that was given first.
pub fn Edge.region(self) -> Size {
  if (@left, @right) is (some(left), some(right)) { return min(left, right) }
  @left else @right else panic("an edge comes from a region's ring")
}

// Returns what's across the edge from `region`.
pub fn Edge.neighbor(self) -> Size? { max(try @left, try @right) }

fn Builder.add_ring(edit self, ring: [Point], region: Size, is_hole: Bool) -> List<Step> {
  sides = edges_of(ring)
  if ring.all(corner => sides[0].side_of(corner) is :on) { fail Problem.flat_ring(region) }
  is_region_on_left = is_counterclockwise(sides) != is_hole
  sides.map(side => {
    step = @step_along(side)
    edit edge = @edges[step.edge]
    edit owner = if step.is_forward == is_region_on_left { edge.left } else { edge.right }
    if owner is some(other) { fail problem.overlap(region, other, side.from) }
    owner = region
    step
  })
}

fn Builder.step_along(edit self, side: Segment) -> Step {
  is_forward = precedes(side.from, side.to)
  span = if is_forward { side } else { side.reversed() }
  key = (span.from.x.bits(), span.from.y.bits(), span.to.x.bits(), span.to.y.bits())
  edge = @positions.get_or_insert(key, @edges.size)
  if edge == @edges.size { @edges.push(Edge { span }) }
  Step { edge, is_forward }
}

// The bottom edge at a ring's lowest corner has the ring's inside above it. Unlike the turn at
// that corner, this is right even if the ring passes through the corner twice.
fn is_counterclockwise(sides: [Segment]) -> Bool {
  var bottom = sides[0], is_leaving = true
  for side in sides {
    if precedes(side.from, bottom.from) { bottom = side }
  }

  for side in sides {
    if not side.ends_at(bottom.from) { continue }
    outward = if side.from == bottom.from { side } else { side.reversed() }
    if bottom.side_of(outward.to) is :right { (bottom, is_leaving) = (outward, outward == side) }
  }

  is_leaving
}
