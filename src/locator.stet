// Finds which region a point is in, by looking west from it to the first edge. That's only right
// if the edges don't cross.

import ./bounds { Bounds }
import ./bounds_tree { BoundsTree }
import ./network { Edge }
import ./plane { Point, Segment, estimates_are_right, has_nan }
import ./spot { Spot, is_partway_along, point_is_noticed, shares_bounds, stays_in_bounds }

// Short looks are tried first, since a long one may pass thousands of edges. These are fractions
// of the map's width.
const short_looks = [1e-5, 1e-4, 1e-3, 1e-2, 1e-1]

pub type Locator { pub readonly edges: List<Edge>, tree: BoundsTree, width: F64 }
  claim @tree.items.size == @edges.size
  claim every i, edge in @edges { identical(@tree.items[i], Bounds.of_segment(edge.span)) }

pub fn Locator.new(take edges: List<Edge>) -> Locator {
  claim identical(result.edges, edges)

  var west = F64.infinity(), east = -F64.infinity()
  for edge in edges {
    (west, east) = (min(west, edge.span.from.x), max(east, edge.span.to.x))
  }

  tree = BoundsTree(edges.map(edge => Bounds.of_segment(edge.span)))
  Locator { edges, tree, width: max(east - west, 0.0) }
}

// Returns the positions of the edges whose rectangles overlap the area.
pub fn Locator.edges_near(self, area: Bounds) -> List<Size> { @tree.overlapping(area) }

// Returns none for a point that's on a border, or outside every region.
pub fn Locator.region_at(self, point: Point) -> Size? {
  claim if result is not none and estimates_are_right() and not has_nan(point) {
    is_off_edges(point, @edges)
  }

  prove every edge in @edges {
    if not edge.span.has_nan() and not has_nan(point) and Spot.at(point).is_on(edge.span) {
      Bounds.of_segment(edge.span).has(point)
        and (edge.span.ends_at(point) or is_partway_along(edge.span, point))
    }
  } by {
    stays_in_bounds(Spot.at(point), edge.span, Bounds.of_segment(edge.span))
    shares_bounds(Spot.at(point), point, Bounds.of_segment(edge.span))
    point_is_noticed(Spot.at(point), edge.span, point)
  }

  is_on_border = @edges_near(Bounds.of_point(point))
    .any(i => @edges[i].span.ends_at(point) or @edges[i].span.has_partway(point))
  if is_on_border { none } else { @region_west_of(point) }
}

// Returns the region on the near side of the first edge to the west. Edges that go through the
// point itself are ignored.
pub fn Locator.region_west_of(self, point: Point) -> Size? {
  var limit = -F64.infinity()
  for look in short_looks {
    if @first_northward_edge(point, point.x - @width * look) is some(edge) {
      // This edge may only lean into the look, so a nearer one could be anywhere up to its far end.
      limit = Bounds.of_segment(edge.span).low.x
      break
    }
  }

  (try @first_northward_edge(point, limit)).right
}

// Returns the first edge to the west among those that come east of `limit`, turned to point north.
fn Locator.first_northward_edge(self, point: Point, limit: F64) -> Edge? {
  var first: Edge? = none
  for i in @edges_near(Bounds { low: Point { x: limit, y: point.y }, high: point }) {
    if not is_west_of(@edges[i].span, point) { continue }
    edge = if @edges[i].span.from.y < @edges[i].span.to.y {
      @edges[i]
    } else {
      @edges[i].reversed()
    }

    if first is some(best) and is_east_of(best.span, edge.span) { continue }
    first = edge
  }

  first
}

// Says whether a look west from the point meets the segment, other than at the point itself. The
// look passes just north of any end that's level with the point.
pub fn is_west_of(segment: Segment, point: Point) -> Bool {
  northward = if segment.from.y < segment.to.y { segment } else { segment.reversed() }
  northward.from.y <= point.y < northward.to.y and northward.side_of(point) is :right
}

// Compares two segments that point north, don't cross, and span some of the same latitudes.
fn is_east_of(a: Segment, b: Segment) -> Bool {
  if a.from == b.from { return b.side_of(a.to) is :right }
  if a.from.y >= b.from.y { b.side_of(a.from) is :right } else { a.side_of(b.from) is :left }
}

pub spec fn is_off_edges(point: Point, edges: [Edge]) -> Bool {
  opaque

  every edge in edges { edge.span.has_nan() or not Spot.at(point).is_on(edge.span) }
}
