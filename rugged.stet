// Roughens the straight edges of a polygon map into coastlines and wandering frontiers. Neighbors
// stay sealed together, corners stay put, borders never cross, and landmarks keep to their regions.
//
//     map = rugged.roughen(regions, (kind, other) => if kind == other { 0.3 } else { 0.9 }, seed: 7)
//     for polygon in map.polygons(depth: 5) { draw(polygon.outline, polygon.holes) }
//
// A viewer that pans and zooms wants `polygons_at_detail` and `region_at_detail` instead.
//
// promises.stet lists what's proved. The claims here tie each call's answer to those promises.

pub module

part src/checks, src/drawing, promises
part proofs/corners, proofs/lines, proofs/outlines, proofs/places, proofs/refinement, proofs/windows

import ./src/blame { Symptom, reason_for }
import ./src/bounds { Bounds }
import ./src/corridor { Roughness, bends_are_kept, bends_are_rounded }
import ./src/finder { Finder }
import ./src/locator { Locator, is_off_edges }
import ./src/network { Boundary, Edge, Network, Step, are_distinct, runs_along }
import ./src/overlaps { checked_network, only_meet_at_ends }
import ./src/plane { estimates_are_right, has_nan }
import ./src/problem { max_coordinate }
import ./src/rings { points_of, rings_of }
import ./src/rounding { Places, is_rounded }
import ./src/spot {
  Spot, closed, crossings_reverse, chained_paths_add_up, on_reversed_path, on_reversed_segment,
}
import ./src/subsequence { reversal_passes_through, chains_pass_through, passes_through }
import ./src/survey {
  RoughEdge, Survey, edge_avoids_landmark, edge_stays_simple, edges_stay_apart, window_keeps_edge,
}
import ./src/view { View, plain }

pub type Point = plane.Point
pub type Polygon = rings.Polygon
pub type Problem = problem.Problem
pub type ViewProblem = problem.ViewProblem

// An outline or a hole may run in either direction, and needn't repeat its first corner.
pub data Region<Kind> {
  kind: Kind,
  outline: List<Point>,
  holes: List<List<Point>> = [],
  // These have to be inside the region, and not on its border. They'll be so at every depth.
  landmarks: List<Point> = [],
}

fn Region.polygon(self) -> Polygon { Polygon { outline: @outline, holes: @holes } }

// One edge of the map, from corner to corner. `neighbor` is none where there's no region across
// it, and otherwise doesn't come before `region`.
pub data Border { region: Size, neighbor: Size?, points: List<Point> }

// An upright rectangle, which includes its sides. It may have no width or height.
pub data Window { low: Point, high: Point }

fn Window.bounds(self) -> Bounds { Bounds { low: @low, high: @high } }

pub data RegionPolygon { region: Size, polygon: Polygon }

// A map whose borders can be drawn at any depth. At depth 0 they're straight, and each further
// depth bends every piece in two, unless its roughness is 0 or it has no room left for a bend.
pub type RoughMap { network: Network, locator: Locator, survey: Survey }
  claim @network.is_traced() and are_distinct(@network.edges)
  claim if estimates_are_right() { only_meet_at_ends(@network.edges) }
  claim @survey.edges.size == @network.edges.size
  claim every i, edge in @network.edges { identical(@survey.edges[i].span, edge.span) }
  claim every landmark in @survey.landmarks {
    not has_nan(landmark) and if estimates_are_right() { is_off_edges(landmark, @network.edges) }
  }

// `roughness` says how rough a border is, from 0 for straight to 1 for wild. It's given the kinds
// on the two sides, and the second is none where there's no region. Two kinds must get the same
// answer in either order.
//
// Corners that are within `tolerance` of each other or of an edge are taken to meet there, but none
// moves further than that. By default, it only covers rounding errors. For a rougher map, make it
// about ten times the gaps that it has to close. The two sides of a sharp tip or notch are left
// apart, unless they're much closer than the tolerance.
//
// With `places`, from 0 to 9, each bend is rounded to that many decimal places. Corners aren't. A
// piece that has no room for a rounded bend is left straight.
//
// Only the first mistake is reported. The coordinates are checked first, then the tolerance, the
// places, the rings, the landmarks and the roughness.
pub fn roughen<Kind: Copy>(
  regions: [Region<Kind>],
  roughness: fn(Kind, Kind?) -> F64,
  seed: Int = 0,
  tolerance: F64? = none,
  places: Int? = none,
) -> RoughMap fails Problem {
  claim if succeeds { result.has_corners_of(regions, tolerance) } by {
    depth_zero_is_welded(result)
  }

  claim if succeeds {
    result.has_landmarks_of(regions) and result.has_places(places)
  }

  refuse_bad_coordinates(regions)
  slack = checked_tolerance(tolerance, regions)
  rounding = checked_places(places)
  (network, locator, landmarks) = checked_layout(regions, slack)
  edges = network.edges.map(edge => RoughEdge {
    span: edge.span,
    roughness: checked_roughness(edge, regions, roughness),
  })

  RoughMap { network, locator, survey: Survey(edges, landmarks, seed, rounding) }
}

// Returns each region's polygon, in the order that the regions were given. Every ring starts at
// the same corner and runs the same way as it was given, and doesn't repeat its first point.
pub fn RoughMap.polygons(self, depth: Size) -> List<Polygon> {
  claim result.size == @region_count()
  claim every region, polygon in result {
    @is_drawn(polygon, @network.boundaries[region], View { depth })
  }

  view = View { depth }
  cache = @all_bends(view)
  @network.boundaries.map(boundary => @trace(boundary, view, cache))
}

// Returns the same as `polygons(depth)[region]`, but only does the work for that region.
pub fn RoughMap.polygon(self, region: Size, depth: Size) -> Polygon {
  require region < @region_count()

  claim @is_drawn(result, @network.boundaries[region], View { depth })

  @trace(@network.boundaries[region], View { depth }, cache: [])
}

pub fn RoughMap.region_count(self) -> Size { @network.boundaries.size }

// Returns each edge once, for drawing coasts and frontiers as lines.
pub fn RoughMap.borders(self, depth: Size) -> List<Border> {
  claim result.size == @network.edges.size
  claim every edge, border in result { identical(border.points, @line(edge, View { depth })) }

  List.filled_by(@network.edges.size, edge => @border(edge, View { depth }))
}

// Returns each region's polygon, in order, with every piece that's longer than `detail` bent in two
// where depth bends it. The rings start and run as they do in `polygons`.
//
// With a window, a piece whose reach misses it is left straight, and so the picture is only the
// same inside it. You get every region that shows there, unclipped, and perhaps some that come
// close. With no window, a tiny detail fills memory, as a great depth does.
pub fn RoughMap.polygons_at_detail(self, detail: F64, window: Window? = none) -> List<RegionPolygon>
    fails ViewProblem {
  claim if succeeds {
    every shown in result { @is_shown(shown, view_of(detail, window)) }
  }

  claim if succeeds and window is none {
    result.size == @region_count() and every region, shown in result { shown.region == region }
  }

  view = View.at_detail(detail, window.map(Window.bounds))
  (regions, cache) = if view.window is some(area) {
    (@finder().regions_in(area), List<List<Point>>())
  } else {
    (positions(@region_count()), @all_bends(view))
  }

  regions.map(region => RegionPolygon {
    region,
    polygon: @trace(@network.boundaries[region], view, cache),
  })
}

// Returns the borders of `polygons_at_detail`, in the same order as `borders`. With a window, you
// get every border that shows there, from corner to corner, and none whose reach misses it.
pub fn RoughMap.borders_at_detail(self, detail: F64, window: Window? = none) -> List<Border>
    fails ViewProblem {
  claim if succeeds {
    every border in result { @has_line(border.points, view_of(detail, window)) }
  }

  claim if succeeds and window is none {
    result.size == @network.edges.size
      and every edge, border in result { identical(border.points, @line(edge, View { detail })) }
  }

  view = View.at_detail(detail, window.map(Window.bounds))
  edges = if view.window is some(area) {
    @finder().edges_in(area)
  } else {
    positions(@network.edges.size)
  }

  edges.map(edge => @border(edge, view))
}

// Returns the region whose polygon in `polygons(depth)` holds the point, judged exactly. A point on
// a border or a corner goes to the lowest-numbered region that touches it.
pub fn RoughMap.region_at_depth(self, point: Point, depth: Size) -> Size? fails ViewProblem {
  @finder().region_at(point, View { depth })
}

// Returns the same for `polygons_at_detail(detail)`, and so for any window that has the point.
pub fn RoughMap.region_at_detail(self, point: Point, detail: F64) -> Size? fails ViewProblem {
  @finder().region_at(point, View.at_detail(detail, window: none))
}
