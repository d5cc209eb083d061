// Everything that's proved of a map that `roughen` returns, in README.md's order:
//
// 1. Borders never cross: `borders_never_cross`, `borders_never_cross_at_detail`,
//    `lines_never_cross`, `polygons_follow_borders` and `polygons_follow_lines`.
// 2. Landmarks stay in their regions: `has_landmarks_of`, `landmarks_stay_inside` and
//    `landmarks_stay_inside_at_detail`.
// 3. Neighbors stay sealed: `neighbors_share_points`.
// 4. A window doesn't change the picture inside it: `window_keeps_polygons` and
//    `window_keeps_borders`.
// 5. Corners are kept: `has_corners_of` and `detail_keeps_corners`.
// 6. A finer polygon passes through a coarser one's points: `finer_keeps_coarser` and
//    `finer_detail_keeps_coarser`.
// 7. No bend has more than the given places: `has_places`, `bends_have_their_places` and
//    `bends_have_their_places_at_detail`.
//
// `roughen` itself claims the three that begin with `has_`. The first four promises require
// `estimates_are_right`, so they assume that the quick estimate of which side of a line a point is
// on is never wrong. That's only tested. src/spot.stet and proofs/lines.stet say what their words
// mean.

part of rugged

// At any depth, two borders only meet at an end of both, and no border meets itself.
internal proof fn borders_never_cross(
  map: RoughMap,
  depth: Size,
  one: Size,
  other: Size,
  spot: Spot,
) {
  require estimates_are_right()

  claim if map.borders(depth) returns borders and one < borders.size {
    spot.is_passed_at_most_once(borders[one].points)
  }

  claim if map.borders(depth) returns borders and other < one < borders.size {
    (a, b) = (borders[one].points, borders[other].points)
    if spot.is_on_path(a) and spot.is_on_path(b) {
      spot.is_end_of_path(a) and spot.is_end_of_path(b)
    }
  }

  lines_never_cross(map, View { depth }, one, other, spot)
}

// The same goes at any detail, and in any window.
internal proof fn borders_never_cross_at_detail(
  map: RoughMap,
  detail: F64,
  window: Window?,
  spot: Spot,
) {
  require estimates_are_right()

  claim if map.borders_at_detail(detail, window) returns borders {
    every a in borders {
      spot.is_passed_at_most_once(a.points) and every b in borders {
        identical(a.points, b.points) or only_meet_at_an_end(spot, a.points, b.points)
      }
    }
  }

  view = view_of(detail, window)
  prove every one in 0..map.network.edges.size {
    every other in 0..map.network.edges.size {
      spot.is_passed_at_most_once(map.line(one, view))
        and (one == other or only_meet_at_an_end(spot, map.line(one, view), map.line(other, view)))
    }
  } by {
    lines_never_cross(map, view, one, other, spot)
    lines_never_cross(map, view, other, one, spot)
  }
}

// It goes for all of the map's edges, even those that a window leaves out of its borders.
internal proof fn lines_never_cross(map: RoughMap, view: View, one: Size, other: Size, spot: Spot) {
  require estimates_are_right()

  claim if one < map.network.edges.size { spot.is_passed_at_most_once(map.line(one, view)) }
  claim if other < one < map.network.edges.size {
    only_meet_at_an_end(spot, map.line(one, view), map.line(other, view))
  }

  if one < map.network.edges.size {
    edge_stays_simple(map.survey, one, view, spot)
    if other < one { edges_stay_apart(map.survey, other, one, view, spot) }
  }
}

// A polygon's rings run along the borders, with no piece of their own that could cross one.
internal proof fn polygons_follow_borders(map: RoughMap, region: Size, depth: Size, spot: Spot) {
  require region < map.region_count()

  claim if map.polygon(region, depth) returns polygon and map.borders(depth) returns borders {
    if is_on_rim(spot, polygon) {
      any border in borders { spot.is_on_path(border.points) }
    }
  }

  polygon_is_walked(map, region, View { depth }, spot)
}

// At any detail and in any window, they run along the lines of `lines_never_cross`.
internal proof fn polygons_follow_lines(
  map: RoughMap,
  detail: F64,
  window: Window?,
  i: Size,
  spot: Spot,
) {
  claim if map.polygons_at_detail(detail, window) returns shown and i < shown.size {
    if is_on_rim(spot, shown[i].polygon) {
      any edge in 0..map.network.edges.size {
        spot.is_on_path(map.line(edge, view_of(detail, window)))
      }
    }
  }

  if map.polygons_at_detail(detail, window) returns shown and i < shown.size {
    polygon_is_walked(map, shown[i].region, view_of(detail, window), spot)
  }
}

// `roughen` claims this, so `landmarks_stay_inside` covers every landmark that was given.
spec fn RoughMap.has_landmarks_of<Kind>(self, regions: [Region<Kind>]) -> Bool {
  every region in regions {
    every landmark in region.landmarks { @has_landmark(landmark) }
  }
}

// At any depth, a landmark is on no region's border, and is inside just the regions that it's
// inside at depth 0.
// - That it's in its own region at depth 0 is checked by `roughen`, and that check is only tested.
internal proof fn landmarks_stay_inside(map: RoughMap, landmark: Point, region: Size, depth: Size) {
  require estimates_are_right(), map.has_landmark(landmark), region < map.region_count()

  claim if map.polygon(region, depth) returns rough and map.polygon(region, 0) returns straight {
    spot = Spot.at(landmark)
    not is_on_rim(spot, rough) and is_inside(spot, rough) == is_inside(spot, straight)
  }

  borders_avoid_landmark(map, landmark, View { depth })
  polygon_is_walked(map, region, View { depth }, Spot.at(landmark))
}

// The same goes at any detail, and in any window.
internal proof fn landmarks_stay_inside_at_detail(
  map: RoughMap,
  landmark: Point,
  detail: F64,
  window: Window?,
  i: Size,
) {
  require estimates_are_right(), map.has_landmark(landmark)

  claim if map.polygons_at_detail(detail, window) returns shown
      and i < shown.size
      and map.polygon(shown[i].region, 0) returns straight {
    (spot, rough) = (Spot.at(landmark), shown[i].polygon)
    not is_on_rim(spot, rough) and is_inside(spot, rough) == is_inside(spot, straight)
  }

  borders_avoid_landmark(map, landmark, view_of(detail, window))
  if map.polygons_at_detail(detail, window) returns shown and i < shown.size {
    polygon_is_walked(map, shown[i].region, view_of(detail, window), Spot.at(landmark))
  }
}

// If two sides of the straight polygons have more than an end in common, they're the same edge. So
// in any view they have exactly the same points.
internal proof fn neighbors_share_points(map: RoughMap, a: Step, b: Step, view: View, spot: Spot) {
  require estimates_are_right()

  claim if a.side(map.network.edges) is some(one)
      and b.side(map.network.edges) is some(other)
      and spot.is_collision_of(one, other) {
    (ours, theirs) = (map.stretch(a, view) + [one.to], map.stretch(b, view) + [other.to])
    a.edge == b.edge and (identical(ours, theirs) or identical(ours, theirs.reversed()))
  }

  if a.edge < map.network.edges.size and b.edge < map.network.edges.size {
    on_reversed_segment(spot, map.network.edges[a.edge].span)
    on_reversed_segment(spot, map.network.edges[b.edge].span)
  }
}

// Inside a window, each polygon that it gives covers the same ground as it does with no window, and
// has the same rim.
internal proof fn window_keeps_polygons(
  map: RoughMap,
  detail: F64,
  window: Window,
  i: Size,
  spot: Spot,
) {
  require estimates_are_right(), spot.is_in(window.bounds())

  claim if map.polygons_at_detail(detail, window) returns shown
      and map.polygons_at_detail(detail) returns all
      and i < shown.size {
    (seen, whole) = (shown[i].polygon, all[shown[i].region].polygon)
    is_on_rim(spot, seen) == is_on_rim(spot, whole)
      and is_inside(spot, seen) == is_inside(spot, whole)
  }

  if map.polygons_at_detail(detail, window) returns shown and i < shown.size {
    window_keeps_rings(map, shown[i].region, view_of(detail, window), spot)
  }
}

// Each border that it gives is one of those with no window, from the same corner to the same
// corner, and takes the same course inside the window.
internal proof fn window_keeps_borders(map: RoughMap, detail: F64, window: Window) {
  require estimates_are_right()

  claim if map.borders_at_detail(detail, window) returns shown
      and map.borders_at_detail(detail) returns all {
    every seen in shown {
      any whole in all { agree_in(window, seen.points, whole.points) }
    }
  }

  view = view_of(detail, window)
  prove every edge in 0..map.network.edges.size {
    agree_in(window, map.line(edge, view), map.line(edge, View { detail }))
  } by {
    window_keeps_line(map, edge, detail, window)
  }
}

// `roughen` claims this. At depth 0, each ring has the corners that it was given, in order, or
// others of the map's that are within the tolerance of them. `finer_keeps_coarser` carries that to
// every depth.
spec fn RoughMap.has_corners_of<Kind>(self, regions: [Region<Kind>], tolerance: F64?) -> Bool {
  if @polygons(0) returns straight {
    keeps_corners(straight, regions, tolerance else (largest_coordinate(regions) * 1e-12))
  }
}

// At any detail and in any window, a polygon passes through the corners that it has at depth 0.
pub proof fn detail_keeps_corners(map: RoughMap, detail: F64, window: Window?) {
  claim if map.polygons_at_detail(detail, window) returns rough
      and map.polygons(0) returns straight {
    every shown in rough { is_refinement(shown.polygon, straight[shown.region]) }
  }

  view = view_of(detail, window)
  prove every boundary in map.network.boundaries { map.keeps_points(boundary, plain, view) } by {
    rings_are_kept(map, boundary, plain, view)
  }
}

// A finer polygon passes through all the points of a coarser one, in the same order.
pub proof fn finer_keeps_coarser(map: RoughMap, region: Size, coarse: Size, fine: Size) {
  require region < map.region_count(), coarse <= fine

  claim if map.polygon(region, fine) returns finer {
    if map.polygon(region, coarse) returns coarser { is_refinement(finer, coarser) }
  }

  claim if map.polygons(fine) returns finer {
    if map.polygons(coarse) returns coarser { is_refinement(finer[region], coarser[region]) }
  }

  rings_are_kept(map, map.network.boundaries[region], View { depth: coarse }, View { depth: fine })
}

// So does one at a smaller detail, in the same window or one that contains it.
pub proof fn finer_detail_keeps_coarser(
  map: RoughMap,
  coarse: F64,
  inner: Window?,
  fine: F64,
  outer: Window?,
) {
  require fine <= coarse
  require if outer is some(wide) {
    inner is some(narrow) and wide.bounds().has(narrow.low) and wide.bounds().has(narrow.high)
  }

  claim if map.polygons_at_detail(fine, outer) returns finer
      and map.polygons_at_detail(coarse, inner) returns coarser {
    every one in finer {
      every other in coarser {
        if one.region == other.region { is_refinement(one.polygon, other.polygon) }
      }
    }
  }

  (before, after) = (view_of(coarse, inner), view_of(fine, outer))
  prove every boundary in map.network.boundaries { map.keeps_points(boundary, before, after) } by {
    rings_are_kept(map, boundary, before, after)
  }
}

// `roughen` claims this, so `bends_have_their_places` is about the places that were given.
spec fn RoughMap.has_places(self, places: Int?) -> Bool {
  if places is some(given) { @survey.places is some(kept) and kept == given }
}

// At any depth, each point between a border's corners has no more than the map's decimal places.
// So has each point of a polygon, unless it's one of the map's corners.
internal proof fn bends_have_their_places(map: RoughMap, depth: Size) {
  claim if map.borders(depth) returns borders {
    every border in borders { map.has_rounded_line(border.points) }
  }

  claim if map.polygons(depth) returns polygons {
    every polygon in polygons { map.has_rounded_rings(polygon) }
  }

  view_is_rounded(map, View { depth })
}

// The same goes at any detail, and in any window.
internal proof fn bends_have_their_places_at_detail(map: RoughMap, detail: F64, window: Window?) {
  claim if map.borders_at_detail(detail, window) returns borders {
    every border in borders { map.has_rounded_line(border.points) }
  }

  claim if map.polygons_at_detail(detail, window) returns polygons {
    every shown in polygons { map.has_rounded_rings(shown.polygon) }
  }

  view_is_rounded(map, view_of(detail, window))
}

// So what's proved of `polygon` holds of `polygons` too.
internal proof fn polygons_agree(map: RoughMap, region: Size, depth: Size) {
  require region < map.region_count()

  claim if map.polygons(depth) returns all and map.polygon(region, depth) returns one {
    identical(all[region], one)
  }
}

spec fn keeps_corners<Kind>(polygons: [Polygon], regions: [Region<Kind>], tolerance: F64) -> Bool {
  given = regions.map(region => Polygon { outline: region.outline, holes: region.holes })
  polygons.size == given.size and every i, polygon in polygons {
    polygon.is_welding_of(given[i], points_of(rings_of(given)), tolerance)
  }
}

pub spec fn is_refinement(fine: Polygon, coarse: Polygon) -> Bool {
  passes_through(fine.outline, coarse.outline)
    and fine.holes.size == coarse.holes.size
    and every i, hole in fine.holes { passes_through(hole, coarse.holes[i]) }
}

spec fn RoughMap.has_landmark(self, point: Point) -> Bool {
  any landmark in @survey.landmarks { identical(landmark, point) }
}

spec fn RoughMap.has_rounded_line(self, line: [Point]) -> Bool {
  every i in 1..line.size - 1 { is_rounded(line[i], @survey.places) }
}

spec fn RoughMap.has_rounded_rings(self, polygon: Polygon) -> Bool {
  @has_rounded_ring(polygon.outline) and every hole in polygon.holes { @has_rounded_ring(hole) }
}

spec fn RoughMap.has_rounded_ring(self, ring: [Point]) -> Bool {
  every point in ring { @has_corner(point) or is_rounded(point, @survey.places) }
}

spec fn RoughMap.has_corner(self, point: Point) -> Bool {
  any edge in @network.edges {
    identical(point, edge.span.from) or identical(point, edge.span.to)
  }
}

spec fn only_meet_at_an_end(spot: Spot, a: [Point], b: [Point]) -> Bool {
  if spot.is_on_path(a) and spot.is_on_path(b) { spot.is_end_of_path(a) and spot.is_end_of_path(b) }
}

spec fn agree_in(window: Window, a: [Point], b: [Point]) -> Bool {
  opaque

  identical(a.first(), b.first()) and identical(a.last(), b.last()) and every spot: Spot {
    if spot.is_in(window.bounds()) { spot.is_on_path(a) == spot.is_on_path(b) }
  }
}

spec fn is_on_rim(spot: Spot, polygon: Polygon) -> Bool {
  spot.is_on_path(closed(polygon.outline))
    or any hole in polygon.holes { spot.is_on_path(closed(hole)) }
}

// Says whether the outline winds around a spot, and no hole does.
spec fn is_inside(spot: Spot, polygon: Polygon) -> Bool {
  spot.crossings(closed(polygon.outline)) != 0
    and every hole in polygon.holes { spot.crossings(closed(hole)) == 0 }
}
