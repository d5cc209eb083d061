// Polygons, and the rings that they're made of.

import ./plane { Point, Segment, has_nan }
import ./welding { is_welded }

// A ring is a list of corners, in either direction. The last one is joined to the first.
pub data Polygon { outline: List<Point>, holes: List<List<Point>> = [] }

// Returns the outline, and then each hole.
pub fn rings_in(polygon: Polygon) -> List<[Point]> {
  [polygon.outline[..]] + polygon.holes.map(hole => hole[..])
}

pub fn edges_of(ring: [Point]) -> List<Segment> {
  List.filled_by(ring.size, i => Segment { from: ring[i], to: ring[(i + 1) % ring.size] })
}

// Returns the edges of all of a polygon's rings.
pub fn sides_of(polygon: Polygon) -> List<Segment> {
  edges_of(polygon.outline) + polygon.holes.flat_map(hole => edges_of(hole))
}

// Returns every corner of a map, ring after ring.
pub fn corners_of(polygons: [Polygon]) -> List<Point> {
  claim identical(result, points_of(rings_of(polygons)))

  var corners = List<Point>()
  for polygon in polygons {
    corners.extend(polygon.outline)
    corners.append(polygon.holes.flat_map(hole => hole))
  }

  corners
}

// Says whether all of a ring's corners are in one line.
pub fn is_flat(ring: [Point]) -> Bool {
  to = ring.first_where(corner => corner != ring[0]) else return true
  ring.all(corner => Segment { from: ring[0], to }.side_of(corner) is :on)
}

// `all` has every corner of the map that `given` is from.
pub spec fn Polygon.is_welding_of(self, given: Polygon, all: [Point], tolerance: F64) -> Bool {
  is_welded(@outline, given.outline, all, tolerance)
    and @holes.size == given.holes.size
    and every i, hole in @holes { is_welded(hole, given.holes[i], all, tolerance) }
}

pub spec fn Polygon.has_nan(self) -> Bool {
  (any point in @outline { has_nan(point) }) or any hole in @holes {
    any point in hole { has_nan(point) }
  }
}

pub spec fn rings_of(polygons: [Polygon]) -> [List<Point>] {
  polygons.flat_map(polygon => [polygon.outline] + polygon.holes)
}

pub spec fn points_of(rings: [List<Point>]) -> [Point] { rings.flat_map(ring => ring) }

pub proof fn corners_are_in_place(polygons: [Polygon], i: Int) {
  spec before = points_of(rings_of(polygons[..i]))
  spec after = points_of(rings_of(polygons[..i + 1]))

  require 0 <= i < polygons.size

  claim identical(after, before + polygons[i].outline + points_of(polygons[i].holes))
  claim identical(points_of(rings_of(polygons)), after + points_of(rings_of(polygons[i + 1..])))

  prove identical(rings_of(polygons), rings_of(polygons[..i + 1]) + rings_of(polygons[i + 1..]))
}
