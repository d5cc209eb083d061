// Judges maps as they're saved, which is as the decimals that their points print as.

import random
import rugged { Point, Polygon, Region, roughen }
import ./awkward { scattered_triangles }
import ./judge
import ./maps { grid, lakeland, moved, wild }
import ./shapes { point, rectangle }

// This goes by the digits that a number prints as, so it's exact.
fn in_last_places(number: F64, places: Int) -> F64 {
  (digits, exponent) = number.decimal_digits() else panic("a coordinate is finite")
  whole = digits * 10.pow(exponent + places)
  expect whole.abs() <= 1 << 53
  F64(whole)
}

// Scales the polygons up until their decimals are whole numbers, which floats hold exactly.
fn as_saved(polygons: [Polygon], places: Int) -> List<Polygon> {
  polygons.map(polygon => Polygon {
    outline: ring_as_saved(polygon.outline, places),
    holes: polygon.holes.map(hole => ring_as_saved(hole, places)),
  })
}

fn ring_as_saved(points: [Point], places: Int) -> List<Point> {
  points.map(p => Point { x: in_last_places(p.x, places), y: in_last_places(p.y, places) })
}

fn expect_apart_when_saved(polygons: [Polygon], places: Int) {
  saved = as_saved(polygons, places)
  expect not judge.has_crossing(saved)
  for map in [copy polygons, saved] {
    regions = map.map(polygon => Region { kind: 0, outline: polygon.outline, holes: polygon.holes })
    expect roughen(regions, (_, _) => 0.0) succeeds
  }
}

test "two borders that leave a corner don't lie along one line" {
  square = Region { kind: 0, outline: rectangle(0, 4, 2, 6) }
  expect_apart_when_saved(roughen([square], (_, _) => 0.9, seed: 96, places: 1).polygons(4), 1)
}

test "a small grid's borders don't touch in tenths" {
  set_time_limit(120s)
  regions = moved(grid(3, 3), p => p * 2.0)
  for seed in 0..1000 {
    expect_apart_when_saved(roughen(regions, (_, _) => 0.9, seed, places: 1).polygons(4), 1)
  }
}

test "a larger grid's borders don't touch in hundredths" {
  map = roughen(grid(10, 10), (_, _) => 0.5, seed: 134, places: 2)
  expect_apart_when_saved(map.polygons(6), 2)
}

test "holes and a slit don't touch in tenths" {
  regions = moved(lakeland(), p => p * 2.0 - point(7, 7))
  expect_apart_when_saved(roughen(regions, wild, each(0..40), places: 1).polygons(4), 1)
}

// These maps' edges are a few last places long, so many bends are in line with other points. Their
// corners have the map's places, or one more, and are near the origin or far from it.
test "no borders cross or touch as they're saved" {
  (seed, places, extra) = (each(0..30), each(0, 1, 2, 9), each(0, 1))
  var rng = random.new(seed)
  shapes = if seed % 4 == 0 { scattered_triangles(seed) } else { grid(10, 10) }
  side = F64((8 + rng.below(20)) * 10.pow(extra))
  origin = point(rng.below(99) - 50, rng.below(99) - 50) * F64(7.pow(rng.below(9)))
  scale = F64(10.pow(places + extra))
  bare = shapes.map(shape => Region { ..shape, landmarks: [] })
  regions = moved(bare, p => (origin + p * side) / scale)
  map = roughen(regions, wild, seed, places: places)
  for depth in 2..=4 {
    expect not judge.has_crossing(as_saved(map.polygons(depth), places + extra))
  }
}
