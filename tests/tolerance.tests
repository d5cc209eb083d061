// Tries the rules on whole maps whose corners miss each other by far more than a rounding error.

import random
import rugged { Point, Polygon, Region, RoughMap, roughen }
import ../demo/voronoi { nearer_part }
import ./judge { expect_rules }
import ./maps { cell_map, moved, wild }
import ./shapes { point, rectangle, ring }

// Moves each region's copy of each corner by itself, by up to `error` along each axis.
fn shaken(regions: [Region<Int>], error: F64, seed: Int) -> List<Region<Int>> {
  var rng = random.new(seed)
  moved(regions, p => p + Point { x: rng.float() - 0.5, y: rng.float() - 0.5 } * (2.0 * error))
}

// No corner is made up, or moves further than the tolerance.
fn expect_corners_kept(regions: [Region<Int>], polygons: [Polygon], tolerance: F64) {
  given = regions.flat_map(region => region.outline)
  for i, polygon in polygons {
    expect polygon.outline.all(corner => given.has(corner))
    for corner in regions[i].outline {
      expect polygon.outline.any(p => (p - corner).length() <= tolerance)
    }
  }
}

// A gap between neighbors would show as a piece that only one ring has, away from the map's rim.
fn expect_sealed(map: RoughMap, is_on_rim: fn(Point) -> Bool) {
  for (a, b) in judge.unshared_pieces(map.polygons(0)) { expect is_on_rim(a) and is_on_rim(b) }
}

// The regions fill a square of side 6.
fn expect_mended(sealed: [Region<Int>], seed: Int, tolerance: F64) {
  regions = shaken(sealed, tolerance / 20.0, seed)
  map = roughen(regions, wild, seed, tolerance)
  expect_sealed(map, p => max((p.x - 3.0).abs(), (p.y - 3.0).abs()) > 3.0 - 2.0 * tolerance)
  expect_corners_kept(regions, map.polygons(0), tolerance)
  expect_rules(regions, map, 2)
}

// Some of the cells' own edges are shorter than the wider tolerances.
test "cells whose corners are well within the tolerance of each other are sealed" {
  seed = each(0..10)
  expect_mended(cell_map(6, 6, seed), seed, each(1e-5, 0.03, 0.1))
}

// Cuts a square in two at a slant, and then each part, again and again. Each cut ends partway along
// a neighbor's edge, and some end close to a sharp tip.
fn field_map(seed: Int) -> List<Region<Int>> {
  var rng = random.new(seed), fields: List<List<Point>> = [rectangle(0, 0, 6, 6)]
  for round in 0..5 {
    fields = fields.flat_map(field => {
      middle = Point { x: field.sum(p => p.x), y: field.sum(p => p.y) } / F64(field.size)
      slant = 1.2 * (rng.float() - 0.5)
      across = if round % 2 == 0 { Point { x: 1.0, y: slant } } else { Point { x: slant, y: 1.0 } }
      [across, -across].map(offset => nearer_part(field, middle + offset, middle - offset))
    })
  }

  fields.map(outline => Region { kind: 0, outline })
}

test "fields with sharp tips, and corners partway along their edges, are sealed" {
  seed = each(0..40)
  expect_mended(field_map(seed), seed, each(0.003, 0.01, 0.03))
}

// Each brick's corners are partway along its neighbors' edges, and rounding takes them off those.
test "a slanted brick wall that was stored as 32-bit floats is sealed" {
  seed = each(1..7)
  east = Point { x: F64(seed).cos(), y: F64(seed).sin() }
  north = Point { x: -east.y, y: east.x }
  bricks = List.filled_by(16, i => {
    (left, bottom) = (i % 4 * 6 - i / 4 % 2 * 3, i / 4 * 2)
    outline = rectangle(max(left, 0), bottom, min(left + 6, 20), bottom + 2)
    Region { kind: Int(i), outline, landmarks: [outline[0] + point(1, 1)] }
  })

  slanted = moved(bricks, p => east * p.x + north * p.y)
  regions = moved(slanted, p => Point { x: F32(p.x), y: F32(p.y) })
  map = roughen(regions, wild, seed, tolerance: 1e-4)
  expect_sealed(map, p => (p.dot(east) - 10.0).abs() > 9.99 or (p.dot(north) - 4.0).abs() > 3.99)
  expect_corners_kept(regions, map.polygons(0), 0.0)
  expect_rules(regions, map, 3)
}

test "neighbors meet exactly when they're within the tolerance, at a corner or along an edge" {
  (gap, tolerance) = (each(-3..=3), F64(each(0..=3)))
  west = rectangle(0, 0, 100, 100)
  east = rectangle(100 + gap, each(-30, 0, 30), 200, each(70, 100, 130))
  regions = [west, east].map(outline => Region { kind: 0, outline })
  if F64(gap) < -tolerance {
    expect roughen(regions, wild, 0, tolerance) fails :overlap(0, 1, _)
  } else {
    borders = roughen(regions, wild, 0, tolerance).borders(0)
    expect borders.any(border => border.neighbor == 1) == (F64(gap) <= tolerance)
  }
}

test "neighbors stay sealed when joining corners pulls their edges apart" {
  north = ring([(0, 8), (0, 0), (1000, 0), (1000, 500)])
  south = ring([(500, -8), (1000, -500), (1000, 0), (500, 0)])
  map = roughen([north, south].map(outline => Region { kind: 0, outline }), wild, tolerance: 10.0)
  common = map.borders(0).filter(border => border.neighbor is not none)
  expect common.map(border => border.points) == [ring([(500, -8), (1000, 0)])]
}

test "a sharp tip stays as it is, though a corner near it is in range of its other side" {
  outline = ring([(0, 0), (1000, 0), (1000, 1000), (9, 9)])
  map = roughen([Region { kind: 0, outline }], wild, tolerance: 10.0)
  expect map.polygon(0, 0).outline == outline
}

// Here the errors are as wide as the tolerance, and that's up to a fifth of a cell. Welding can
// then fold a ring or carry it past a landmark, and such a map must never be drawn.
test "a tolerance that doesn't suit a map gives one that keeps the rules, or a refusal" {
  tolerance = each(0.1, 0.2)
  var drawn = 0, refused = 0
  for seed in 0..30 {
    regions = shaken(cell_map(4, 3, seed), tolerance * 0.4, seed)
    map = roughen(regions, wild, seed, tolerance) catch e {
      expect e is :overlap(_, _, _) | :tangled(_, _) | :stray_landmark(_, _) | :distorted(_, _, _)
      refused += 1
      continue
    }

    expect not judge.has_crossing(map.polygons(0))
    expect_corners_kept(regions, map.polygons(0), tolerance)
    expect_rules(regions, map, 2)
    drawn += 1
  }

  expect drawn >= 10 and refused >= 1
}

test "a hole may touch its outline at a sharp angle" {
  outline = ring([(0, 0), (500, 0), (509, 0), (1000, 0), (1000, 1000), (0, 1000)])
  hole = ring([(500, 0), (900, 40), (500, 500)])
  regions: List<Region<Int>> = [
    Region { kind: 0, outline, holes: [hole] },
    Region { kind: 1, outline: hole },
  ]
  map = roughen(regions, wild, tolerance: 1.0)
  expect map.polygons(0) == [Polygon { outline, holes: [hole] }, Polygon { outline: hole }]
  expect_rules(regions, map, 3)
}

fn redrawn(corners: [Point], edit rng: random.Rng) -> List<Point> {
  start = rng.below(corners.size)
  turned = corners[start..] + corners[..start]
  if rng.chance(0.5) { turned } else { turned.reversed() }
}

// Each region has a sharp tip at the origin, between the sides that lead to `low` and to `high`.
// One of those has a corner that's from 0.35 to 0.95 of the tolerance from the other.
test "a sharp tip is kept, whichever rings its sides belong to" (seed: Int) {
  var rng = random.new(seed)
  (tip, low, high) = (point(0, 0), point(400, 0), point(400, 10 + rng.below(90)))
  along = (0.35 + 0.6 * rng.float()) * high.length() / (400.0 * high.y)
  (lower, upper): (List<Point>, List<Point>) = if rng.chance(0.5) {
    ([low * along, low], [high])
  } else {
    ([low], [high * along, high])
  }

  (frame, west) = (rectangle(-500, -500, 500, 500), ring([(-400, 100), (-400, -100)]))
  above = [tip] + upper + [point(0, 400)]
  below = [tip] + lower + [point(0, -400)]
  lake = [tip] + rectangle(0, -450, 450, 450)
  shore = [tip] + lower + ring([(500, 500), (-500, 500), (-500, 0)])
  (outline, holes): (List<Point>, List<List<Point>>) = each(
    (shore, [above]),
    (frame, [above, below]),
    (shore + [tip] + above[1..].reversed(), []),
    ([tip] + lower + upper.reversed() + [tip] + west, []),
    (frame, [lake + [tip] + upper + lower.reversed()]),
  )

  given = Polygon {
    outline: redrawn(outline, edit rng),
    holes: holes.map(hole => redrawn(hole, edit rng)),
  }

  fillings = given.holes.filter(_ => rng.chance(0.5))
  polygons = [given] + fillings.map(hole => Polygon { outline: hole })
  regions = polygons.map(shape => Region { kind: 0, outline: shape.outline, holes: shape.holes })
  expect roughen(regions, wild, seed).polygons(0) == polygons
  expect roughen(regions, wild, seed, tolerance: 1.0).polygons(0) == polygons
}

test "a hairline gap becomes a wide one, unless the tolerance closes it" {
  east: List<Point> = [
    Point { x: 10.000001, y: 0.0 },
    point(20, 0),
    point(20, 10),
    Point { x: 10.000001, y: 10.0 },
  ]
  regions = [rectangle(0, 0, 10, 10), east].map(outline => Region { kind: 0, outline })
  click = point(each(9, 10, 11), 5)
  expect roughen(regions, (_, _) => 0.9, seed: 7).region_at_depth(click, 5) is none
  expect roughen(regions, (_, _) => 0.9, seed: 7, tolerance: 0.00001).region_at_depth(click, 5) == 0
}

// This map would be refused if squeezed tips were opened before folded ones.
test "a sharp notch is kept, and so is the sharp tip beside it" {
  outline = ring([(3, 3), (6, 2), (1, 4), (10, 2), (5, 0)])
  expect roughen([Region { kind: 0, outline }], wild, tolerance: 1.0).polygon(0, 0).outline
    == outline
}
