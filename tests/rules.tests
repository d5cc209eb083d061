// Tries the rules in NOTES.md on maps that are meant to be awkward.

import math { tau }
import random
import rugged { Point, Polygon, Region, RoughMap, roughen }
import ../demo/voronoi
import ./answers { message_of }
import ./awkward { scattered_triangles, with_close_landmarks }
import ./judge { expect_rules }
import ./maps { cell_map, mixed, moved, rough_inside, wild }
import ./shapes { point, rectangle, ring }

test "computed cells keep the rules, with landmarks just inside their edges" {
  seed = each(0..12)
  var rng = random.new(seed)
  regions = cell_map(3, 3, seed).map(region => with_close_landmarks(region, edit rng))
  expect_rules(regions, roughen(regions, mixed, seed), 4)
}

test "cells whose corners differ by rounding are sealed, all the way out to the frame" {
  seed = each(0..12)
  map = roughen(cell_map(5, 4, seed), (_, other) => if other is none { 0.0 } else { 1.0 }, seed)
  for (a, b) in judge.unshared_pieces(map.polygons(3)) {
    expect (a.x == b.x and [0.0, 5.0].has(a.x)) or (a.y == b.y and [0.0, 4.0].has(a.y))
  }
}

test "scattered triangles keep the rules, and keep their corners" {
  seed = each(0..20)
  regions = scattered_triangles(seed)
  expect regions.size > 1
  map = roughen(regions, mixed, seed)
  expect_rules(regions, map, 4)
  for i, polygon in map.polygons(4) {
    expect polygon.outline.filter(p => regions[i].outline.has(p)) == regions[i].outline
  }
}

// The proof that a landmark stays in its region starts from this check. Many of these are on a
// border, or level with a corner.
test "a landmark is accepted exactly when it's strictly inside its region" (seed: Int) {
  triangles = scattered_triangles(seed)
  var rng = random.new(seed)
  for _ in 0..20 {
    landmark = point(rng.below(13), rng.below(13)) * 0.5
    for home, triangle in triangles {
      var regions = copy triangles
      regions[home].landmarks = [landmark]
      if judge.is_strictly_inside(landmark, Polygon { outline: triangle.outline }) {
        expect roughen(regions, wild) succeeds
      } else {
        expect roughen(regions, wild) fails :stray_landmark(home, landmark)
      }
    }
  }
}

test "an islet off a long coast is never swallowed, and nor is its lake" {
  lake = rectangle(498, 1004, 502, 1008)
  islet = rectangle(495, 1001, 505, 1011)
  regions: List<Region<Int>> = [
    Region { kind: 0, outline: rectangle(0, 0, 1000, 1000) },
    Region { kind: 1, outline: rectangle(0, 1000, 1000, 2000), holes: [islet] },
    Region { kind: 2, outline: islet, holes: [lake] },
  ]

  map = roughen(regions, wild, each(0..10))
  expect_rules(regions, map, 5)
  for depth in 1..=5 {
    mainland = map.polygon(0, depth)
    expect not islet.any(corner => judge.is_strictly_inside(corner, mainland))
    expect lake.all(corner => judge.is_strictly_inside(corner, Polygon {
      outline: map.polygon(2, depth).outline,
    }))
  }
}

test "thin wedges around one junction keep the rules" {
  seed = each(0..4)
  var rng = random.new(seed)
  rim = List.filled_by(24, i => {
    angle = tau * (F64(i) / 24.0).powi(4)
    Point { x: angle.cos(), y: angle.sin() } * (0.1 + rng.float())
  })

  regions =
    List.filled_by(23, i => Region { kind: Int(i), outline: [point(0, 0), rim[i], rim[i + 1]] })
  expect_rules(regions, roughen(regions, wild, seed), 4)
}

test "a squashed map keeps the rules" {
  seed = each(0..4)
  squash = each(1e-2, 1e-8)
  regions = moved(cell_map(3, 3, seed), p => Point { x: p.x + p.y * squash, y: p.x - p.y * squash })
  expect_rules(regions, roughen(regions, wild, seed), 3)
}

// Floats are an eighth apart here, so most bends are rounded by a good part of their corridor.
test "the rules hold down to the last bit of a float" {
  seed = each(0..20)
  corners = [
    ring([(0, 0), (9, 1), (4, 7)]),
    ring([(9, 1), (11, 9), (4, 7)]),
    ring([(0, 0), (4, 7), (3, 7)]),
  ]
  landmarks = ring([(5, 1), (7, 4), (3, 6)])
  near =
    List.filled_by(3, i => Region { kind: Int(i), outline: corners[i], landmarks: [landmarks[i]] })
  regions = moved(near, p => p + Point { x: 1e15, y: 1e15 })
  map = roughen(regions, wild, seed, tolerance: 0.0)
  expect_rules(regions, map, 9)
  expect map.polygon(1, 9).outline.size > 20
}

test "a huge or a tiny map is roughened as much as any other" {
  scale = each(1e-290, 1e299)
  regions = moved(cell_map(2, 2, 1), p => p * scale)
  map = roughen(regions, wild)
  expect map.borders(3).all(border => border.points.size == 9)
}

test "the borders don't depend on the order of the regions, or on which way their rings run" {
  given = cell_map(3, 3, 5)
  welded = roughen(given, mixed).polygons(0)
  regions = List.filled_by(given.size, i => Region { ..given[i], outline: welded[i].outline })
  backward =
    regions.reversed().map(region => Region { ..region, outline: region.outline.reversed() })
  paths = roughen(regions, mixed).borders(3).map(border => border.points)
  others = roughen(backward, mixed).borders(3).map(border => border.points)
  expect others.size == paths.size and others.all(path => paths.has(path))
}

test "editing one end of a map leaves the other end alone" {
  var regions = cell_map(12, 1, 3)
  before = roughen(regions, wild).polygon(11, 4)
  _ = regions.remove(0)
  expect roughen(regions, wild).polygon(10, 4) == before
}

test "a slit is one border, which the outline passes along twice" {
  outline = ring([(0, 0), (10, 0), (10, 5), (4, 5), (10, 5), (10, 10), (0, 10)])
  map = roughen([Region { kind: 0, outline }], rough_inside, seed: 7)
  bend = Point { x: 7.073062509890174, y: 4.176479989835209 }
  expect map.borders(1).size == 6
  expect map.borders(1).filter(border => border.neighbor is not none)
    == [rugged.Border { region: 0, neighbor: 0, points: [point(4, 5), bend, point(10, 5)] }]
  expect map.polygon(0, 1).outline.count(p => p == bend) == 2
}

fn points_on_slanting_coast(landmark: Point) -> Int {
  land = Region {
    kind: 0,
    outline: ring([(0, 0), (10, 0), (13, 10), (0, 10)]),
    landmarks: [landmark],
  }

  sea = Region { kind: 1, outline: ring([(10, 0), (20, 5), (13, 10)]) }
  borders = roughen([land, sea], rough_inside, seed: 7).borders(8)
  [coast] = borders.filter(border => border.neighbor == 1) else panic("there's one coast")
  coast.points.size
}

// All three are on the coast as they're typed, but not as floats.
test "a landmark that's typed on a slanting coast may leave it straight, or be refused" {
  expect points_on_slanting_coast(Point { x: 10.6, y: 2.0 }) == 257
  expect points_on_slanting_coast(Point { x: 12.1, y: 7.0 }) == 2
  expect message_of(() => points_on_slanting_coast(Point { x: 10.3, y: 1.0 }))
    == "the landmark at (10.3, 1) isn't inside region 0"
}
