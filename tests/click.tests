// Tries asking which region a point is in, against a search of the whole map's polygons.

import random
import rugged { Point, Polygon, Region, RoughMap, roughen }
import ./answers { polygons_at }
import ./awkward { awkward_regions }
import ./judge
import ./maps { first_bend, harbor, mixed, moved, triangle, wild }
import ./shapes { point, rectangle, ring }

test "a bend can take a point out of the triangle" {
  (map, click) = (triangle(), Point { x: 4.9, y: 0.5 })
  expect map.region_at_depth(click, 0) == 0 and map.region_at_detail(click, 8.0) == 0
  expect map.region_at_depth(click, 1) is none and map.region_at_detail(click, 4.0) is none
}

test "the harbor, a shared corner, the sea's tip and the outside are named at each detail" {
  (map, detail) = (harbor(), each(10.0, 0.5, 0.01))
  expect map.region_at_detail(Point { x: 9.9, y: 5.0 }, detail) == 0
  expect map.region_at_detail(point(10, 0), detail) == 0
  expect map.region_at_detail(point(20, 5), detail) == 1
  expect map.region_at_detail(point(-1, 5), detail) is none
}

expect harbor().region_at_detail(point(11, 5), 0.01) == 0
expect harbor().region_at_detail(point(12, 5), 0.01) == 1

test "a bend is on its border, however fine the detail or great the depth" {
  expect triangle().region_at_detail(first_bend, each(1e-9, F64.from_bits(1))) == 0
  expect triangle().region_at_depth(first_bend, Size.largest()) == 0
}

test "a point has to be finite, but may be as far off as floats allow" {
  number = each(F64.nan(), F64.infinity(), -F64.infinity())
  bad = each(Point { x: number, y: 0.0 }, Point { x: 0.0, y: number })
  expect harbor().region_at_depth(bad, 3) fails :bad_point
  expect harbor().region_at_detail(bad, 0.5) fails :bad_point
  expect harbor().region_at_detail(Point { x: F64.max_value(), y: 5.0 }, 0.5) is none
}

expect roughen(List<Region<Int>>(), wild).region_at_depth(point(0, 0), 3) is none

// These are corners and bends, their nearest floats, points on pieces or level with their ends, and
// points that the borders may have swept past.
fn hard_clicks(map: RoughMap, polygons: [Polygon], edit rng: random.Rng) -> List<Point> {
  var clicks = List<Point>()
  for drawn in [map.polygons(0), copy polygons] {
    rings = drawn.flat_map(polygon => [polygon.outline] + polygon.holes)
    for _ in 0..25 {
      corners = rings[rng.below(rings.size)]
      i = rng.below(corners.size)
      (from, to) = (corners[i], corners[(i + 1) % corners.size])
      aside = Point { x: rng.float() - 0.5, y: rng.float() - 0.5 } * (to - from).length()
      middle = (from + to) * 0.5
      clicks.extend([from, middle, middle + aside * 0.5, Point { ..from, x: from.x + aside.x }])
      clicks.extend([from * (1.0 + F64.epsilon()), from * (1.0 - F64.epsilon())])
    }
  }

  clicks
}

fn expect_clicks(map: RoughMap, depth: Size, detail: F64, seed: Int) {
  var rng = random.new(seed)
  (deep, fine) = (map.polygons(depth), polygons_at(map, detail))
  for click in hard_clicks(map, deep, edit rng) {
    expect map.region_at_depth(click, depth) == deep.find_where(one => judge.holds(one, click))
  }

  for click in hard_clicks(map, fine, edit rng) {
    expect map.region_at_detail(click, detail) == fine.find_where(one => judge.holds(one, click))
  }
}

test "a click names the first region whose polygon holds it" {
  seed = each(0..12)
  (depth, detail) = each((0, 2.0), (1, 0.7), (4, 0.2))
  map = roughen(awkward_regions(seed), mixed, seed, places: each(none, 0, 1))
  expect_clicks(map, depth, detail, seed)
}

test "a click names the right one of many long stripes, or the gap between them" {
  seed = each(0..4)
  regions = List.filled_by(12, i => {
    (foot, head) = (3 * i, 3 * i + 2 + i % 2)
    Region { kind: Int(i), outline: ring([(foot, 0), (head, 0), (head + 50, 70), (foot + 50, 70)]) }
  })

  expect_clicks(roughen(regions, wild, seed, places: each(none, 0)), 4, 5.0, seed)
}

// Floats are an eighth apart here, so many clicks are exactly on a piece or on a fence.
test "every float of a small map is named rightly" {
  far = Point { x: 1e15, y: 1e15 }
  corners = [ring([(0, 0), (4, 1), (2, 3)]), ring([(4, 1), (5, 4), (2, 3)]), rectangle(0, 3, 2, 4)]
  near = List.filled_by(3, i => Region { kind: Int(i), outline: corners[i] })
  map = roughen(moved(near, p => p + far), wild, each(0..4), tolerance: 0.0)
  polygons = map.polygons(9)
  for x in -4..44 {
    for y in -4..36 {
      click = far + point(x, y) * 0.125
      expect map.region_at_depth(click, 9) == polygons.find_where(one => judge.holds(one, click))
    }
  }
}
