// Tries drawing in a window, against the same map drawn with none.

import random
import rugged { Border, Point, Polygon, Region, RoughMap, Window, roughen }
import ./answers { polygons_at }
import ./awkward { awkward_regions }
import ./judge
import ./maps { first_bend, harbor, mixed, triangle, wild }
import ./model
import ./shapes { point, rectangle }

fn window_of(left: Int, bottom: Int, right: Int, top: Int) -> Window {
  Window { low: point(left, bottom), high: point(right, top) }
}

fn around(center: Point, margin: F64) -> Window {
  Window {
    low: center - Point { x: margin, y: margin },
    high: center + Point { x: margin, y: margin },
  }
}

fn regions_in(map: RoughMap, detail: F64, window: Window) -> List<Size> {
  map.polygons_at_detail(detail, window).map(shown => shown.region)
}

test "a window with no border in sight gives the region around it, or nothing" {
  inland = each(window_of(1, 4, 2, 6), window_of(3, 3, 3, 3))
  expect harbor().polygons_at_detail(0.01, inland)
    == [rugged.RegionPolygon { region: 0, polygon: Polygon { outline: rectangle(0, 0, 10, 10) } }]
  expect harbor().borders_at_detail(0.01, inland).is_empty()
  expect harbor().polygons_at_detail(0.01, window_of(30, 0, 40, 10)).is_empty()
  expect harbor().borders_at_detail(0.01, window_of(30, 0, 40, 10)).is_empty()
}

test "half of the harbor's coast is drawn in full, and the rest is left coarse" {
  (window, most) = each((window_of(5, 0, 15, 5), 1755), (window_of(5, 5, 15, 10), 1618))
  (whole, shown) = (polygons_at(harbor(), 0.01), harbor().polygons_at_detail(0.01, window))
  expect shown.map(one => one.region) == [0, 1] and shown[0].polygon.outline.size <= most
  for i, one in shown {
    expect judge.sides_touching(window, one.polygon) == judge.sides_touching(window, whole[i])
  }
}

test "a deep zoom only draws what's near" {
  window = around(first_bend, 0.5e-6)
  polygon = triangle().polygons_at_detail(1e-9, window)[0].polygon
  expect polygon.outline.size < 20_000 and polygon.outline.has(first_bend)
  expect judge.sides_touching(window, polygon).all(((a, b)) => (b - a).length() <= 1e-9)
}

// Floats are densest at the origin, so no edge can be bent more often than these.
test "a corner of the largest map can be drawn at the least detail there is" {
  outline = shapes.ring([(0, 0), (9, 1), (4, 7)]).map(corner => corner * 1e299)
  map = roughen([Region { kind: 0, outline }], wild)
  drawn = map.polygons_at_detail(F64.from_bits(1), window_of(0, 0, 0, 0))[0].polygon.outline
  expect drawn[0] == point(0, 0) and drawn[1].x.abs() < 1e-300
}

test "a window has to be finite, and the right way round" {
  number = each(F64.nan(), F64.infinity(), -F64.infinity())
  (bad, good) = (each(Point { x: number, y: 1.0 }, Point { x: 1.0, y: number }), point(1, 1))
  window = each(Window { low: bad, high: good }, Window { low: good, high: bad })
  expect harbor().polygons_at_detail(1.0, window) fails :bad_window
  expect harbor().borders_at_detail(1.0, window) fails :bad_window
  for inverted in [window_of(2, 0, 1, 5), window_of(0, 2, 5, 1)] {
    expect harbor().polygons_at_detail(1.0, inverted) fails :inverted_window
    expect harbor().borders_at_detail(1.0, inverted) fails :inverted_window
  }
}

test "a window may be as large as floats allow, and a map may be empty" {
  all = around(point(0, 0), F64.max_value())
  expect harbor().polygons_at_detail(0.5, all) == harbor().polygons_at_detail(0.5)
  expect harbor().borders_at_detail(0.5, all) == harbor().borders_at_detail(0.5)
  expect roughen(List<Region<Int>>(), wild).polygons_at_detail(0.5, all).is_empty()
}

// Many of these have a side through a corner or a bend of the map, and some have no width or
// height.
fn random_window(bends: [Point], edit rng: random.Rng) -> Window {
  anchor = match rng.below(3) {
    0 => bends[rng.below(bends.size)]
    1 => point(rng.below(16) - 1, rng.below(16) - 1) * 0.5
    else => Point { x: rng.float(), y: rng.float() } * 7.0
  }

  sizes = [0.0, 0.0, 0.05, 0.5, 2.0]
  Window {
    low: anchor - Point { x: sizes[rng.below(4)], y: sizes[rng.below(4)] },
    high: anchor + Point { x: sizes[rng.below(5)], y: sizes[rng.below(5)] },
  }
}

fn reach_meets(window: Window, a: Point, b: Point, roughness: F64) -> Bool {
  margin = (b - a).length() * roughness / 2.0
  min(a.x, b.x) - margin <= window.high.x
    and min(a.y, b.y) - margin <= window.high.y
    and max(a.x, b.x) + margin >= window.low.x
    and max(a.y, b.y) + margin >= window.low.y
}

fn roughness_of(border: Border, regions: [Region<Int>]) -> F64 {
  mixed(regions[border.region].kind, border.neighbor.map(other => regions[other].kind))
}

fn is_in_reach(window: Window, straight: Border, regions: [Region<Int>]) -> Bool {
  reach_meets(window, straight.points[0], straight.points[1], roughness_of(straight, regions))
}

test "a window gives the borders that show, bent only where their reach meets it" {
  (seed, detail) = (each(0..9), 0.3)
  regions = awkward_regions(seed)
  map = roughen(regions, mixed, seed, places: each(none, 0, 1))
  (whole, lines) = (map.borders_at_detail(detail), model.lines_by_depth(map))
  var rng = random.new(seed)
  for _ in 0..40 {
    window = random_window(whole.flat_map(border => border.points), edit rng)
    var rest = map.borders_at_detail(detail, window).reversed()
    for i, straight in map.borders(0) {
      (start, end) = (straight.points[0], straight.points[1])
      points = [start] + model.points_after(lines[i], start, end, (a, b) => {
        (b - a).length() > detail and reach_meets(window, a, b, roughness_of(straight, regions))
      })

      in_sight = judge.pieces_touching(window, whole[i].points)
      if rest.last() == Border { ..straight, points } {
        _ = rest.pop()
        expect is_in_reach(window, straight, regions)
        expect judge.pieces_touching(window, points) == in_sight
      } else {
        expect in_sight.is_empty()
      }
    }

    expect rest.is_empty()
  }
}

test "a window gives the regions that show, and they look as they do with no window" {
  (seed, detail) = (each(0..9), each(1.0, 0.2))
  regions = awkward_regions(seed)
  map = roughen(regions, mixed, seed, places: each(none, 0, 1))
  (whole, straight) = (polygons_at(map, detail), map.borders(0))
  var rng = random.new(seed)
  for _ in 0..40 {
    window = random_window(whole.flat_map(polygon => polygon.outline), edit rng)
    var rest = map.polygons_at_detail(detail, window).reversed()
    for i, polygon in whole {
      (in_sight, has_corner) =
        (judge.sides_touching(window, polygon), judge.holds(polygon, window.low))
      if rest.last() is some(shown) and shown.region == i {
        expect judge.sides_touching(window, shown.polygon) == in_sight
        expect judge.holds(shown.polygon, window.low) == has_corner
        expect has_corner or straight.any(border => {
          (border.region == i or border.neighbor == i) and is_in_reach(window, border, regions)
        })

        _ = rest.pop()
      } else {
        expect in_sight.is_empty() and not has_corner
      }
    }

    expect rest.is_empty()
  }
}

test "the rules hold in every window, and a finer view of a wider one keeps its points" {
  seed = each(0..9)
  regions = awkward_regions(seed)
  map = roughen(regions, mixed, seed, places: each(none, 0, 1))
  straight = map.polygons(0)
  var rng = random.new(seed)
  for _ in 0..8 {
    var window = random_window(straight.flat_map(polygon => polygon.outline), edit rng)
    var coarse = List<rugged.RegionPolygon>()
    for detail in [1.0, 0.3, 0.1] {
      fine = map.polygons_at_detail(detail, window)
      kept = fine.filter(shown => coarse.any(before => before.region == shown.region))
      judge.expect_refinement(coarse.map(shown => shown.polygon), kept.map(shown => shown.polygon))

      polygons = fine.map(shown => shown.polygon)
      judge.expect_refinement(fine.map(shown => straight[shown.region]), polygons)
      expect not judge.has_crossing(polygons)
      judge.expect_landmarks_at_home(fine.map(shown => regions[shown.region]), polygons)
      coarse = fine
      window.high += Point { x: 0.3, y: 0.0 } * F64(rng.below(2))
    }
  }
}

test "a long edge is left out of a window that other regions keep it from" {
  (island, lake) = (rectangle(10, 10, 90, 90), rectangle(20, 20, 30, 30))
  regions: List<Region<Int>> = [
    Region { kind: 0, outline: rectangle(0, 0, 100, 100), holes: [island] },
    Region { kind: 1, outline: island, holes: [lake] },
    Region { kind: 2, outline: lake },
  ]

  expect regions_in(roughen(regions, wild), 1.0, window_of(24, 24, 26, 26)) == [1, 2]
}
