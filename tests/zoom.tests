// Tries drawing at a detail, against a plain model that only knows what each depth draws.

import rugged { Point, Polygon, Region, RoughMap, roughen }
import ./answers { polygons_at }
import ./awkward { awkward_regions }
import ./judge
import ./maps { first_bend, harbor, mixed, second_bend, triangle, wild }
import ./model
import ./shapes { point, rectangle, ring }

test "the triangle is bent until its pieces are no longer than the detail" {
  map = triangle()
  expect polygons_at(map, 8.0) == [Polygon { outline: ring([(0, 0), (8, 0), (4, 6)]) }]
  expect polygons_at(map, 4.0)[0].outline.size == 10
  expect polygons_at(map, 0.1)[0].outline.size == 565
  expect map.borders_at_detail(4.0)[0].points == [point(0, 0), second_bend, first_bend, point(8, 0)]
}

fn harbor_sizes(detail: F64) -> List<Int> {
  polygons_at(harbor(), detail).map(polygon => polygon.outline.size)
}

test harbor_sizes {
  10.0 => [4, 3]
  0.5  => [44, 43]
  0.01 => [3311, 3310]
}

test "a slanting piece that's exactly as long as the detail is left" {
  for m in 2..25 {
    for n in 1..m {
      (width, height, length) = (m * m - n * n, 2 * m * n, F64(m * m + n * n))
      outline = ring([(0, 0), (width, 0), (width, height)])
      map = roughen([Region { kind: 0, outline }], wild)
      expect polygons_at(map, length)[0].outline == outline
      expect polygons_at(map, F64.from_bits(length.bits() - 1))[0].outline.size == 4
    }
  }
}

test "a detail has to be a finite number above 0" {
  detail = each(0.0, -0.0, -1.0, F64.infinity(), F64.nan())
  expect harbor().polygons_at_detail(detail) fails :bad_detail
  expect harbor().borders_at_detail(detail) fails :bad_detail
  expect harbor().region_at_detail(point(1, 1), detail) fails :bad_detail
}

test "a border is bent where depth bends it, while its pieces are longer than the detail" {
  seed = each(0..9)
  map = roughen(awkward_regions(seed), mixed, seed, places: each(none, 0, 1))
  (straight, lines) = (map.borders(0), model.lines_by_depth(map))
  for detail in [9.0, 1.0, 0.3] {
    expect map.borders_at_detail(detail) == List.filled_by(straight.size, i => {
      (start, end) = (straight[i].points[0], straight[i].points[1])
      rest = model.points_after(lines[i], start, end, (a, b) => (b - a).length() > detail)
      rugged.Border { ..straight[i], points: [start] + rest }
    })
  }
}

test "the rules hold at every detail" {
  seed = each(0..9)
  regions = awkward_regions(seed)
  map = roughen(regions, mixed, seed, places: each(none, 0, 1))
  var coarse = map.polygons(0)
  for detail in [4.0, 1.0, 0.4, 0.1] {
    expect map.polygons_at_detail(detail).map(shown => shown.region)
      == List.filled_by(regions.size, i => Size(i))
    fine = polygons_at(map, detail)
    judge.expect_refinement(coarse, fine)
    expect not judge.has_crossing(fine)
    judge.expect_landmarks_at_home(regions, fine)
    coarse = fine
  }
}

test "at the least detail there is, bending stops when the floats run out" {
  far = Point { x: 1e15, y: 1e15 }  // Floats are an eighth apart here.
  outline = ring([(0, 0), (9, 1), (4, 7)]).map(corner => corner + far)
  map = roughen([Region { kind: 0, outline }], wild, each(0..5), tolerance: 0.0)
  expect polygons_at(map, F64.from_bits(1)) == map.polygons(99)
}
