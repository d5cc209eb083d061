// Tries drawing at a detail, against a plain model that only knows what each depth draws.

import rugged { Point, Polygon, Region, RoughMap, roughen }
import ./judge
import ./rules
import ./shapes { point, rectangle, ring }

pub fn triangle(places: Int? = none) -> RoughMap {
  outline = ring([(0, 0), (8, 0), (4, 6)])
  roughen([Region { kind: 0, outline }], (_, _) => 0.9, seed: 7, places: places)
}

// This is README's example.
pub fn harbor(places: Int? = none) -> RoughMap {
  land = Region { kind: 0, outline: rectangle(0, 0, 10, 10), landmarks: [Point { x: 9.9, y: 5.0 }] }
  sea = Region { kind: 1, outline: ring([(10, 0), (20, 5), (10, 10)]) }
  roughen([land, sea], (_, other) => if other is none { 0.0 } else { 0.9 }, seed: 7, places: places)
}

pub fn polygons_at(map: RoughMap, detail: F64) -> List<Polygon> {
  map.polygons_at_detail(detail).map(shown => shown.polygon)
}

test "the triangle is bent until its pieces are no longer than the detail" {
  map = triangle()
  expect polygons_at(map, 8.0) == [Polygon { outline: ring([(0, 0), (8, 0), (4, 6)]) }]
  expect polygons_at(map, 4.0)[0].outline.size == 10
  expect polygons_at(map, 0.1)[0].outline.size == 565
  expect map.borders_at_detail(4.0)[0].points.map(p => (p.x, p.y)) == [
    (0.0, 0.0),
    (3.0784690295751878, -0.027562291914417725),
    (4.86794737570786, 1.0409166898554363),
    (8.0, 0.0),
  ]
}

fn harbor_sizes(detail: F64) -> List<Int> {
  polygons_at(harbor(), detail).map(polygon => polygon.outline.size)
}

test harbor_sizes {
  10.0 => [4, 3]
  0.5  => [44, 43]
  0.01 => [3311, 3310]
}

test "a slanting piece that's exactly as long as the detail is left" {
  for m in 2..25 {
    for n in 1..m {
      (width, height, length) = (m * m - n * n, 2 * m * n, F64(m * m + n * n))
      outline = ring([(0, 0), (width, 0), (width, height)])
      map = roughen([Region { kind: 0, outline }], rules.wild)
      expect polygons_at(map, length)[0].outline == outline
      expect polygons_at(map, F64.from_bits(length.bits() - 1))[0].outline.size == 4
    }
  }
}

test "a detail has to be a finite number above 0" {
  detail = each(0.0, -0.0, -1.0, F64.infinity(), F64.nan())
  expect harbor().polygons_at_detail(detail) fails :bad_detail
  expect harbor().borders_at_detail(detail) fails :bad_detail
  expect harbor().region_at_detail(point(1, 1), detail) fails :bad_detail
}

// Each of these has straight borders among its rough ones, and landmarks or islands beside them.
pub fn awkward_regions(seed: Int) -> List<Region<Int>> {
  match seed.floor_mod(3) {
    0 => rules.cell_map(3, 3, seed)
    1 => rules.scattered_triangles(seed)
    else => lakeland()
  }
}

// A land has a lake with an island in it, a hole that nothing fills, and a slit.
fn lakeland() -> List<Region<Int>> {
  (lake, island) = (rectangle(1, 1, 4, 5), ring([(2, 2), (2, 3), (3, 3)]))
  outline = ring([(0, 0), (7, 0), (7, 4), (5, 4), (7, 4), (7, 7), (0, 7)])
  [
    Region { kind: 3, outline: island },
    Region { kind: 1, outline, holes: [lake, rectangle(5, 1, 6, 2)], landmarks: [point(5, 3)] },
    Region { kind: 2, outline: lake.reversed(), holes: [island] },
  ]
}

// The model panics if a detail needs more depth than this.
const model_depth = 9

// For each border, returns its line at each depth.
pub fn lines_by_depth(map: RoughMap) -> List<List<List<Point>>> {
  drawn = List.filled_by(model_depth + 1, depth => map.borders(depth))
  List.filled_by(drawn[0].size, i => drawn.map(borders => borders[i].points))
}

// Returns the points after `from`, up to `to`. The two are next to each other in the first line.
pub fn model(
  lines: [List<Point>],
  from: Point,
  to: Point,
  is_bent: fn(Point, Point) -> Bool,
) -> List<Point> {
  if not is_bent(from, to) { return [to] }
  bend = lines[1][(lines[1].find(from) else panic("depth keeps its points")) + 1]
  if bend == to { return [to] }
  model(lines[1..], from, bend, is_bent) + model(lines[1..], bend, to, is_bent)
}

test "a border is bent where depth bends it, while its pieces are longer than the detail" {
  seed = each(0..9)
  map = roughen(awkward_regions(seed), rules.roughness, seed, places: each(none, 0, 1))
  (straight, lines) = (map.borders(0), lines_by_depth(map))
  for detail in [9.0, 1.0, 0.3] {
    expect map.borders_at_detail(detail) == List.filled_by(straight.size, i => {
      (start, end) = (straight[i].points[0], straight[i].points[1])
      rest = model(lines[i], start, end, (a, b) => (b - a).length() > detail)
      rugged.Border { ..straight[i], points: [start] + rest }
    })
  }
}

test "the rules hold at every detail" {
  seed = each(0..9)
  regions = awkward_regions(seed)
  map = roughen(regions, rules.roughness, seed, places: each(none, 0, 1))
  var coarse = map.polygons(0)
  for detail in [4.0, 1.0, 0.4, 0.1] {
    expect map.polygons_at_detail(detail).map(shown => shown.region)
      == List.filled_by(regions.size, i => Size(i))
    fine = polygons_at(map, detail)
    judge.expect_refinement(coarse, fine)
    expect not judge.has_crossing(fine)
    judge.expect_landmarks_at_home(regions, fine)
    coarse = fine
  }
}

test "at the least detail there is, bending stops when the floats run out" {
  far = Point { x: 1e15, y: 1e15 }  // Floats are an eighth apart here.
  outline = ring([(0, 0), (9, 1), (4, 7)]).map(corner => corner + far)
  map = roughen([Region { kind: 0, outline }], rules.wild, each(0..5), tolerance: 0.0)
  expect polygons_at(map, F64.from_bits(1)) == map.polygons(99)
}
