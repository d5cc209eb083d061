// Tries maps whose bends are rounded to a number of decimal places.

import random
import rugged { Point, Polygon, Region, RoughMap, Window, roughen }
import ./answers { message_of, polygons_at }
import ./awkward { with_close_landmarks }
import ./judge { expect_rules }
import ./maps { cell_map, first_bend, harbor, moved, triangle, wild }
import ./shapes { point, rectangle, ring }

fn points_as_text(points: [Point]) -> Text { points.map(p => "({p.x},{p.y})").join(" ") }

fn triangle_at_depth_1(places: Int) -> Text {
  points_as_text(triangle(places).polygons(1)[0].outline)
}

test triangle_at_depth_1 {
  2 => "(0,0) (4.87,1.04) (8,0) (8.17,4.24) (4,6) (1.33,4.24)"
  0 => "(0,0) (5,1) (8,0) (8,4) (4,6) (1,4)"
}

expect triangle().polygon(0, 1).outline[1] == first_bend

test "negative coordinates are rounded too" {
  outline = ring([(0, 0), (-8, 0), (-4, -6)])
  map = roughen([Region { kind: 0, outline }], (_, _) => 0.9, seed: 7, places: 2)
  expect points_as_text(map.polygon(0, 1).outline)
    == "(0,0) (-3.64,1.63) (-8,0) (-7.3,-3.13) (-4,-6) (-0.99,-3.31)"
}

// This goes by the digits that a number prints as.
fn is_short(p: Point, places: Int) -> Bool {
  [p.x, p.y].all(number => {
    is_minus_zero = number == 0.0 and number.bits() != 0
    number.decimal_digits() is some((_, exponent)) and exponent >= -places and not is_minus_zero
  })
}

test "six places hardly move the triangle's bends" {
  (short, long) = (triangle(6).polygon(0, 4).outline, triangle().polygon(0, 4).outline)
  expect short.size == 48
  for i, p in short { expect is_short(p, 6) and (p - long[i]).length() <= 0.0001 }
}

test "the harbor's coast is rounded, and its straight borders stay straight" {
  rough = harbor(2).borders(1).filter(border => border.points.size > 2)
  expect rough.map(border => (border.region, border.neighbor)) == [(0, 1)]
  expect points_as_text(rough[0].points) == "(10,0) (11.99,5.1) (10,10)"
}

test "details, windows and clicks use the rounded bends" {
  window: Window? = each(none, Window { low: point(4, 0), high: point(6, 2) })
  expect triangle(0).polygons_at_detail(7.5, window).map(shown => shown.polygon)
    == [Polygon { outline: ring([(0, 0), (5, 1), (8, 0), (4, 6)]) }]

  click = Point { x: 4.87, y: 1.02 }
  expect triangle(0).region_at_detail(click, 7.5) == 0
  expect triangle(0).region_at_depth(click, 1) == 0
  expect triangle().region_at_detail(click, 7.5) is none
  expect triangle().region_at_depth(click, 1) is none
}

expect triangle(each(0..=9)) succeeds
expect triangle(each(10, -1, Int.max_value(), Int.min_value())) fails rugged.Problem.bad_places

test "bad places are refused with the reason, even for an empty map" {
  expect message_of(() => roughen(List<Region<Int>>(), wild, places: 10))
    == "the number of decimal places has to be from 0 to 9"
}

fn bends_at_depth(map: RoughMap, depth: Size) -> List<Point> {
  map.borders(depth).flat_map(border => border.points[1..border.points.size - 1])
}

// These maps are a few or a few dozen last places wide, and have the origin in their midst.
test "rounded bends keep the rules, and have no more than their places" {
  (seed, places, size) = (each(0..9), each(0, 2, 9), each(2.0, 16.0))
  var rng = random.new(seed)
  shapes = if seed % 2 == 0 { cell_map(3, 3, seed) } else { narrow_wedges() }
  regions = moved(shapes, p => (p - point(1, 1)) * size * F64(10).powi(-places))
    .map(region => with_close_landmarks(region, edit rng))

  map = roughen(regions, wild, seed, places: places)
  expect map.polygons(0) == roughen(regions, wild, seed).polygons(0)
  expect_rules(regions, map, 5)
  bends = bends_at_depth(map, 5)
  expect not bends.is_empty() and bends.all(bend => is_short(bend, places))
}

fn narrow_wedges() -> List<Region<Int>> {
  List.filled_by(6, i => Region { kind: Int(i), outline: ring([(0, 0), (9, i), (9, i + 1)]) })
}

test "another bend is tried where rounding would lose a landmark" {
  outline: List<Point> = [Point { x: 0.0, y: 0.4 }, Point { x: 8.0, y: 0.4 }, point(4, 6)]
  region = Region { kind: 0, outline, landmarks: [Point { x: 4.0, y: 0.9 }] }
  unrounded = roughen([region], (_, _) => 0.9, seed: 5).polygon(0, 1).outline[1]
  expect (unrounded.x.round(), unrounded.y.round()) == (4.0, 1.0)

  map = roughen([region], (_, _) => 0.9, seed: 5, places: 0)
  expect map.polygon(0, 1).outline[1] == point(4, 0)
  expect_rules([region], map, 4)
}

test "a border with no whole number in its room stays straight" {
  stripes = List.filled_by(3, i => Region { kind: Int(i), outline: rectangle(0, i, 500, i + 1) })
  regions = moved(stripes, p => (p + point(0, 2)) * 0.125)
  map = roughen(regions, wild, each(0..10), places: 0)
  expect_rules(regions, map, 6)
  expect map.polygon(1, 6).outline == regions[1].outline and map.polygon(0, 6).outline.size > 4
}

test "a bend isn't rounded out of its edge's reach" {
  outline = rectangle(0, 0, 8, 8).map(corner => corner + Point { x: 0.5, y: 0.5 })
  map = roughen([Region { kind: 0, outline }], (_, _) => 0.1, each(0..10), places: 0)
  expect map.polygon(0, 3).outline == outline
}

test "bending stops when the places run out, whatever the depth or the detail" {
  map = triangle(each(0, 1, 2))
  expect map.polygons(Size.largest()) == map.polygons(30)
  expect polygons_at(map, F64.from_bits(1)) == map.polygons(30)
}

// The coast runs from `south` to `north`, with land to the west, and it's the only rough border.
fn coast_between(south: Point, north: Point, landmark: Point) -> List<Region<Int>> {
  outline: List<Point> = [point(0, 0), south, north, Point { x: 0.0, y: north.y }]
  [
    Region { kind: 0, outline, landmarks: [landmark] },
    Region { kind: 1, outline: [south, Point { x: 2.0 * north.y, y: 0.5 * north.y }, north] },
  ]
}

fn in_whole_numbers(regions: [Region<Int>], roughness: F64, seed: Int) -> RoughMap {
  roughen(regions, (_, other) => if other is none { 0.0 } else { roughness }, seed, places: 0)
}

const long_coast = coast_between(point(1000, 0), point(1001, 1000), point(1000, 500))

test "a coast with a landmark just behind it bends, whatever the seed" {
  short_coast = coast_between(Point { x: 10.1, y: 0.0 }, Point { x: 10.1, y: 10.0 }, point(10, 5))
  (regions, roughness) = each((long_coast, 0.3), (short_coast, 0.9))
  for seed in 0..1000 {
    map = in_whole_numbers(regions, roughness, seed)
    bends = bends_at_depth(map, 1)
    expect bends.size == 1 and is_short(bends[0], 0)
    expect_rules(regions, map, 1)
  }
}

test "a long coast wanders, even if its first bend is slight" {
  expect bends_at_depth(in_whole_numbers(long_coast, 0.3, seed: 2), 1) == [point(1102, 572)]
  expect bends_at_depth(in_whole_numbers(long_coast, 0.3, seed: 525), 8)
    .any(bend => bend.x > 1010.0)
}

test "the harbor's coast never has all of its bends rounded onto its straight line" {
  regions = coast_between(point(10, 0), point(10, 10), Point { x: 9.9, y: 5.0 })
  for seed in 0..1000 {
    expect bends_at_depth(in_whole_numbers(regions, 0.9, seed), 2).any(bend => bend.x != 10.0)
  }
}
