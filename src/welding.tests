import math { tau }
import random
import ../tests/shapes { float_ring }

// Each ring is the outline of a region of its own.
fn weld_outlines(outlines: [List<Point>], tolerance: F64) -> List<List<Point>> {
  weld(outlines.map(outline => Polygon { outline }), tolerance).map(polygon => polygon.outline)
}

test "repeated corners are dropped, including one that closes the ring" {
  given = float_ring([(0.0, 0.0), (1.0, 0.0), (1.0, 0.0), (0.0, 1.0), (-0.0, 0.0)])
  expect weld_outlines([given], 0.0) == [float_ring([(0.0, 0.0), (1.0, 0.0), (0.0, 1.0)])]
  expect weld_outlines([[], float_ring([(1.0, 1.0)])], 0.0).all(points => points.is_empty())
}

test "corners within the tolerance become the first of them" {
  first = float_ring([(0.0, 0.0), (0.3, 0.0), (0.0, 1.0)])
  second = float_ring([(0.1 + 0.2, 0.0), (1.0, 1.0), (0.0, 1.0)])
  expect weld_outlines([first, second], 1e-12)
    == [first, float_ring([(0.3, 0.0), (1.0, 1.0), (0.0, 1.0)])]
  expect weld_outlines([first, second], 0.0) == [first, second]
}

test "an edge gains the corners that are on it, in its own direction" {
  large = float_ring([(0.0, 0.0), (3.0, 3.0), (0.0, 3.0)])
  small = float_ring([(1.0, 1.0), (2.0, 1.0), (2.0, 2.0)])
  expected = float_ring([(0.0, 0.0), (1.0, 1.0), (2.0, 2.0), (3.0, 3.0), (0.0, 3.0)])
  expect weld_outlines([large, small], 0.0) == [expected, small]
  expect weld_outlines([large.reversed(), small], 0.0) == [expected.reversed(), small]
}

test "an edge gains a corner that only misses it by rounding" {
  large = float_ring([(0.0, 0.0), (3.0, 1.0), (0.0, 1.0)])
  small = float_ring([(0.0, 0.0), (1.0, 0.0), (1.0, 1.0 / 3.0)])
  expect weld_outlines([large, small], 1e-12)[0] == [large[0], small[2], large[1], large[2]]
  expect weld_outlines([large, small], 0.0)[0] == large
}

test "two copies of a corner stay together, though only one is in range of an earlier corner" {
  earlier = float_ring([(0.0, 0.0), (-9.0, 9.0), (-9.0, -9.0)])
  north = float_ring([(0.99, 0.0), (20.0, 0.0), (9.0, 9.0)])
  south = float_ring([(1.01, 0.0), (9.0, -9.0), (20.0, 0.0)])
  welded = weld_outlines(each([earlier, north, south], [earlier, south, north]), 1.0)
  expect welded[0] == earlier and welded[1][0] == south[0] and welded[2][0] == south[0]
}

test "two copies of a corner stay together, though they're halfway between two others" {
  west = float_ring([(-0.8, 0.0), (-9.0, 1.0), (-9.0, -1.0)])
  east = float_ring([(0.8, 0.0), (9.0, -1.0), (9.0, 1.0)])
  first = float_ring([(-0.01, 0.0), (0.0, 9.0), (-2.0, 9.0)])
  second = float_ring([(0.01, 0.0), (2.0, 9.0), (0.0, 9.0)])
  welded = weld_outlines([west, east, first, second], 1.0)
  expect welded[2][0] == west[0] and welded[3][0] == west[0]
}

test "the tolerance is a distance, from a corner or from an edge" {
  large = float_ring([(0.0, 0.0), (40.0, 30.0), (0.0, 30.0)])
  (scale, is_near) = each((0.99, true), (1.01, false))
  off_corner = Point { x: -3.0, y: -4.0 } * scale
  off_edge = Point { x: 20.0, y: 15.0 } + Point { x: 3.0, y: -4.0 } * scale
  small: List<Point> = [off_corner, Point { x: 20.0, y: -20.0 }, off_edge]
  welded = weld_outlines([large, small], 5.0)
  expect welded[0].has(off_edge) == is_near
  expect welded[1][0] == if is_near { large[0] } else { off_corner }
}

test "a third corner is gained by both rings or neither, though only one ring's edge is moved" {
  straight = float_ring([(20.0, 20.0), (0.0, 0.0), (40.0, 0.0)])
  bent = float_ring([(20.0, -20.0), (0.0, 0.0), (20.0, 0.0), (40.0, 0.0)])
  welded =
    weld_outlines([float_ring([(20.0, -0.8)]), float_ring([(10.0, 0.8)]), straight, bent], 1.0)
  expect welded[each(2, 3)][1..] == float_ring([(0.0, 0.0), (20.0, -0.8), (40.0, 0.0)])
}

test "a third corner is gained by both rings, though it only touches one ring's edge" {
  magnets = [float_ring([(0.0, -0.9)]), float_ring([(40.0, -0.9)])]
  upper = float_ring([(20.0, 20.0), (0.0, 0.05), (40.0, 0.05)])
  lower = float_ring([(20.0, -20.0), (0.0, -0.05), (40.0, -0.05)])
  welded = weld_outlines(magnets + [float_ring([(20.0, 0.15)]), upper, lower], 1.0)
  expect welded[each(3, 4)][1..] == float_ring([(0.0, -0.9), (20.0, 0.15), (40.0, -0.9)])
}

test "the two sides of a slit still gain each other's corners" {
  given = float_ring([
    (0.0, 0.0),
    (10.0, each(-0.1, 0.1)),
    (20.0, 0.0),
    (0.0, 0.0),
    (50.0, -50.0),
    (50.0, 50.0),
  ])
  expect weld_outlines([given], 1.0) == [given[..3] + [given[1]] + given[3..]]
}

fn random_offset(edit rng: random.Rng, length: F64) -> Point {
  angle = tau * rng.float()
  Point { x: angle.cos(), y: angle.sin() } * length
}

test "rings that run along each other agree, wherever their corners are moved" (seed: Int) {
  var rng = random.new(seed)
  stride = random_offset(edit rng, 10.0)
  aside = plane.turned_right(stride) * 5.0
  var left: List<Point> = [stride - aside], right: List<Point> = [stride + aside]
  var magnets = List<List<Point>>()
  for i in 0..=6 {
    // Both rings have the border's ends, and either may have a corner between them.
    (corner, is_end) = (stride * F64(i), i is 0 | 6)
    if is_end or rng.chance(0.5) { left.push(corner + random_offset(edit rng, 0.05)) }
    if is_end or rng.chance(0.5) { right.push(corner + random_offset(edit rng, 0.05)) }
    if rng.chance(0.7) { magnets.push([corner + random_offset(edit rng, 0.9)]) }
  }

  [.., one, other] = weld_outlines(magnets + [left, right], 1.0) else panic("no ring is dropped")
  expect one[1..] == other[1..]
}
