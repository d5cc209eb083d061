// Checks a map's polygons against the rules in NOTES.md, slowly and plainly. It uses none of the
// package's geometry, and gets its exact answers in another way.

import math
import rugged { Point, Polygon, Region, RoughMap, Window }
import ./shapes

// This is exact while the coordinates' products neither overflow nor underflow.
fn turn(a: Point, b: Point, c: Point) -> Int {
  area = math.exact_dot([a.x, -a.y, b.x, -b.y, c.x, -c.y], [b.y, b.x, c.y, c.x, a.y, a.x])
  if area > 0.0 { 1 } else if area < 0.0 { -1 } else { 0 }
}

data Piece { a: Point, b: Point }

fn Piece.west(self) -> F64 { min(@a.x, @b.x) }
fn Piece.east(self) -> F64 { max(@a.x, @b.x) }
fn Piece.south(self) -> F64 { min(@a.y, @b.y) }
fn Piece.north(self) -> F64 { max(@a.y, @b.y) }

fn Piece.has(self, p: Point) -> Bool {
  @west() <= p.x <= @east() and @south() <= p.y <= @north() and turn(@a, @b, p) == 0
}

fn Piece.has_inside(self, p: Point) -> Bool { p != @a and p != @b and @has(p) }

fn Piece.hits(self, other: Piece) -> Bool {
  if @north() < other.south() or other.north() < @south() { return false }
  crosses = turn(@a, @b, other.a) * turn(@a, @b, other.b) < 0
    and turn(other.a, other.b, @a) * turn(other.a, other.b, @b) < 0
  crosses or [other.a, other.b].any(p => @has_inside(p)) or [@a, @b].any(p => other.has_inside(p))
}

fn rings_of(polygon: Polygon) -> List<List<Point>> { [polygon.outline] + polygon.holes }

fn pieces_of(polygon: Polygon) -> List<Piece> {
  rings_of(polygon).flat_map(ring => {
    List.filled_by(ring.size, i => Piece { a: ring[i], b: ring[(i + 1) % ring.size] })
  })
}

type PointKey = (u64, u64)

fn key(p: Point) -> PointKey { (p.x.bits(), p.y.bits()) }

pub fn is_strictly_inside(p: Point, polygon: Polygon) -> Bool {
  pieces = pieces_of(polygon)
  crossings = pieces.count(piece => {
    (piece.a.y > p.y) != (piece.b.y > p.y) and (turn(piece.a, piece.b, p) > 0) == (piece.b.y > p.y)
  })

  crossings % 2 == 1 and not pieces.any(piece => piece.has(p))
}

// Says whether a point is inside a polygon, or on its rim.
pub fn holds(polygon: Polygon, p: Point) -> Bool {
  pieces_of(polygon).any(piece => piece.has(p)) or is_strictly_inside(p, polygon)
}

fn Piece.touches(self, window: Window) -> Bool {
  (low, high) = (window.low, window.high)
  if @east() < low.x or high.x < @west() or @north() < low.y or high.y < @south() { return false }
  corners = [low, Point { x: high.x, y: low.y }, high, Point { x: low.x, y: high.y }]
  corners.sum(corner => turn(@a, @b, corner)).abs() < 4
}

// Returns the ends of each of a line's pieces that touches a window, in order.
pub fn pieces_touching(window: Window, line: [Point]) -> List<(Point, Point)> {
  List
    .filled_by(line.size - 1, i => (line[i], line[i + 1]))
    .filter(((a, b)) => Piece { a, b }.touches(window))
}

pub fn sides_touching(window: Window, polygon: Polygon) -> List<(Point, Point)> {
  rings_of(polygon).flat_map(ring => pieces_touching(window, ring + [ring[0]]))
}

// Neighbors have the same pieces, which doesn't count as crossing.
pub fn has_crossing(polygons: [Polygon]) -> Bool {
  pieces = polygons.flat_map(pieces_of).sorted_by(piece => piece.west())
  for i, piece in pieces {
    for other in pieces[i + 1..] {
      if other.west() > piece.east() { break }
      if piece.hits(other) { return true }
    }
  }

  false
}

// Cuts a fine ring at a coarse one's points, which it has to pass through in order. Each stretch
// includes both of its ends.
fn stretches(coarse: [Point], fine: [Point]) -> List<List<Point>> {
  expect fine[0] == coarse[0]
  var found = List<List<Point>>(), current: List<Point> = [fine[0]]
  for p in fine[1..] + [fine[0]] {
    current.push(p)
    if p == coarse[(found.size + 1) % coarse.size] { found.push(replace(edit current, [p])) }
  }

  expect found.size == coarse.size and current.size == 1
  found
}

// Expects every ring to pass through the coarse one's points, and rings that shared a piece to
// share all that it has become. No new point may be in two stretches, or twice in one.
pub fn expect_refinement(coarse: [Polygon], fine: [Polygon]) {
  coarse_rings = coarse.flat_map(rings_of)
  fine_rings = fine.flat_map(rings_of)
  expect fine.map(polygon => polygon.holes.size) == coarse.map(polygon => polygon.holes.size)

  var drawn = Map<(PointKey, PointKey), List<Point>>()
  var used = Set.of(coarse_rings.join([]).map(key))
  for i, ring in coarse_rings {
    for stretch in stretches(ring, fine_rings[i]) {
      (start, end) = (key(stretch[0]), key(stretch[stretch.size - 1]))
      path = if start < end { stretch } else { stretch.reversed() }
      ends = (min(start, end), max(start, end))
      if drawn.get(ends) is some(earlier) {
        expect path == earlier
        continue
      }

      for p in path[1..path.size - 1] {
        expect not used.has(key(p))
        used.add(key(p))
      }

      drawn[ends] = path
    }
  }
}

// Returns the pieces that only one ring has, which are where the map's ground ends.
pub fn unshared_pieces(polygons: [Polygon]) -> List<(Point, Point)> {
  pieces = polygons.flat_map(pieces_of)
  var uses = Map<(PointKey, PointKey), Int>()
  for piece in pieces { uses.increment(piece.ends()) }
  pieces.filter(piece => uses.get(piece.ends()) == 1).map(piece => (piece.a, piece.b))
}

fn Piece.ends(self) -> (PointKey, PointKey) { (min(key(@a), key(@b)), max(key(@a), key(@b))) }

pub fn expect_landmarks_at_home(regions: [Region<Int>], polygons: [Polygon]) {
  for home, region in regions {
    for landmark in region.landmarks {
      for i, polygon in polygons { expect is_strictly_inside(landmark, polygon) == (i == home) }
    }
  }
}

// Judges each depth up to this one.
pub fn expect_rules(regions: [Region<Int>], map: RoughMap, depth: Size) {
  straight = map.polygons(0)
  var coarse = copy straight
  for level in 1..=depth {
    fine = map.polygons(level)
    expect_refinement(coarse, fine)
    expect not has_crossing(fine)
    expect_landmarks_at_home(regions, fine)
    coarse = fine
  }

  expect_refinement(straight, coarse)
}

test "the judge sees crossings, touches and strays" {
  square = Polygon { outline: shapes.rectangle(0, 0, 4, 4) }
  expect has_crossing([square, Polygon { outline: shapes.rectangle(2, 2, 6, 6) }])
  expect has_crossing([square, Polygon { outline: shapes.ring([(4, 2), (6, 0), (6, 4)]) }])
  expect not has_crossing([square, Polygon { outline: shapes.rectangle(4, 0, 8, 4) }])
  expect is_strictly_inside(shapes.point(1, 1), square)
  expect not [shapes.point(0, 1), shapes.point(-1, 1)].any(p => is_strictly_inside(p, square))
}
