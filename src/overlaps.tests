import math { tau }
import random
import rugged { Region, roughen }
import ../tests/shapes { point, rectangle, ring }
import ./plane { Point }
import ./rings { edges_of }

fn check(polygons: [Polygon]) {
  regions =
    polygons.map(polygon => Region { kind: 0, outline: polygon.outline, holes: polygon.holes })
  _ = roughen(regions, (_, _) => 0.0, tolerance: 0.0)
}

const square = rectangle(0, 0, 10, 10)

test "a region that's partly or wholly inside another is refused" {
  intruder = each(
    rectangle(5, 5, 15, 15),
    rectangle(2, 2, 8, 8),
    ring([(0, 0), (5, 2), (2, 5)]),
    ring([(5, 0), (10, 5), (5, 10), (0, 5)]),
    ring([(0, 0), (10, 10), (20, -10)]),
  )

  expect check([Polygon { outline: square }, Polygon { outline: intruder }]) fails :overlap(0, 1, _)
}

test "an outline that crosses itself is refused, even at a corner" {
  expect check([Polygon { outline: ring([(0, 0), (4, 4), (4, 0), (0, 4)]) }]) fails :tangled(0, _)
  twisted = ring([(0, 0), (2, 2), (4, 4), (4, 0), (2, 2), (0, 4)])
  expect check([Polygon { outline: twisted }]) fails :tangled(0, _)
}

test "a hole has to be inside its outline, and outside the other holes" {
  hole = each(rectangle(20, 0, 30, 10), rectangle(8, 8, 12, 12), rectangle(3, 3, 4, 4))
  holes = [rectangle(2, 2, 5, 5), hole]
  expect check([Polygon { outline: square, holes }]) fails :tangled(0, _)
  expect check([Polygon { outline: square, holes: [square] }]) fails :tangled(0, _)
}

test "a hole can't twist out through its outline" {
  bow_tie = ring([(8, 3), (10, 5), (12, 7), (12, 3), (10, 5), (8, 7)])
  expect check([Polygon { outline: square, holes: [bow_tie] }]) fails :tangled(0, _)
}

test "an island may be in a lake, and a ring may reach its hole by a slit" {
  check([
    Polygon { outline: square, holes: [rectangle(2, 2, 8, 8)] },
    Polygon { outline: rectangle(4, 4, 6, 6) },
  ])
  keyhole = square + ring([(0, 0), (2, 2), (2, 8), (8, 8), (8, 2), (2, 2)])
  check([Polygon { outline: keyhole }])
}

test "a lake may have a slit for a river, whichever way its ring runs" {
  lake = ring([(1, 5), (4, 5), (8, 8), (8, 2), (4, 5)])
  check([Polygon { outline: square, holes: [each(lake, lake.reversed())] }])
}

type Coordinate = Int where 0 <= it <= 4
data Peg { x: Coordinate, y: Coordinate }
data Triangle { a: Peg, b: Peg, c: Peg }

fn area(a: Peg, b: Peg, c: Peg) -> Int { (b.x - a.x) * (c.y - a.y) - (b.y - a.y) * (c.x - a.x) }

// Two triangles share no ground exactly when a side of one has all of the other beyond it.
fn Triangle.shuts_out(self, other: Triangle) -> Bool {
  [(@a, @b), (@b, @c), (@c, @a)].any(((from, to)) => {
    [other.a, other.b, other.c].all(peg => area(from, to, peg) * area(@a, @b, @c) <= 0)
  })
}

fn Triangle.polygon(self) -> Polygon {
  Polygon { outline: [@a, @b, @c].map(peg => Point { x: F64(peg.x), y: F64(peg.y) }) }
}

fn random_peg(edit rng: random.Rng) -> Peg { Peg { x: rng.below(5), y: rng.below(5) } }

test "triangles on a small grid are refused exactly when two of them share ground" (seed: Int) {
  var rng = random.new(seed), accepted = List<Triangle>()
  for _ in 0..40 {
    new = Triangle { a: random_peg(edit rng), b: random_peg(edit rng), c: random_peg(edit rng) }
    if area(new.a, new.b, new.c) == 0 { continue }
    polygons = (accepted + [new]).map(triangle => triangle.polygon())
    if accepted.all(other => other.shuts_out(new) or new.shuts_out(other)) {
      check(polygons)
      accepted.push(new)
    } else {
      expect check(polygons) fails :overlap(_, _, _)
    }
  }
}

// On so small a grid, many rings touch, cross or retrace themselves.
fn random_scribble(edit rng: random.Rng) -> List<Point> {
  List.filled_by(3 + rng.below(4), _ => point(rng.below(4), rng.below(4)))
}

fn is_accepted(polygon: Polygon) -> Bool {
  check([polygon]) catch _ { return false }
  true
}

test "where a ring starts and which way it runs never decide whether it's accepted" {
  var rng = random.new(each(0..4)), accepted = 0
  frame = rectangle(-1, -1, 4, 4)
  for _ in 0..1000 {
    given = random_scribble(edit rng)
    start = rng.below(given.size)
    redrawn = (given[start..] + given[..start]).reversed()
    expect is_accepted(Polygon { outline: redrawn }) == is_accepted(Polygon { outline: given })
    is_good_hole = is_accepted(Polygon { outline: frame, holes: [given] })
    expect is_accepted(Polygon { outline: frame, holes: [redrawn] }) == is_good_hole
    if is_good_hole { accepted += 1 }
  }

  expect accepted > 300
}

// How many times a ring goes counterclockwise around a place that isn't on it.
fn windings(corners: [Point], place: Point) -> F64 {
  angle = edges_of(corners.map(corner => corner - place))
    .sum(side => side.from.cross(side.to).atan2(side.from.dot(side.to)))
  (angle / tau).round()
}

test "an accepted ring goes once around its inside, one way, and a hole's is in the outline's" {
  // None of these is in line with two points of the grid.
  places = List.filled_by(144, i => point(i % 12, i / 12) * 0.25 + Point { x: 0.013, y: 0.007 })
  var rng = random.new(each(0..4)), accepted = 0
  for _ in 0..3000 {
    outline = if rng.chance(0.8) { rectangle(0, 0, 2, 3) } else { random_scribble(edit rng) }
    hole = random_scribble(edit rng)
    if not is_accepted(Polygon { outline, holes: [hole] }) { continue }
    for corners in [outline, hole] {
      turns = places.map(place => windings(corners, place)).filter(count => count != 0.0)
      expect turns.all(count => count.abs() == 1.0 and count == turns[0])
    }

    expect places.all(place => windings(hole, place).abs() <= windings(outline, place).abs())
    accepted += 1
  }

  expect accepted > 30
}
