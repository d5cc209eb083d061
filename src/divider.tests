import ../tests/shapes { segment }

type Coordinate = Int where 0 <= it <= 5
data GridPoint { x: Coordinate, y: Coordinate }

fn GridPoint.point(self) -> Point { Point { x: F64(@x), y: F64(@y) } }

test "there's a divider exactly when the segments don't collide" (
  p: GridPoint,
  q: GridPoint,
  r: GridPoint,
  s: GridPoint,
) {
  a = Segment { from: p.point(), to: q.point() }
  b = Segment { from: r.point(), to: s.point() }
  is_on_a = a.ends_at(b.from) and a.ends_at(b.to)
  if p == q { return }  // Only the second may be a point.
  expect (between(a, b) is none) == (is_on_a or a.collides_with(b))
}

test "the divider halves the angle at a shared end" {
  line = between(segment(0.0, 0.0, 0.0, 9.0), segment(0.0, 0.0, 1.0, 0.0)) else panic("no divider")
  expect line.from == Point { x: 0.0, y: 0.0 } and line.to.x == line.to.y and line.to.x > 0.0
}

test "a narrow step between two edges doesn't flatten either one" {
  line =
    between(segment(0.0, 0.0, 9.0, 0.0), segment(0.0, 0.01, -9.0, 0.01)) else panic("no divider")
  expect line.side_of(Point { x: 4.0, y: 3.0 }) is :left
  expect line.side_of(Point { x: -4.0, y: -3.0 }) is :right
}

test "segments can be divided until they're within rounding of each other" {
  base = segment(1.0, 1.0, 2.0, 1.0)
  expect between(base, segment(1.0, 1.0 + 1e-14, 2.0, 1.0 + 1e-14)) is not none
  expect between(base, segment(1.0, 1.0 + F64.epsilon(), 2.0, 1.0 + F64.epsilon())) is none
}

test "a line doesn't divide segments that it has the wrong way around, or touches" {
  above = segment(0.0, 1.0, 4.0, 1.0)
  below = segment(0.0, -1.0, 4.0, -1.0)
  axis = segment(0.0, 0.0, 1.0, 0.0)
  expect divides(axis, above, below) and not divides(axis, below, above)
  expect not divides(axis, segment(0.0, 0.0, 4.0, 1.0), below)
}
