import random
import ../tests/shapes { segment }

test "sides agree with integer arithmetic at every scale" (a: (i8, i8), b: (i8, i8), c: (i8, i8)) {
  area = (Int(b.0) - a.0) * (Int(c.1) - a.1) - (Int(b.1) - a.1) * (Int(c.0) - a.0)
  expected: Side = if area > 0 { :left } else if area < 0 { :right } else { :on }
  for exponent in [-1074, -1025, -540, 0, 540, 1016] {
    unit = F64(1).ldexp(exponent)
    line = segment(F64(a.0) * unit, F64(a.1) * unit, F64(b.0) * unit, F64(b.1) * unit)
    expect line.side_of(Point { x: F64(c.0) * unit, y: F64(c.1) * unit }) == expected
  }
}

// Plain floats get many of these wrong (Kettner and others, "Classroom examples of robustness
// problems").
test "a point's side is right when it's a few bits from the line" {
  bit = F64.epsilon() / 2.0
  for i in 0..48 {
    for j in 0..48 {
      line = segment(0.5 + F64(i) * bit, 0.5 + F64(j) * bit, 12.0, 12.0)
      expected: Side = if j > i { :left } else if j < i { :right } else { :on }
      expect line.side_of(Point { x: 24.0, y: 24.0 }) == expected
    }
  }
}

test "segments collide if they cross, touch or overlap, but may share an end" {
  base = segment(0.0, 0.0, 4.0, 4.0)
  (other, collides) = each(
    (segment(0.0, 4.0, 4.0, 0.0), true),
    (segment(2.0, 2.0, 4.0, 0.0), true),
    (segment(3.0, 3.0, 6.0, 6.0), true),
    (segment(0.0, 0.0, 1.0, 1.0), true),
    (segment(4.0, 4.0, 6.0, 6.0), false),
    (segment(4.0, 4.0, 4.0, 0.0), false),
    (segment(5.0, 5.0, 6.0, 6.0), false),
    (segment(4.0, 6.0, 6.0, 4.0), false),
  )

  expect base.collides_with(other) == collides and other.collides_with(base) == collides
  expect base.reversed().collides_with(other) == collides
}

test "the nearest point of a segment may be an end" {
  base = segment(0.0, 0.0, 4.0, 0.0)
  expect base.nearest_to(Point { x: 1.0, y: 3.0 }) == Point { x: 1.0, y: 0.0 }
  expect base.nearest_to(Point { x: -1.0, y: 3.0 }) == base.from
  expect base.nearest_to(Point { x: 9.0, y: 3.0 }) == base.to
}

// The proofs assume this of every float, so these tests leave out none, not even a NaN.
fn expect_right_estimate(line: Segment, point: Point) {
  expect [none, line.exact_side_of(point)].has(line.estimated_side_of(point))
}

test "an estimate is never wrong, for any floats" (line: Segment, point: Point) {
  expect_right_estimate(line, point)
}

test "an estimate is never wrong at the ends of the floats' range" {
  extremes = [0.0, 5e-324, -1e-160, 1.0, 1e155, -F64.max_value(), F64.infinity(), F64.nan()]
  var rng = random.new(1)
  for _ in 0..10_000 {
    points = List.filled_by(3, _ => Point { x: extremes[rng.below(8)], y: extremes[rng.below(8)] })
    expect_right_estimate(Segment { from: points[0], to: points[1] }, points[2])
  }
}

test "an estimate is never wrong for a point that's only off the line by rounding" {
  scale = F64(1).ldexp(each(-1040, -513, -512, -480, 0, 500, 512))
  var rng = random.new(2)
  for _ in 0..10_000 {
    from = Point { x: rng.float() - 1.0, y: rng.float() - 1.0 } * scale
    to = Point { x: rng.float(), y: rng.float() } * (scale * 0.7)
    expect_right_estimate(Segment { from, to }, to + (from - to) * (rng.float() - 0.5))
  }
}

test "a float's units are its exact value" (whole: i32) {
  for exponent in [-1074, -1050, -1022, 0, 992] {
    expect in_units(F64(whole).ldexp(exponent)) == Integer.from_int(whole).shl(exponent + 1074)
  }
}
