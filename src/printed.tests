import random

fn decimal(x: Int, y: Int, exponent: Int) -> Point {
  Point { x: F64.from_decimal(x, exponent), y: F64.from_decimal(y, exponent) }
}

test "a point that only the floats take off a line doesn't keep its side" {
  line = Segment { from: decimal(0, 40, -1), to: decimal(2, 42, -1) }
  expect line.side_of(decimal(1, 41, -1)) is not :on
  expect not keeps_side(line, decimal(1, 41, -1)) and keeps_side(line, decimal(1, 42, -1))
}

// Numbers of up to 15 digits print as they're written, so whole numbers give the right answer.
test "points on and beside lines of every size are judged by their decimals" (seed: Int) {
  var rng = random.new(seed)
  for exponent in [-307, -160, -9, -2, -1, 0, 20, 150, 285] {
    (x, y) = (rng.below(10.pow(rng.below(15))), -rng.below(10.pow(rng.below(15))))
    (east, north) = (rng.below(9) - 4, rng.below(9) - 4)
    (length, steps, aside) = (10.pow(rng.below(14)), rng.below(99) - 49, rng.below(3) - 1)
    line = Segment {
      from: decimal(x, y, exponent),
      to: decimal(x + east * length, y + north * length, exponent),
    }

    point = decimal(x + east * steps, y + north * steps + aside, exponent)
    side: Side = if east * aside > 0 { :left } else if east * aside < 0 { :right } else { :on }
    expect side_of(line, point) == side
    expect keeps_side(line, point) == (line.side_of(point) == side)
  }
}
