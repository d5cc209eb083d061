fn ring(pairs: [(F64, F64)]) -> List<Point> { pairs.map(((x, y)) => Point { x, y }) }

test "repeated corners are dropped, including one that closes the ring" {
  given = ring([(0.0, 0.0), (1.0, 0.0), (1.0, 0.0), (0.0, 1.0), (-0.0, 0.0)])
  expect weld([given], 0.0) == [ring([(0.0, 0.0), (1.0, 0.0), (0.0, 1.0)])]
  expect weld([[], ring([(1.0, 1.0)])], 0.0).all(points => points.is_empty())
}

test "corners within the tolerance become the first of them" {
  first = ring([(0.0, 0.0), (0.3, 0.0), (0.0, 1.0)])
  second = ring([(0.1 + 0.2, 0.0), (1.0, 1.0), (0.0, 1.0)])
  expect weld([first, second], 1e-12) == [first, ring([(0.3, 0.0), (1.0, 1.0), (0.0, 1.0)])]
  expect weld([first, second], 0.0) == [first, second]
}

test "an edge gains the corners that are on it, in its own direction" {
  large = ring([(0.0, 0.0), (3.0, 3.0), (0.0, 3.0)])
  small = ring([(1.0, 1.0), (2.0, 1.0), (2.0, 2.0)])
  expected = ring([(0.0, 0.0), (1.0, 1.0), (2.0, 2.0), (3.0, 3.0), (0.0, 3.0)])
  expect weld([large, small], 0.0) == [expected, small]
  expect weld([large.reversed(), small], 0.0) == [expected.reversed(), small]
}

test "an edge gains a corner that only misses it by rounding" {
  large = ring([(0.0, 0.0), (3.0, 1.0), (0.0, 1.0)])
  small = ring([(0.0, 0.0), (1.0, 0.0), (1.0, 1.0 / 3.0)])
  expect weld([large, small], 1e-12)[0] == [large[0], small[2], large[1], large[2]]
  expect weld([large, small], 0.0)[0] == large
}
