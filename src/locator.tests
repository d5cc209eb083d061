import ../tests/shapes { point, rectangle, ring }
import ./network { Network }
import ./rings { Polygon }

test "every point near a diamond in a square is located, even those level with a corner" {
  diamond = ring([(0, -4), (4, 0), (0, 4), (-4, 0)])
  square = Polygon { outline: rectangle(-6, -6, 6, 6), holes: [diamond] }
  network = Network([square, Polygon { outline: diamond }], 0.0)
  locator = Locator(network.edges)
  for x in -8..=8 {
    for y in -8..=8 {
      steps = x.abs() + y.abs()
      is_in_square = steps > 4 and max(x.abs(), y.abs()) < 6
      expected: Size? = if steps < 4 { 1 } else if is_in_square { 0 } else { none }
      expect locator.region_at(point(x, y)) == expected
    }
  }
}

test "a long edge that leans toward the point doesn't hide a nearer one" {
  leaning = Polygon { outline: ring([(0, 0), (1000, 1000), (0, 1000)]) }
  nearer = Polygon { outline: rectangle(500, 10, 900, 30) }
  network = Network([leaning, nearer], 0.0)
  expect Locator(network.edges).region_at(point(890, 20)) == 1
}

expect Locator([]).region_at(point(0, 0)) is none
