import ../tests/shapes { point, rectangle, ring }

fn Network.sides_of(self, from: Point, to: Point) -> (Size?, Size?) {
  edge = @edges.first_where(edge => edge.span == Segment { from, to }) else panic("no such edge")
  (edge.left, edge.right)
}

fn either_way(corners: [Point]) -> List<Point> {
  if each(true, false) { copy corners } else { corners.reversed() }
}

test "neighbors share one edge, whichever way their rings run" {
  west = Polygon { outline: either_way(rectangle(0, 0, 2, 2)) }
  east = Polygon { outline: either_way(rectangle(2, 0, 4, 1)) }
  network = Network([west, east], 0.0)
  expect network.edges.size == 8
  expect network.sides_of(point(2, 0), point(2, 1)) == (0, 1)
  expect network.sides_of(point(2, 1), point(2, 2)) == (0, none)
}

test "a hole has its region on the outside" {
  sea = Polygon { outline: rectangle(0, 0, 9, 9), holes: [either_way(rectangle(3, 3, 6, 6))] }
  network = Network([sea, Polygon { outline: rectangle(3, 3, 6, 6) }], 0.0)
  expect network.edges.size == 8 and network.sides_of(point(3, 3), point(6, 3)) == (1, 0)
}

test "a ring may pass through its lowest corner twice" {
  notched = ring([(0, 0), (3, 1), (3, -1), (0, 0), (9, -9), (9, 9)])
  start = each(0..6)
  network = Network([Polygon { outline: either_way(notched[start..] + notched[..start]) }], 0.0)
  expect network.sides_of(point(0, 0), point(9, -9)) == (0, none)
}

test "a ring with no area is refused" {
  flat = ring([(1, 1), (2, 2), (3, 3)])[..each(0..=3)]
  expect Network([Polygon { outline: flat }], 0.0) fails :no_area(0)
  expect Network([Polygon { outline: rectangle(0, 0, 9, 9), holes: [flat] }], 0.0) fails :no_area(0)
}

test "two regions can't be on the same side of an edge" {
  polygons = [
    Polygon { outline: rectangle(0, 0, 2, 2) },
    Polygon { outline: rectangle(0, 0, 2, 1) },
  ]
  expect Network(polygons, 0.0) fails :clash(1, 0, _)
}
