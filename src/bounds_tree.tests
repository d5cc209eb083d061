import random

// The coordinates are few, so that rectangles often just touch.
fn random_bounds(edit rng: random.Rng) -> Bounds {
  low = Point { x: F64(rng.below(40)), y: F64(rng.below(40)) }
  Bounds { low, high: low + Point { x: F64(rng.below(6)), y: F64(rng.below(6)) } }
}

fn share_a_point(a: Bounds, b: Bounds) -> Bool {
  corner = Point { x: max(a.low.x, b.low.x), y: max(a.low.y, b.low.y) }
  a.has(corner) and b.has(corner)
}

test "a search finds what a scan of every item does" {
  count = each(0, 1, 2, 8, 9, 64, 65, 600)
  var rng = random.new(count)
  items = List.filled_by(count, _ => random_bounds(edit rng))
  tree = BoundsTree.new(items)
  for _ in 0..100 {
    area = random_bounds(edit rng)
    expected = List.filled_by(count, i => Size(i)).filter(i => share_a_point(items[i], area))
    expect tree.overlapping(area).sorted() == expected
  }
}

test "items can all be at one point" {
  dot = Bounds.of_point(Point { x: 3.0, y: 3.0 })
  expect BoundsTree.new(List.filled(20, dot)).overlapping(dot).size == 20
}
