test "a ring that zigzags between two points has each corner counted as folded just once" {
  zigzag = List.filled_by(1000, i => Point { x: F64(i % 2), y: 0.0 })
  expect folded_corners(zigzag).size == 1000
}
