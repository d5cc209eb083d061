// Short ways to write a test's shapes. This is a .stet file so that the scripts in test/ can use
// it.

import ../src/plane { Point, Segment }

pub fn point(x: Int, y: Int) -> Point { Point { x: F64(x), y: F64(y) } }
pub fn ring(pairs: [(Int, Int)]) -> List<Point> { pairs.map(((x, y)) => point(x, y)) }

pub fn rectangle(left: Int, bottom: Int, right: Int, top: Int) -> List<Point> {
  ring([(left, bottom), (right, bottom), (right, top), (left, top)])
}

// This is for corners that aren't whole numbers.
pub fn float_ring(pairs: [(F64, F64)]) -> List<Point> { pairs.map(((x, y)) => Point { x, y }) }

pub fn segment(x1: F64, y1: F64, x2: F64, y2: F64) -> Segment {
  Segment { from: Point { x: x1, y: y1 }, to: Point { x: x2, y: y2 } }
}
