// Short ways to write a test's shapes.

import ../src/plane { Point }

pub fn point(x: Int, y: Int) -> Point { Point { x: F64(x), y: F64(y) } }
pub fn ring(pairs: [(Int, Int)]) -> List<Point> { pairs.map(((x, y)) => point(x, y)) }

pub fn rectangle(left: Int, bottom: Int, right: Int, top: Int) -> List<Point> {
  ring([(left, bottom), (right, bottom), (right, top), (left, top)])
}
