// Upright rectangles, which include their sides.

import ./plane { Point, Segment }

pub data Bounds { low: Point, high: Point }

pub fn Bounds.of_point(point: Point) -> Bounds { Bounds { low: point, high: point } }

pub fn Bounds.of_segment(segment: Segment) -> Bounds {
  claim segment.has_nan() or (result.has(segment.from) and result.has(segment.to))

  Bounds.of_point(segment.from).union(Bounds.of_point(segment.to))
}

pub fn Bounds.has(self, point: Point) -> Bool {
  @low.x <= point.x <= @high.x and @low.y <= point.y <= @high.y
}

pub fn Bounds.overlaps(self, other: Bounds) -> Bool {
  claim every point: Point {
    if @has(point) and other.has(point) { result }
  }

  @low.x <= other.high.x
    and other.low.x <= @high.x
    and @low.y <= other.high.y
    and other.low.y <= @high.y
}

pub fn Bounds.grown(self, margin: F64) -> Bounds {
  claim result.covers(self)

  step = Point { x: margin, y: margin }
  @union(Bounds { low: @low - step, high: @high + step })
}

// A NaN is passed over, so that one bad rectangle can't hide the others from a search.
pub fn Bounds.union(self, other: Bounds) -> Bounds {
  claim result.covers(self) and result.covers(other)

  Bounds {
    low: Point { x: @low.x.min_ignoring_nan(other.low.x), y: @low.y.min_ignoring_nan(other.low.y) },
    high: Point {
      x: @high.x.max_ignoring_nan(other.high.x),
      y: @high.y.max_ignoring_nan(other.high.y),
    },
  }
}

// Says whether each side of `inner` is within this rectangle's, or is NaN.
pub spec fn Bounds.covers(self, inner: Bounds) -> Bool {
  (@low.x <= inner.low.x or inner.low.x.is_nan())
    and (@low.y <= inner.low.y or inner.low.y.is_nan())
    and (inner.high.x <= @high.x or inner.high.x.is_nan())
    and (inner.high.y <= @high.y or inner.high.y.is_nan())
}

pub fn Bounds.intersection(self, other: Bounds) -> Bounds {
  claim every point: Point { result.has(point) == (@has(point) and other.has(point)) }
  claim @covers(result) and other.covers(result)

  Bounds { low: highest(@low, other.low), high: lowest(@high, other.high) }
}

fn lowest(a: Point, b: Point) -> Point { Point { x: min(a.x, b.x), y: min(a.y, b.y) } }
fn highest(a: Point, b: Point) -> Point { Point { x: max(a.x, b.x), y: max(a.y, b.y) } }
