// Shares out the space between two segments, by drawing a line between them. Rounded arithmetic
// proposes the line, and an exact test decides whether it will do.

import ./plane { Point, Segment, direction, distance, estimates_are_right, turned_right }
import ./printed
import ./rounding { Places }

// Returns the line between two borders. With places, it also has to divide them when it and they
// are read as printed, which is what keeps a saved map's borders apart.
pub inline fn between_borders(a: Segment, b: Segment, places: Places?) -> Segment? {
  line = try between(a, b)
  if places is none or holds_in_print(line, a, b) { line } else { none }
}

// Returns the line between a border and a landmark. It only has to hold in the floats.
pub fn before_landmark(border: Segment, landmark: Point) -> Segment? {
  between(border, Segment { from: landmark, to: landmark })
}

// Returns a line that has `a` on its left and `b` on its right, and touches them only at an end
// that they share. `b` may be a single point. Returns none if the two are so close that floats
// can't draw such a line.
fn between(a: Segment, b: Segment) -> Segment? {
  claim if result is some(line) { divides(line, a, b) }
  claim if result is some(line) and estimates_are_right() {
    line.has_on_left(a) and line.reversed().has_on_left(b)
  }

  line = propose(a, b)
  if not (line.to.x.is_finite() and line.to.y.is_finite()) { return none }
  if divides(line, a, b) { line } else { none }
}

fn divides(line: Segment, a: Segment, b: Segment) -> Bool {
  is_left_of(line, a, b) and is_left_of(line.reversed(), b, a)
}

fn holds_in_print(line: Segment, a: Segment, b: Segment) -> Bool {
  [a.from, a.to, b.from, b.to].all(end => printed.keeps_side(line, end))
}

fn is_left_of(line: Segment, segment: Segment, other: Segment) -> Bool {
  match (line.side_of(segment.from), line.side_of(segment.to)) {
    (:left, :left) => true
    (:on, :left) => other.ends_at(segment.from)
    (:left, :on) => other.ends_at(segment.to)
    else => false
  }
}

// The line goes through the middle of the narrowest gap. It could swing some way around that point
// before it hit either segment, and it's turned to the middle of that swing. So where the segments
// share an end, it halves the angle between them.
fn propose(a: Segment, b: Segment) -> Segment {
  pivot = middle_of_gap(a, b)

  // The line's normal has to be within a right angle of each of these four directions, so only the
  // outermost two matter.
  var clockwise = direction(pivot, if a.from == pivot { a.to } else { a.from })
  var counterclockwise = clockwise
  for (from, to) in [(pivot, a.to), (b.from, pivot), (b.to, pivot)] {
    if from == to { continue }
    heading = direction(from, to)
    if heading.cross(clockwise) > 0.0 { clockwise = heading }
    if heading.cross(counterclockwise) < 0.0 { counterclockwise = heading }
  }

  // Both terms point along the normal. The first vanishes as the directions become opposite, and
  // the second as they become equal, so their sum is always accurate.
  normal = (clockwise + counterclockwise) + turned_right(counterclockwise - clockwise)
  Segment { from: pivot, to: pivot + turned_right(normal) * max(a.length(), b.length()) }
}

fn middle_of_gap(a: Segment, b: Segment) -> Point {
  if b.ends_at(a.from) { return a.from }
  if b.ends_at(a.to) { return a.to }

  var gap = Segment { from: a.from, to: b.from }, narrowest = F64.infinity()
  for (end, opposite) in [(a.from, b), (a.to, b), (b.from, a), (b.to, a)] {
    nearest = opposite.nearest_to(end)
    width = distance(end, nearest)
    if width < narrowest {
      (gap, narrowest) = (Segment { from: end, to: nearest }, width)
    }
  }

  (gap.from + gap.to) * 0.5
}
