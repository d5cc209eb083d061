// Points and segments. Every yes-or-no question here is answered exactly, for any finite
// coordinates, so the package's guarantees hold for the very floats that it returns.
//
// "Left" and "counterclockwise" are as seen with the y axis pointing up.

import big { Integer }
import vectors { Vec2 }
import ./exact { in_units, units, units_keep_order }
import ./spot { Spot, collision_is_noticed }

pub type Point = Vec2<F64>
pub type Side = left | on | right
pub data Segment { from: Point, to: Point }

// Orders points by x, and then by y.
pub fn precedes(a: Point, b: Point) -> Bool { a.x < b.x or (a.x == b.x and a.y < b.y) }

// Adding 0 turns -0 into 0, so that equal corners have the same bits.
pub fn normalized(point: Point) -> Point {
  // The claims about corners call this too, so they couldn't tell if it moved one.
  claim result == point or has_nan(point)

  Point { x: point.x + 0.0, y: point.y + 0.0 }
}

// A point's bits, for a Map or a Set.
pub type PointKey = (u64, u64)

pub fn key_of(point: Point) -> PointKey { (point.x.bits(), point.y.bits()) }

pub fn is_finite(point: Point) -> Bool { point.x.is_finite() and point.y.is_finite() }

// Unlike Vec2's own length, this neither overflows on a huge map nor vanishes on a tiny one.
pub fn distance(a: Point, b: Point) -> F64 { (b.x - a.x).hypot(b.y - a.y) }

// Returns the unit vector from one point to a different one.
pub fn direction(from: Point, to: Point) -> Point { (to - from) / distance(from, to) }

pub fn turned_right(vector: Point) -> Point { Point { x: vector.y, y: -vector.x } }

pub fn Segment.length(self) -> F64 { distance(@from, @to) }
pub fn Segment.reversed(self) -> Segment { Segment { from: @to, to: @from } }
pub fn Segment.ends_at(self, point: Point) -> Bool { point == @from or point == @to }

// Turns a segment to start at the end that precedes the other. Neighbors run along an edge in
// opposite directions, and rounding mustn't make them disagree about it.
pub fn eastward(segment: Segment) -> Segment {
  if precedes(segment.from, segment.to) { segment } else { segment.reversed() }
}

// Returns the segment's nearest point to the given one, up to rounding.
pub fn Segment.nearest_to(self, point: Point) -> Point {
  if @from == @to { return @from }
  along = direction(@from, @to)
  if (point - @to).dot(along) >= 0.0 { return @to }
  @from + along * max((point - @from).dot(along), 0.0)
}

// Says which side of the segment's whole line a point is on.
pub fn Segment.side_of(self, point: Point) -> Side {
  claim if estimates_are_right() { result == side_for(@turn_to(point)) }

  if @estimated_side_of(point) is some(side) { return side }
  is_plainly_on =
    (@to.x == @from.x or point.y == @from.y) and (@to.y == @from.y or point.x == @from.x)
  proof {
    units_keep_order(@to.x, @from.x)
    units_keep_order(@to.y, @from.y)
    units_keep_order(point.x, @from.x)
    units_keep_order(point.y, @from.y)
  }

  if is_plainly_on or point == @to { :on } else { @exact_side_of(point) }
}

// Returns none if rounding could have changed the answer.
fn Segment.estimated_side_of(self, point: Point) -> Side? {
  along = @to - @from
  toward = point - @from
  leftward = along.x * toward.y
  rightward = along.y * toward.x

  // This is Shewchuk's bound on the rounding error, rounded up, plus room for underflow. After an
  // overflow it's infinite or NaN, and so neither comparison passes.
  doubt = 4e-16 * (leftward.abs() + rightward.abs()) + 1e-300
  if leftward - rightward > doubt { return :left }
  if rightward - leftward > doubt { return :right }
  none
}

fn Segment.exact_side_of(self, point: Point) -> Side {
  claim result == side_for(@turn_to(point))

  order = @exact_turn_to(point).compare(Integer.from_int(0))
  if order > 0 { :left } else if order < 0 { :right } else { :on }
}

fn Segment.exact_turn_to(self, point: Point) -> Integer {
  claim result.value() == @turn_to(point)

  leftward = exact_difference(@to.x, @from.x).mul(exact_difference(point.y, @from.y))
  rightward = exact_difference(@to.y, @from.y).mul(exact_difference(point.x, @from.x))
  leftward.sub(rightward)
}

fn exact_difference(a: F64, b: F64) -> Integer { in_units(a).sub(in_units(b)) }

pub spec fn has_nan(point: Point) -> Bool { point.x.is_nan() or point.y.is_nan() }
pub spec fn Segment.has_nan(self) -> Bool { has_nan(@from) or has_nan(@to) }

// Says whether two segments have no NaN, and don't join the same two points.
pub spec fn Segment.differs_from(self, other: Segment) -> Bool {
  not @has_nan() and not other.has_nan() and self != other and self != other.reversed()
}

// Twice the area of the triangle from the segment to a point, exactly. It's positive on the left.
pub spec fn Segment.turn_to(self, point: Point) -> Int {
  opaque

  (units(@to.x) - units(@from.x)) * (units(point.y) - units(@from.y))
    - (units(@to.y) - units(@from.y)) * (units(point.x) - units(@from.x))
}

// Says whether a segment is on the left of this one's line, which one of its ends may touch.
pub spec fn Segment.has_on_left(self, segment: Segment) -> Bool {
  (start, end) = (@turn_to(segment.from), @turn_to(segment.to))
  start >= 0 and end >= 0 and start + end > 0
}

pub spec fn side_for(turn: Int) -> Side {
  if turn > 0 { :left } else if turn < 0 { :right } else { :on }
}

// This is the one thing that the proofs about geometry assume. The prover can't follow rounding
// over the whole range of floats, so plane.tests tries it instead.
pub spec fn estimates_are_right() -> Bool {
  opaque

  every line: Segment {
    every point: Point {
      if line.estimated_side_of(point) is some(side) { side == side_for(line.turn_to(point)) }
    }
  }
}

// Says whether a point is on the segment, and isn't one of its ends.
pub fn Segment.has_partway(self, point: Point) -> Bool {
  is_between = not @ends_at(point) and precedes(@from, point) == precedes(point, @to)
  is_between and @side_of(point) is :on
}

// Says whether two different segments have a point in common, other than an end of both.
pub fn Segment.collides_with(self, other: Segment) -> Bool {
  claim every spot: Spot {
    if estimates_are_right() and @differs_from(other) and spot.is_collision_of(self, other) {
      result
    }
  } by {
    collision_is_noticed(spot, self, other)
  }

  (@straddles(other) and other.straddles(self))
    or @has_partway(other.from)
    or @has_partway(other.to)
    or other.has_partway(@from)
    or other.has_partway(@to)
}

// Returns the nearest floats to where the segment crosses a line that has an end on each side.
pub fn Segment.crossing_of(self, line: Segment) -> Point {
  (before, after) = (line.exact_turn_to(@from).abs(), line.exact_turn_to(@to).abs())
  Point { x: partway(@from.x, @to.x, before, after), y: partway(@from.y, @to.y, before, after) }
}

// Returns the number that divides the way from `start` to `end` in the ratio `before` to `after`.
fn partway(start: F64, end: F64, before: Integer, after: Integer) -> F64 {
  weighted = in_units(start).mul(after).add(in_units(end).mul(before))
  weighted.divide_to_float(in_units(1.0).mul(before.add(after)))
    else panic("an end is off the line")
}

fn Segment.straddles(self, line: Segment) -> Bool {
  (line.side_of(@from), line.side_of(@to)) is (:left, :right) | (:right, :left)
}
