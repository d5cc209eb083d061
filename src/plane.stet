// Points and segments. Every yes-or-no question here is answered exactly, for any finite
// coordinates, so the package's guarantees hold for the very floats that it returns.
//
// "Left" and "counterclockwise" are as seen with the y axis pointing up.

import big { Integer, Nat }
import vectors { Vec2 }

pub type Point = Vec2<F64>
pub type Side = left | on | right
pub data Segment { from: Point, to: Point }

// Orders points by x, and then by y.
pub fn precedes(a: Point, b: Point) -> Bool { a.x < b.x or (a.x == b.x and a.y < b.y) }

// Unlike Vec2's own length, this neither overflows on a huge map nor vanishes on a tiny one.
pub fn distance(a: Point, b: Point) -> F64 { (b.x - a.x).hypot(b.y - a.y) }

// Returns the unit vector from one point to a different one.
pub fn direction(from: Point, to: Point) -> Point { (to - from) / distance(from, to) }

pub fn turned_right(vector: Point) -> Point { Point { x: vector.y, y: -vector.x } }

pub fn Segment.length(self) -> F64 { distance(@from, @to) }
pub fn Segment.reversed(self) -> Segment { Segment { from: @to, to: @from } }
pub fn Segment.ends_at(self, point: Point) -> Bool { point == @from or point == @to }

// Returns the segment's nearest point to the given one, up to rounding.
pub fn Segment.nearest_to(self, point: Point) -> Point {
  if @from == @to { return @from }
  along = direction(@from, @to)
  if (point - @to).dot(along) >= 0.0 { return @to }
  @from + along * max((point - @from).dot(along), 0.0)
}

// Says which side of the segment's whole line a point is on.
pub fn Segment.side_of(self, point: Point) -> Side {
  along = @to - @from
  toward = point - @from
  leftward = along.x * toward.y
  rightward = along.y * toward.x

  // This is Shewchuk's bound on the rounding error, rounded up, plus room for underflow. After an
  // overflow it's infinite or NaN, and so neither comparison passes.
  doubt = 4e-16 * (leftward.abs() + rightward.abs()) + 1e-300
  if leftward - rightward > doubt { return :left }
  if rightward - leftward > doubt { return :right }

  is_plainly_on = (along.x == 0.0 or toward.y == 0.0) and (along.y == 0.0 or toward.x == 0.0)
  if is_plainly_on or point == @to { :on } else { @exact_side_of(point) }
}

fn Segment.exact_side_of(self, point: Point) -> Side {
  leftward = exact_difference(@to.x, @from.x).mul(exact_difference(point.y, @from.y))
  rightward = exact_difference(@to.y, @from.y).mul(exact_difference(point.x, @from.x))
  order = leftward.compare(rightward)
  if order > 0 { :left } else if order < 0 { :right } else { :on }
}

fn exact_difference(a: F64, b: F64) -> Integer { in_smallest_units(a).sub(in_smallest_units(b)) }

// Every finite float is a whole multiple of 2^-1074. This returns that multiple.
fn in_smallest_units(number: F64) -> Integer {
  exponent = Int((number.bits() >> 52) & 0x7ff)
  fraction = number.bits() & 0xf_ffff_ffff_ffff
  magnitude = if exponent == 0 {
    Nat.from_u64(fraction)
  } else {
    Nat.from_u64(fraction | 0x10_0000_0000_0000).shl(exponent - 1)
  }

  Integer.from_sign_and_magnitude(number < 0.0, magnitude)
}

// Says whether a point is on the segment, and isn't one of its ends.
pub fn Segment.passes_through(self, point: Point) -> Bool {
  is_between = not @ends_at(point) and precedes(@from, point) == precedes(point, @to)
  is_between and @side_of(point) is :on
}

// Says whether two different segments have a point in common, other than an end of both.
pub fn Segment.collides_with(self, other: Segment) -> Bool {
  (@straddles(other) and other.straddles(self))
    or @passes_through(other.from)
    or @passes_through(other.to)
    or other.passes_through(@from)
    or other.passes_through(@to)
}

fn Segment.straddles(self, line: Segment) -> Bool {
  (line.side_of(@from), line.side_of(@to)) is (:left, :right) | (:right, :left)
}
