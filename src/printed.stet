// A saved map has the decimals that its floats print as. Those are in the same order as the floats,
// so a rectangle holds the same points either way. But each may be off by half a bit, which is
// enough to move a point onto a slanting line, or across it.

import big { Integer }
import ./plane { Point, Segment, Side }

// Says whether a point is on the same side of a line when all of their numbers are read as printed.
pub fn keeps_side(line: Segment, point: Point) -> Bool {
  is_plainly_off(line, point) or line.ends_at(point) or side_of(line, point) == line.side_of(point)
}

pub fn is_in_line(line: Segment, point: Point) -> Bool {
  not is_plainly_off(line, point) and side_of(line, point) is :on
}

fn is_plainly_off(line: Segment, point: Point) -> Bool {
  (along, toward) = (line.to - line.from, point - line.from)
  spread = along.x.abs() + along.y.abs() + toward.x.abs() + toward.y.abs()
  size = line.from.x.abs() + line.from.y.abs() + spread  // No coordinate is larger.

  // Printing moves each difference by under 2.3e-16 of the size, and rounding adds under 4e-16. The
  // doubt overflows before the cross product can.
  doubt = size * (spread + 1e-15 * size) * 1e-15 + 1e-300
  along.cross(toward).abs() > doubt
}

fn side_of(line: Segment, point: Point) -> Side {
  (along_x, toward_x) = differences(line.from.x, line.to.x, point.x)
  (along_y, toward_y) = differences(line.from.y, line.to.y, point.y)
  order = along_x.mul(toward_y).compare(along_y.mul(toward_x))
  if order > 0 { :left } else if order < 0 { :right } else { :on }
}

// Returns how far two numbers are from `start`, in the last place that any of the three has.
fn differences(start: F64, one: F64, other: F64) -> (Integer, Integer) {
  (from, a, b) = (Printed(start), Printed(one), Printed(other))
  last = min(from.exponent, min(a.exponent, b.exponent))
  origin = from.in_units_of(last)
  (a.in_units_of(last).sub(origin), b.in_units_of(last).sub(origin))
}

type Printed { digits: Int, exponent: Int }

fn Printed.new(number: F64) -> Printed {
  (digits, exponent) = number.decimal_digits() else panic("bends and fences are finite")
  Printed { digits, exponent }
}

fn Printed.in_units_of(self, exponent: Int) -> Integer {
  Integer.from_int(10).pow(@exponent - exponent).mul_int(@digits)
}
