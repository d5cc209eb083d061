// Rounds to a number of decimal places, exactly. `F64.round_to` won't do: it can go the wrong way
// near a tie, since it rounds twice.

import ./plane { Point, has_nan }

pub type Places = Int where 0 <= it <= 9

const powers_of_ten = [1.0, 1e1, 1e2, 1e3, 1e4, 1e5, 1e6, 1e7, 1e8, 1e9]

pub fn last_place(places: Places) -> F64 { 1.0 / powers_of_ten[places] }

pub fn rounded(point: Point, places: Places) -> Point {
  claim has_nan(result) or is_rounded(result, places)

  Point { x: nearest_decimal(point.x, places), y: nearest_decimal(point.y, places) }
}

// Returns the float nearest to the nearest decimal. A tie goes away from zero, and a zero has no
// minus sign.
fn nearest_decimal(number: F64, places: Places) -> F64 {
  claim result.is_nan() or is_decimal(result, places)

  scale = powers_of_ten[places]
  scaled = number.abs() * scale

  // From 2^53 up, floats are further apart than decimals, so rounding would give the same float.
  below = scaled.to_int(0, (1 << 53) - 1) else return number

  // The exact product is `scaled + error`. Adding the two would round the error away again.
  error = number.abs().mul_add(scale, -scaled)
  digits = if scaled - F64(below) - 0.5 >= -error { below + 1 } else { below }
  F64(if number < 0.0 { -digits } else { digits }) / scale
}

pub spec fn is_rounded(point: Point, places: Places?) -> Bool {
  opaque

  if places is some(count) { is_decimal(point.x, count) and is_decimal(point.y, count) }
}

// Says whether a float is the nearest one to a decimal with so many places. Dividing two exact
// floats gives the nearest, and from 2^53 last places up, every float is the nearest to some
// decimal.
spec fn is_decimal(number: F64, places: Places) -> Bool {
  scale = [1.0, 1e1, 1e2, 1e3, 1e4, 1e5, 1e6, 1e7, 1e8, 1e9][places]
  number.abs() * scale >= F64(1 << 53)
    or any digits in -(1 << 53)..=(1 << 53) { identical(number, F64(digits) / scale) }
}
