// Rounds to a number of decimal places, exactly. `F64.round_to` won't do: it can go the wrong way
// near a tie, since it rounds twice.

import ./plane { Point }

pub type Places = Int where 0 <= it <= 9

const powers_of_ten = [1.0, 1e1, 1e2, 1e3, 1e4, 1e5, 1e6, 1e7, 1e8, 1e9]

// This is 2^53. Every whole number up to it is a float.
const max_whole = 9_007_199_254_740_992.0

// With no places, the point is left as it is.
pub fn rounded(point: Point, places: Places?) -> Point {
  count = places else return point
  Point { x: nearest_decimal(point.x, count), y: nearest_decimal(point.y, count) }
}

// Returns the float nearest to the nearest decimal. A tie goes away from zero, and a zero has no
// minus sign.
fn nearest_decimal(number: F64, places: Places) -> F64 {
  scale = powers_of_ten[places]
  scaled = number.abs() * scale

  // Floats are further apart than decimals here, so each is the nearest to its own nearest decimal.
  if scaled >= max_whole { return number }

  // The exact product is `scaled + error`. Adding the two would round the error away again.
  error = number.abs().mul_add(scale, -scaled)
  below = scaled.floor()
  whole = if scaled - below - 0.5 >= -error { below + 1.0 } else { below }
  if whole == 0.0 { 0.0 } else { (whole / scale).copysign(number) }
}
