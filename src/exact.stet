// The exact value of a float. Every finite float is a whole multiple of 2^-1074, the *unit*, so
// geometry on floats can be done in whole numbers, with no rounding.

import big { Integer, Nat, power, power_of_two_is_monotonic }

const leading_bit = 0x10_0000_0000_0000

// How many units a float is. An infinity or a NaN counts as larger than any finite float.
pub spec fn units(number: F64) -> Int {
  opaque

  size = magnitude(exponent_of(number), fraction_of(number))
  if number < 0.0 { -size } else { size }
}

pub fn in_units(number: F64) -> Integer {
  claim result.value() == units(number)

  (exponent, fraction) = (exponent_of(number), fraction_of(number))
  size = if exponent == 0 {
    Nat.from_u64(fraction)
  } else {
    Nat.from_u64(fraction + leading_bit).shl(exponent - 1)
  }

  Integer.from_sign_and_magnitude(number < 0.0, size)
}

fn exponent_of(number: F64) -> Int { Int((number.bits() >> 52) & 0x7ff) }
fn fraction_of(number: F64) -> u64 { number.bits() & (leading_bit - 1) }

spec fn magnitude(exponent: Int, fraction: u64) -> Int {
  claim result >= 0

  if exponent == 0 { Int(fraction) } else { (Int(fraction) + leading_bit) * power(2, exponent - 1) }
}

// Comparing two floats compares their exact values.
pub proof fn units_keep_order(a: F64, b: F64) {
  claim if a < b { units(a) < units(b) }
  claim if a == b { units(a) == units(b) }

  (ea, fa, eb, fb) = (exponent_of(a), fraction_of(a), exponent_of(b), fraction_of(b))
  if 0.0 <= a < b { magnitude_grows(ea, fa, eb, fb) }
  if a < b < 0.0 { magnitude_grows(eb, fb, ea, fa) }
}

proof fn magnitude_grows(exponent: Int, fraction: u64, next_exponent: Int, next_fraction: u64) {
  require 0 <= exponent, fraction < leading_bit
  require exponent < next_exponent or (exponent == next_exponent and fraction < next_fraction)

  claim magnitude(exponent, fraction) < magnitude(next_exponent, next_fraction)
}
