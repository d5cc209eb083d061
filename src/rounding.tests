import random
import ../tests/maps { first_bend }

fn rounded_as_text(number: F64, places: Places) -> Text { "{nearest_decimal(number, places)}" }

test rounded_as_text {
  first_bend.x, 2        => "4.87"
  first_bend.x, 0        => "5"
  first_bend.x, 9        => "4.867947376"
  9.996, 2               => "10"
  2.5, 0                 => "3"
  -2.5, 0                => "-3"
  0.125, 2               => "0.13"
  -0.125, 2              => "-0.13"
  2.675, 2               => "2.67"
  0.49999999999999994, 0 => "0"
}

test "a zero has no minus sign" {
  expect nearest_decimal(each(0.0, -0.0, -0.004, -F64.from_bits(1)), each(0, 2)).bits() == 0
}

test "the largest coordinates don't overflow" {
  number = each(1e300, -1e300, F64.max_value())
  expect nearest_decimal(number, each(0..=9)) == number
}

// `to_fixed` is exact and has the same rule for ties, but it's too slow to use for each bend.
fn expect_same_as_text(number: F64, places: Places) {
  answer = nearest_decimal(number, places)
  expect answer == number.to_fixed(places).to_float()
  expect answer.decimal_digits() is some((_, exponent)) and exponent >= -places
}

fn expect_same_around(number: F64, places: Places) {
  for near in [number.nextafter(0.0), number, number.nextafter(F64.infinity())] {
    expect_same_as_text(near, places)
    expect_same_as_text(-near, places)
  }
}

test "numbers of every size are rounded as text is, on and beside ties too" {
  places: Places = each(0..=9)
  var rng = random.new(places)
  for exponent in -40..70 {
    expect_same_around(F64(1).ldexp(exponent), places)
    expect_same_around(F64.from_decimal(1, -places).ldexp(exponent), places)
    for _ in 0..20 {
      size = rng.float().ldexp(exponent)
      (near_tie, tie) = (size.floor() + 0.5, (2.0 * size.floor() + 1.0).ldexp(-places - 1))
      expect_same_around(size, places)
      expect_same_around(near_tie / F64.from_decimal(1, places), places)
      expect_same_around(tie, places)
    }
  }
}
