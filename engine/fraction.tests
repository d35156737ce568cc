test "a fraction is kept in lowest terms" {
  expect "{Fraction.of(-14, 4)}" == "-7/2"
  expect "{Fraction.of(12, 4)}" == "3"
  expect Fraction.of(0, 9) == Fraction.of(0)
  expect Fraction.of(2, 6).plus(-2) == Fraction.of(-5, 3)
}

test "short parts make the same fraction as long ones" (drawn: Int, bottom: u32) {
  top = each(drawn, Int.min_value(), Int.max_value())
  under = each(1, Int(bottom) + 1, Int.max_value())
  expect Fraction.of(top, under) == Fraction(Integer.from_int(top), Integer.from_int(under))
}

test "a fraction rounds as it's told to" {
  expect Fraction.of(-5, 2).round(:half_up).to_int() == -3
  expect Fraction.of(-5, 2).round(:half_even).to_int() == -2
  expect Fraction.of(-5, 2).to_float() == -2.5
}

test "a fraction with long parts is reduced, printed in full and made a float" (
  top: i32,
  zeros: u8,
  threes: u8,
) {
  // This is `top / 8` and a hair more. Its parts are too large for floats, and share no factor.
  digits = 400 + 40 * Int(zeros)
  large = Integer.from_int(10).pow(digits)
  (numerator, denominator) = (large.mul_int(top).add_int(1), large.mul_int(8))

  common = Integer.from_int(3).pow(10 * Int(threes))
  fraction = Fraction(numerator.mul(common), denominator.mul(common))
  expect fraction.numerator == numerator and fraction.denominator == denominator
  expect "{fraction}" == "{numerator}/8" + "0".repeat(digits)
  expect fraction.to_float() == F64(top) / 8.0
}

test "only a fraction that's itself too large has no float" {
  large = Integer.from_int(10).pow(400)
  expect Fraction(large, Integer.from_int(3)).to_float() is none
  expect Fraction(Integer.from_int(3), large).to_float() == 0.0
}

// Its denominator may be short or long, and often shares factors with another's.
fn with_powers(top: i8, powers: [u8; 3]) -> Fraction {
  var bottom = Integer.from_int(1)
  for at, prime in [2, 3, 5] {
    bottom = bottom.mul(Integer.from_int(prime).pow([0, 1, 2, 1_001][powers[at] % 4]))
  }

  Fraction(Integer.from_int(top), bottom)
}

test "a middle is in lowest terms, however much cancels" (tops: [i8; 2], powers: [[u8; 3]; 2]) {
  (low, middle) = (with_powers(tops[0], powers[0]), with_powers(tops[1], powers[1]))
  high = Fraction(
    middle.numerator.mul(low.denominator).mul_int(2).sub(low.numerator.mul(middle.denominator)),
    middle.denominator.mul(low.denominator),
  )

  expect low.halfway_to(high) == middle and high.halfway_to(low) == middle
}

test "long fractions are put in order, however near they are" {
  long = Integer.from_int(3).pow(2_000)
  (top, gap) = (
    long.mul_int(each(-2, 0, 5)).add_int(-1),
    Integer.from_int(3).pow(each(1, 1_960, 1_962, 1_999)),
  )
  (low, high) = (Fraction(top, long), Fraction(top.add(gap), long))
  expect low.is_below(high) and not high.is_below(low) and not low.is_below(low)
}
