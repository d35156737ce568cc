// The exact numbers that callers are given.

import big { Integer }

import ./gcd { gcd }
import ./grains { Ratio }

// A fraction in lowest terms, with a positive denominator, so `==` compares values.
pub type Fraction { pub readonly numerator: Integer, pub readonly denominator: Integer }
  where denominator.sign() > 0

pub Fraction is Equal

pub spec fn Fraction.value(self) -> Ratio {
  Ratio { top: @numerator.value(), bottom: @denominator.value() }
}

// Prints as `-7/2`, or as `3` if it's whole. The parts may have thousands of digits.
pub Fraction is Shown {
  fn text(self) -> Text {
    if @denominator.to_int() == 1 { "{@numerator}" } else { "{@numerator}/{@denominator}" }
  }
}

// Returns `numerator / denominator` in lowest terms.
pub fn Fraction.new(numerator: Integer, denominator: Integer) -> Fraction {
  require denominator.sign() > 0

  claim result.value().is_same_as(Ratio { top: numerator.value(), bottom: denominator.value() })

  common = gcd(numerator.magnitude, denominator.magnitude).to_integer()
  Fraction {
    numerator: divide_out(numerator, common),
    denominator: divide_out(denominator, common),
  }
}

// Returns `numerator / denominator` in lowest terms.
pub fn Fraction.of(numerator: Int, denominator: Int = 1) -> Fraction {
  require denominator > 0

  claim result.value().is_same_as(Ratio { top: numerator, bottom: denominator })
  claim if denominator == 1 { result.value() == Ratio { top: numerator, bottom: 1 } }

  // This is far quicker than `Fraction.new`. `gcd` gets the remainder, as it refuses the lowest
  // Int.
  common = if denominator == 1 { 1 } else { denominator.gcd(numerator % denominator) }
  Fraction {
    numerator: Integer.from_int(numerator / common),
    denominator: Integer.from_int(denominator / common),
  }
}

// Rounds to a whole number.
pub fn Fraction.round(self, rounding: Round) -> Integer {
  claim big.is_rounded_quotient(result.value(), @numerator.value(), @denominator.value(), rounding)

  @numerator.div_rounded(@denominator, rounding) else panic("the denominator is positive")
}

// Returns the nearest float, or none if that would be infinite, which a price never is.
pub fn Fraction.to_float(self) -> F64? { @numerator.divide_to_float(@denominator) }

// Adding a whole number leaves a fraction in lowest terms, so this needs no gcd.
internal fn Fraction.plus(self, whole: Int) -> Fraction {
  claim result.value() == @value().plus(whole)

  Fraction { numerator: @numerator.add(@denominator.mul_int(whole)), denominator: @denominator }
}

// With shorter denominators, plain arithmetic is about as quick as any way around it.
internal fn Fraction.is_long(self) -> Bool { @denominator.magnitude.bit_length() > 1_000 }

internal fn Fraction.is_below(self, other: Fraction) -> Bool {
  claim result == not other.value().is_at_most(@value())

  if self == other { return false }

  // Unless their leading digits tie, long fractions needn't be multiplied.
  if @is_long() and other.is_long() {
    (ours, theirs) = (@leading_digits(), other.leading_digits())
    proof {
      digits_keep_order(@value(), other.value(), theirs.value())
      digits_keep_order(other.value(), @value(), ours.value())
    }

    order = ours.compare(theirs)
    if order != 0 { return order < 0 }
  }

  @numerator.mul(other.denominator).compare(other.numerator.mul(@denominator)) < 0
}

const scale = 1 << 62

// Returns the fraction times `scale`, rounded down.
fn Fraction.leading_digits(self) -> Integer {
  claim 0 <= @value().top * scale - result.value() * @value().bottom < @value().bottom

  @numerator.mul_int(scale).div_rem_floor(@denominator)?.quotient
    else panic("the denominator is positive")
}

// If one number is short of some digits and another reaches them, the first is the smaller.
proof fn digits_keep_order(low: Ratio, high: Ratio, digits: Int) {
  require low.bottom > 0, high.bottom > 0

  claim if low.top * scale < digits * low.bottom and digits * high.bottom <= high.top * scale {
    low.top * high.bottom < high.top * low.bottom
  }

  // Over one denominator, the digits are between the two numbers.
  scaling_keeps_order(low.top * scale, digits * low.bottom, high.bottom)
  scaling_keeps_order(digits * high.bottom, high.top * scale, low.bottom)
}

internal fn Fraction.halfway_to(self, other: Fraction) -> Fraction {
  claim result.value().is_same_as(grains.middle_of(@value(), other.value()))

  if self == other { return self }

  // Most ranges are between ticks, and need no long integers.
  if @to_tick() is some(ours) and other.to_tick() is some(theirs) {
    return Fraction.of(Int(ours) + theirs, 2)
  }

  sum = @numerator.mul(other.denominator).add(other.numerator.mul(@denominator))
  denominator = @denominator.mul(other.denominator).mul_int(2)

  // Both are in lowest terms, so all that can cancel is a 2, and what the denominators share, once
  // from each. That's short if either of them is, which makes the gcd quick.
  shared = gcd(@denominator.magnitude, other.denominator.magnitude).to_integer()
  common = gcd(sum.magnitude, shared.mul(shared).mul_int(2).magnitude).to_integer()
  Fraction { numerator: divide_out(sum, common), denominator: divide_out(denominator, common) }
}

// Returns the whole price that this is, if it's one.
fn Fraction.to_tick(self) -> i32? {
  if @denominator.to_int() == 1 { i32.of(try @numerator.to_int()) } else { none }
}

// The gcd isn't proved. But the remainder comes free, and with it a wrong gcd can't change a value.
internal fn divide_out(number: Integer, factor: Integer) -> Integer {
  claim result.value() * factor.value() == number.value()

  division = number.div_rem_truncated(factor) else panic("the gcd isn't zero")
  if not division.remainder.is_zero() { panic("the gcd divides both parts") }
  division.quotient
}
