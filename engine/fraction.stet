// The exact numbers that callers are given.

import big { Integer }

import ./gcd { gcd }

// A fraction in lowest terms, with a positive denominator, so `==` compares values.
pub type Fraction { pub readonly numerator: Integer, pub readonly denominator: Integer }
  where denominator.sign() > 0

pub Fraction is Equal

// Prints as `-7/2`, or as `3` if it's whole. The parts may have thousands of digits.
pub Fraction is Shown {
  fn text(self) -> Text {
    if @denominator.to_int() == 1 { "{@numerator}" } else { "{@numerator}/{@denominator}" }
  }
}

// Returns `numerator / denominator` in lowest terms.
pub fn Fraction.new(numerator: Integer, denominator: Integer) -> Fraction {
  require denominator.sign() > 0

  common = gcd(numerator.magnitude, denominator.magnitude).to_integer()
  Fraction {
    numerator: quotient(numerator, common, :down),
    denominator: quotient(denominator, common, :down),
  }
}

// Returns `numerator / denominator` in lowest terms.
pub fn Fraction.of(numerator: Int, denominator: Int = 1) -> Fraction {
  require denominator > 0

  Fraction(Integer.from_int(numerator), Integer.from_int(denominator))
}

// Rounds to a whole number.
pub fn Fraction.round(self, rounding: Round) -> Integer {
  quotient(@numerator, @denominator, rounding)
}

// Returns the nearest float, or none if that would be infinite, which a price never is.
pub fn Fraction.to_float(self) -> F64? { @numerator.divide_to_float(@denominator) }

// Adding a whole number leaves a fraction in lowest terms, so this needs no gcd.
internal fn Fraction.plus(self, whole: Int) -> Fraction {
  Fraction { numerator: @numerator.add(@denominator.mul_int(whole)), denominator: @denominator }
}

fn quotient(dividend: Integer, divisor: Integer, rounding: Round) -> Integer {
  dividend.div_rounded(divisor, rounding) else panic("denominators and their factors aren't zero")
}
