// Compares quantities at the crossing. The crossing's fraction may have thousands of digits, so
// bounds are tried first.

import big { Integer }

import ./bounds { Bounds, fraction_bits, one }
import ./fraction { Fraction }
import ./line { Line }
import ./long_line { LongLine }

// How far along their lines the bids balance, exactly and as its first 64 binary digits.
pub type Share { exact: Fraction, digits: u64 }

// A line's value at a Share.
pub data Quantity { line: Line, bounds: Bounds }

// `exact` has to be at least 0 and less than 1.
pub fn Share.new(take exact: Fraction) -> Share {
  scaled = exact.numerator.shl(64).div_rounded(exact.denominator, :floor)?.to_i128()
    else panic("a share is less than 1")
  Share { exact, digits: u64(scaled) }
}

pub fn Share.quantity(self, line: Line) -> Quantity {
  // The digits that are cut from the share and from the product each cost less than one unit.
  most_dropped = ((i128(line.drop) * @digits) >> (64 - fraction_bits)) + 2
  low = (i128(line.start) * one - most_dropped).floor_div(line.width)
  Quantity { line, bounds: Bounds { low, high: low + 3 } }
}

// Splits a quantity into whole lots, rounded down, and what's left. That's none if nothing is.
pub fn Share.split(self, line: Line) -> (Int, Quantity?) {
  if line.drop == 0 and line.width == 1 { return (line.start, none) }

  quantity = @quantity(line)
  guess = Int(quantity.bounds.high >> fraction_bits)
  rest = quantity.minus(guess)
  sign = rest.bounds.sign() else @exact_sign(rest.line.start, line.drop)
  if sign == 0 { return (guess, none) }

  // The bounds are much less than a lot apart, so the guess is at most one too high.
  if sign > 0 { (guess, rest) } else { (guess - 1, rest.minus(-1)) }
}

// Returns -1, 0 or 1, as `a` is less than, equal to or more than `b`.
pub fn Share.compare(self, a: Quantity, b: Quantity) -> Int {
  a.bounds.minus(b.bounds).sign() else @exact_sign(
    i128(a.line.start) * b.line.width - i128(b.line.start) * a.line.width,
    i128(a.line.drop) * b.line.width - i128(b.line.drop) * a.line.width,
  )
}

// Returns the whole number nearest to the sum. A half goes up.
pub fn Share.rounded_sum(self, quantities: [Quantity]) -> Int {
  var sum = Bounds.ratio(1, 2)
  for quantity in quantities { sum = sum.plus(quantity.bounds) }

  guess = Int(sum.high >> fraction_bits)
  if sum.minus(Bounds.whole(guess)).sign() == 1 { return guess }

  LongLine { start, drop, width } = LongLine.sum(quantities.map(quantity => quantity.line))
  numerator = start.mul(@exact.denominator).sub(drop.mul(@exact.numerator))
  denominator = width.mul(@exact.denominator)
  numerator.shl(1).add(denominator).div_rounded(denominator.shl(1), :floor)?.to_int()
    else panic("the exact sum is within its bounds")
}

// Returns the sign of `start - drop * share`.
fn Share.exact_sign(self, start: i128, drop: i128) -> Int {
  // Equal bids tie all the time, and take this way out.
  if drop == 0 or @exact.numerator.is_zero() { return Int(start.sign()) }

  dropped = Integer.from_i128(drop).mul(@exact.numerator)
  Integer.from_i128(start).mul(@exact.denominator).compare(dropped)
}

fn Quantity.minus(self, lots: Int) -> Quantity {
  Quantity {
    line: Line { ..@line, start: @line.start - lots * @line.width },
    bounds: @bounds.minus(Bounds.whole(lots)),
  }
}
