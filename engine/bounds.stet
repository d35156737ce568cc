// Fixed-point lower and upper bounds, and the rule for when they may be trusted.

import ./grains { is_rounding_of }
import ./segment { Width }

pub const fraction_bits = 32

// One lot, in the units that bounds are kept in.
pub const one = 1 << fraction_bits

// A number of lots that's somewhere from `low / one` to `high / one`, both included. One bid takes
// 64 bits, so no list of bids is long enough to overflow a sum.
pub data Bounds { low: i128, high: i128 }

// Whether `numerator / denominator` lots is within the bounds.
pub spec fn Bounds.holds(self, numerator: Int, denominator: Int) -> Bool {
  denominator > 0 and @low * denominator <= numerator * one <= @high * denominator
}

pub fn Bounds.whole(lots: Int) -> Bounds {
  claim result.holds(lots, 1)

  Bounds { low: i128(lots) * one, high: i128(lots) * one }
}

// Returns the tightest bounds on `numerator / width` lots, which has to fit an i32.
pub inline fn Bounds.ratio(numerator: Int, width: Width) -> Bounds {
  require -Int(width) <= numerator >> 31 < width

  claim result.holds(numerator, width)
  claim result.high - result.low <= 1 and numerator * one < (result.low + 1) * width

  // With 2^31 lots added, it takes one unsigned division, whose quotient fits in 64 bits.
  raised = u64(i128(numerator) + (Int(width) << 31))
  (quotient, rest) = (raised >> fraction_bits).div_wide(u64(u32.wrap(raised)) * one, width)
  low = i128(quotient) - (1 << 63)
  Bounds { low, high: low + Int(rest != 0) }
}

pub fn Bounds.plus(self, other: Bounds) -> Bounds {
  Bounds { low: @low + other.low, high: @high + other.high }
}

pub fn Bounds.minus(self, other: Bounds) -> Bounds {
  Bounds { low: @low - other.high, high: @high - other.low }
}

// Returns the number's sign, as -1 or 1, or none if it might be zero. Its callers turn to exact
// arithmetic on none.
pub fn Bounds.sign(self) -> Int? {
  claim (result is none) == @holds(0, 1)
  claim if result is some(sign) { sign == 1 or sign == -1 }

  if @low > 0 { 1 } else if @high < 0 { -1 } else { none }
}

// Returns the nearest whole number of lots, or none if the bounds reach a half.
pub fn Bounds.nearest(self) -> Int? {
  claim if result is some(lots) { lots * one - one / 2 < @low and @high < lots * one + one / 2 }

  raised = @plus(Bounds.ratio(1, 2))
  lots = Int(raised.high >> fraction_bits)
  if raised.minus(Bounds.whole(lots)).sign() == 1 { lots } else { none }
}

// A quick comparison that gives an answer gives the exact one.
pub proof fn a_trusted_sign_is_right(bounds: Bounds, numerator: Int, denominator: Int) {
  require bounds.holds(numerator, denominator)

  claim if bounds.sign() is some(sign) { sign * numerator > 0 }
}

pub proof fn a_trusted_rounding_is_right(bounds: Bounds, numerator: Int, denominator: Int) {
  require bounds.holds(numerator, denominator)

  claim if bounds.nearest() is some(lots) { is_rounding_of(lots, numerator, denominator) }
}

// Bounds on two fractions give bounds on their sum and on their difference.
pub proof fn arithmetic_keeps_bounds(x: Bounds, a: Int, b: Int, y: Bounds, c: Int, d: Int) {
  require x.holds(a, b), y.holds(c, d)

  claim x.plus(y).holds(a * d + c * b, b * d)
  claim x.minus(y).holds(a * d - c * b, b * d)
}
