// The unit that claims count exact quantities in. Nothing here is built into the package.
//
// A grain is so small a part of a lot that a fraction over any u64 is a whole number of them. So
// a claim can add up thousands of fractions as plain integers.

// The grains in one lot.
pub spec fn lot() -> Int {
  opaque

  claim result > 0

  product_except(u64.max_value(), 0)
}

// The grains in `1 / width` of a lot.
pub spec fn lot_over(width: Int) -> Int {
  opaque

  claim result > 0
  claim if 0 < width <= u64.max_value() { result * width == lot() } by {
    unfold lot()
    one_factor_is_left_out(u64.max_value(), width)
  }

  product_except(u64.max_value(), width)
}

pub spec fn sign_of(number: Int) -> Int { Int(number > 0) - Int(number < 0) }

// The product of the numbers from 1 to `last`, other than `left_out`.
spec fn product_except(last: Int, left_out: Int) -> Int {
  opaque

  claim result > 0

  if last <= 0 { return 1 }
  product_except(last - 1, left_out) * if last == left_out { 1 } else { last }
}

proof fn one_factor_is_left_out(last: Int, factor: Int) {
  claim product_except(last, 0)
    == product_except(last, factor) * if 0 < factor <= last { factor } else { 1 }

  if last > 0 { one_factor_is_left_out(last - 1, factor) }
}

pub proof fn whole_lots_come_out(numerator: Int, lots: Int, width: Int) {
  require 0 < width <= u64.max_value()

  claim numerator * lot_over(width) == lots * lot() + (numerator - lots * width) * lot_over(width)
}

pub proof fn a_common_factor_cancels(numerator: Int, width: Int, factor: Int) {
  require width > 0, factor > 0, width * factor <= u64.max_value()

  claim numerator * factor * lot_over(width * factor) == numerator * lot_over(width)

  prove width <= width * factor

  scaling_keeps_order(factor * lot_over(width * factor), lot_over(width), width)
  prove factor * lot_over(width * factor) == lot_over(width)
}
