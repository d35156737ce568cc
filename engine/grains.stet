// The unit that claims count exact quantities in. Nothing here is built into the package.
//
// A grain is so small a part of a lot that a fraction over any u64 is a whole number of them. So
// a claim can add up thousands of fractions as plain integers.

// The grains in one lot.
pub spec fn lot() -> Int {
  opaque

  claim result > 0

  product_except(u64.max_value(), 0)
}

// The grains in `1 / width` of a lot.
pub spec fn lot_over(width: Int) -> Int {
  opaque

  claim result > 0
  claim if 0 < width <= u64.max_value() { result * width == lot() } by {
    unfold lot()
    one_factor_is_left_out(u64.max_value(), width)
  }

  product_except(u64.max_value(), width)
}

// An exact number, which needn't be in lowest terms.
pub spec data Ratio { top: Int, bottom: Int }

pub spec fn Ratio.is_same_as(self, other: Ratio) -> Bool {
  @bottom > 0 and other.bottom > 0 and @top * other.bottom == other.top * @bottom
}

pub spec fn Ratio.plus(self, whole: Int) -> Ratio { Ratio { ..self, top: @top + whole * @bottom } }

// The number that's as far from `middle` on the other side.
pub spec fn Ratio.mirrored_in(self, middle: Ratio) -> Ratio {
  Ratio { top: 2 * middle.top * @bottom - @top * middle.bottom, bottom: @bottom * middle.bottom }
}

pub spec fn Ratio.distance_to(self, whole: Int) -> Ratio {
  Ratio { ..self, top: (@top - whole * @bottom).abs() }
}

pub spec fn Ratio.is_between(self, low: Int, high: Int) -> Bool {
  @bottom > 0 and low * @bottom <= @top <= high * @bottom
}

pub spec fn Ratio.is_at_most(self, other: Ratio) -> Bool {
  @bottom > 0 and other.bottom > 0 and @top * other.bottom <= other.top * @bottom
}

pub spec fn middle_of(a: Ratio, b: Ratio) -> Ratio {
  Ratio { top: a.top * b.bottom + b.top * a.bottom, bottom: 2 * a.bottom * b.bottom }
}

// A quantity at a share of the way is counted in finer grains, of which a lot has this many.
pub spec fn lot_at(share: Ratio) -> Int {
  opaque

  claim if share.bottom > 0 { result > 0 }

  lot() * share.bottom
}

// Whether `whole` is the nearest whole number to `top / bottom`, with a half going up.
pub spec fn is_rounding_of(whole: Int, top: Int, bottom: Int) -> Bool {
  -bottom < 2 * (whole * bottom - top) <= bottom
}

// Whether `lots` is less than a lot from a quantity at a share of the way.
pub spec fn is_within_a_lot(lots: Int, quantity: Int, share: Ratio) -> Bool {
  -lot_at(share) < lots * lot_at(share) - quantity < lot_at(share)
}

pub spec fn sign_of(number: Int) -> Int { Int(number > 0) - Int(number < 0) }

// The product of the numbers from 1 to `last`, other than `left_out`.
spec fn product_except(last: Int, left_out: Int) -> Int {
  opaque

  claim result > 0

  if last <= 0 { return 1 }
  product_except(last - 1, left_out) * if last == left_out { 1 } else { last }
}

proof fn one_factor_is_left_out(last: Int, factor: Int) {
  claim product_except(last, 0)
    == product_except(last, factor) * if 0 < factor <= last { factor } else { 1 }

  if last > 0 { one_factor_is_left_out(last - 1, factor) }
}

pub proof fn whole_lots_come_out(numerator: Int, lots: Int, width: Int) {
  require 0 < width <= u64.max_value()

  claim numerator * lot_over(width) == lots * lot() + (numerator - lots * width) * lot_over(width)
}

pub proof fn a_common_factor_cancels(numerator: Int, width: Int, factor: Int) {
  require width > 0, factor > 0, width * factor <= u64.max_value()

  claim numerator * factor * lot_over(width * factor) == numerator * lot_over(width)
}

pub proof fn the_same_ratio_rounds_alike(a: Ratio, b: Ratio, whole: Int) {
  require a.is_same_as(b), is_rounding_of(whole, a.top, a.bottom)

  claim is_rounding_of(whole, b.top, b.bottom)
}

pub proof fn the_same_ratio_compares_alike(a: Ratio, b: Ratio, whole: Int) {
  require a.is_same_as(b)

  claim sign_of(a.top - whole * a.bottom) == sign_of(b.top - whole * b.bottom)
}

pub proof fn two_ratios_equal_a_third(a: Ratio, b: Ratio, third: Ratio) {
  require a.is_same_as(third), b.is_same_as(third)

  claim a.is_same_as(b)
}
