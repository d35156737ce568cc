// Exact quantities over one denominator, so that adding and comparing them takes no gcd.

part proofs/amounts

import big { Integer }

import ../fraction { Fraction, divide_out }
import ../gcd { gcd }
import ../grains { Ratio, is_within_a_lot, lot, lot_at }
import ../long_segment { LongSegment }

// A quantity of `value / per_lot` lots, which needn't be in lowest terms.
pub data Amount { value: Integer, per_lot: Integer }

pub spec fn Amount.ratio(self) -> Ratio { Ratio { top: @value.value(), bottom: @per_lot.value() } }

// Returns -1, 0 or 1, as it's less than, equal to or more than these lots.
pub fn Amount.compare(self, lots: Int) -> Int { @value.compare(@per_lot.mul_int(lots)) }

// A line's flow, after rounding and before.
pub data Flow { lots: Int, exact: Amount }

pub fn Flow.whole(lots: Int) -> Flow {
  Flow { lots, exact: Amount { value: Integer.from_int(lots), per_lot: Integer.from_int(1) } }
}

pub spec fn is_value_of(segment: LongSegment, share: Ratio, value: Int, per_lot: Int) -> Bool {
  opaque

  value * segment.width.value() * share.bottom
    == (segment.start.value() * share.bottom - segment.drop.value() * share.top) * per_lot
}

// A unit in which some segments all have whole quantities, after a share of the way. A lot is
// `per_lot` units, and the share is `passed / per_lot`.
pub type Scale { pub readonly per_lot: Integer, passed: Integer } where per_lot.sign() > 0

pub spec fn Scale.share(self) -> Ratio { Ratio { top: @passed.value(), bottom: @per_lot.value() } }

pub spec fn Scale.measures(self, segment: LongSegment, units: Integer) -> Bool {
  is_value_of(segment, @share(), units.value(), @per_lot.value())
}

pub fn Scale.new(segments: [LongSegment], share: Fraction) -> Scale {
  claim result.share().is_same_as(share.value())

  width = common_width(segments)
  Scale { per_lot: width.mul(share.denominator), passed: width.mul(share.numerator) }
}

// Returns the quantity of one of the segments that the scale was made for, in its units.
pub fn Scale.measure(self, segment: LongSegment) -> Integer {
  claim @measures(segment, result)

  divide_out(segment.start.mul(@per_lot).sub(segment.drop.mul(@passed)), segment.width)
}

// Returns the least common multiple. The product would grow with every zone, however plain its
// bids.
fn common_width(segments: [LongSegment]) -> Integer {
  var common = Integer.from_int(1)
  for LongSegment { width, .. } in segments {
    rest = common.div_rem_floor(width)?.remainder else panic("a width is positive")
    common = common.mul(divide_out(width, gcd(width.magnitude, rest.magnitude).to_integer()))
  }

  common
}
