// Exact quantities over one denominator, so that adding and comparing them takes no gcd.

part proofs/amounts

import big { Integer }

import ../fraction { Fraction, divide_out }
import ../gcd { gcd }
import ../grains { Ratio, is_within_a_lot, lot, lot_at }
import ../long_segment { LongSegment }

// A quantity of `value / per_lot` lots, which needn't be in lowest terms.
pub data Amount { value: Integer, per_lot: Integer }

pub spec fn Amount.ratio(self) -> Ratio { Ratio { top: @value.value(), bottom: @per_lot.value() } }

// Returns -1, 0 or 1, as it's less than, equal to or more than these lots.
pub fn Amount.compare(self, lots: Int) -> Int { @value.compare(@per_lot.mul_int(lots)) }

// A line's flow, after rounding and before.
pub data Flow { lots: Int, exact: Amount }

pub fn Flow.whole(lots: Int) -> Flow {
  Flow { lots, exact: Amount { value: Integer.from_int(lots), per_lot: Integer.from_int(1) } }
}

// Each quantity is its value over `per_lot`, in lots.
pub data Amounts { values: List<Integer>, per_lot: Integer }

pub spec fn is_value_of(segment: LongSegment, share: Ratio, value: Int, per_lot: Int) -> Bool {
  opaque

  value * segment.width.value() * share.bottom
    == (segment.start.value() * share.bottom - segment.drop.value() * share.top) * per_lot
}

// Returns each segment's quantity after this share of the way.
pub fn Amounts.new(segments: [LongSegment], share: Fraction) -> Amounts {
  claim result.values.size == segments.size
  claim every at, segment in segments {
    is_value_of(segment, share.value(), result.values[at].value(), result.per_lot.value())
  }

  width = common_width(segments)
  per_lot = width.mul(share.denominator)
  passed = width.mul(share.numerator)
  var values = List<Integer>()
  for at, segment in segments {
    invariant values.size == at
    invariant every k in 0..at {
      is_value_of(segments[k], share.value(), values[k].value(), per_lot.value())
    }

    value = divide_out(segment.start.mul(per_lot).sub(segment.drop.mul(passed)), segment.width)
    values.push(value)
  }

  Amounts { values, per_lot }
}

// Returns the least common multiple. The product would grow with every zone, however plain its
// bids.
fn common_width(segments: [LongSegment]) -> Integer {
  var common = Integer.from_int(1)
  for LongSegment { width, .. } in segments {
    rest = common.div_rem_floor(width)?.remainder else panic("a width is positive")
    common = common.mul(divide_out(width, gcd(width.magnitude, rest.magnitude).to_integer()))
  }

  common
}
