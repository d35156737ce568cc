// Exact quantities over one denominator, so that adding and comparing them takes no gcd.

import big { Integer }

import ../fraction { Fraction, divide_out }
import ../gcd { gcd }
import ../long_line { LongLine }

// Each quantity is its value over `per_lot`, in lots.
pub data Amounts { values: List<Integer>, per_lot: Integer }

// Returns each line's quantity after this share of the way.
pub fn Amounts.new(lines: [LongLine], share: Fraction) -> Amounts {
  width = common_width(lines)
  per_lot = width.mul(share.denominator)
  passed = width.mul(share.numerator)
  values = lines.map(line => {
    divide_out(line.start.mul(per_lot).sub(line.drop.mul(passed)), line.width)
  })

  Amounts { values, per_lot }
}

// Returns the least common multiple. The product would grow with every zone, however plain its
// bids.
fn common_width(lines: [LongLine]) -> Integer {
  var common = Integer.from_int(1)
  for LongLine { width, .. } in lines {
    rest = common.div_rem_floor(width)?.remainder else panic("a width is positive")
    common = common.mul(divide_out(width, gcd(width.magnitude, rest.magnitude).to_integer()))
  }

  common
}
