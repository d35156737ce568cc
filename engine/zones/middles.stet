// Remembers the middles of ranges. Putting the middle of two long prices in lowest terms takes
// milliseconds, and every area between those prices has the same range.

import ../fraction { Fraction }

pub type Middles { known: Map<(Fraction, Fraction), Fraction> }

pub fn Middles.new() -> Middles { Middles { known: Map() } }

pub fn Middles.between(edit self, lowest: Fraction, highest: Fraction) -> Fraction {
  if lowest == highest or not (lowest.is_long() and highest.is_long()) {
    return lowest.halfway_to(highest)
  }

  @known.get_or_insert_by((lowest, highest), () => lowest.halfway_to(highest))
}
