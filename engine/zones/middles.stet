// Remembers the middles of ranges. Putting the middle of two long prices in lowest terms takes
// milliseconds, and every area between those prices has the same range.

import ../fraction { Fraction }
import ../range { Range }

pub type Middles { known: Map<Range, Fraction> }

pub fn Middles.new() -> Middles { Middles { known: Map() } }

pub fn Middles.of(edit self, range: Range) -> Fraction {
  if not is_slow(range) { return (copy range).middle() }

  @known.get_or_insert_by(range, () => (copy range).middle())
}

// Any other range's middle is too quick to be worth the memory.
fn is_slow(range: Range) -> Bool {
  range is :between(low, high) and low.is_long() and high.is_long() and low != high
}
