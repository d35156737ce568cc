// Remembers the middles of ranges. Putting the middle of two long prices in lowest terms takes
// milliseconds, and every area between those prices has the same range.

import ../fraction { Fraction }
import ../range { Range }

pub type Middles { known: Map<Range, Fraction> }

pub fn Middles.new() -> Middles { Middles { known: Map() } }

pub fn Middles.of(edit self, range: Range) -> Fraction {
  if range is :between(lowest, highest)
      and lowest.is_long()
      and highest.is_long()
      and lowest != highest {
    return @known.get_or_insert_by(range, () => (copy range).middle())
  }

  (copy range).middle()
}
