// The prices that would do for a book or an area, and the ways to choose among them.

import ./fraction { Fraction }
import ./grains { Ratio }

// `between` has the lowest price and the highest, which may be equal. Most ranges are `only`, and
// the methods that choose a price take the range, so that they hand that one on without a copy.
pub type Range = only(Fraction) | between(Fraction, Fraction)

pub fn Range.lowest(self) -> read Fraction {
  match self {
    :only(price) | :between(price, _) => price
  }
}

pub fn Range.highest(self) -> read Fraction {
  match self {
    :only(price) | :between(_, price) => price
  }
}

pub spec fn Range.holds(self, price: Ratio) -> Bool {
  @lowest().value().is_at_most(price) and price.is_at_most(@highest().value())
}

// Whether the range is between these two ticks.
pub spec fn Range.spans(self, low: Int, high: Int) -> Bool {
  self is :between(lowest, highest)
    and low <= high
    and lowest.value() == Ratio { top: low, bottom: 1 }
    and highest.value() == Ratio { top: high, bottom: 1 }
}

pub fn Range.middle(take self) -> Fraction {
  match take self {
    :only(price) => price
    :between(lowest, highest) => lowest.halfway_to(highest)
  }
}

pub fn Range.nearest_to(take self, wanted: Fraction) -> Fraction {
  match take self {
    :only(price) => price
    :between(lowest, highest) => {
      if wanted.is_below(lowest) { return lowest }
      if highest.is_below(wanted) { highest } else { wanted }
    }
  }
}

// Returns the price that's nearest to a reference. Making that a fraction would add 2% to a small
// auction, so it's only done where there's a choice.
pub fn Range.price_for(take self, reference: i32) -> Fraction {
  if self is :only(_) { @middle() } else { @nearest_to(Fraction.of(reference)) }
}

// These rule out the prices on one side of a bound, which has to leave at least one.
pub fn Range.keep_at_most(edit self, most: Fraction) {
  if edit self is :between(_, highest) and most.is_below(highest) { highest = most }
}

pub fn Range.keep_at_least(edit self, least: Fraction) {
  if edit self is :between(lowest, _) and lowest.is_below(least) { lowest = least }
}
