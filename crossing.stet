// Finds the exact price at which sloped bids balance, and each bid's award in whole lots.

pub module

import ./engine/bid
import ./engine/fraction
import ./engine/search

pub type Point = bid.Point
pub type Bid = bid.Bid
pub type BidError = bid.BidError
pub type ClearError = search.ClearError
pub type Fraction = fraction.Fraction

pub data Outcome {
  // Where demand equals supply, in ticks. If a range of prices balances, this is its middle.
  price: Fraction,
  // The nearest tick, with a half going away from zero. For another rule, use `price.round`.
  rounded_price: i32,
}

// Runs the auction.
pub fn clear(bids: [Bid]) -> Outcome fails ClearError {
  found = search.find_crossing(bids)
  nearest = found.price.round(:half_up).to_int() else panic("the price is among the bids' prices")
  Outcome { price: found.price, rounded_price: i32(nearest) }
}
