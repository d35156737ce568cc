// Finds the exact price at which sloped bids balance, and each bid's award in whole lots.

pub module

import ./engine/awards { award, no_bid_has_two_movers }
import ./engine/bid
import ./engine/fraction
import ./engine/search
import ./engine/share { Share }

pub type Point = bid.Point
pub type Bid = bid.Bid
pub type BidError = bid.BidError
pub type ClearError = search.ClearError
pub type Fraction = fraction.Fraction

pub data Outcome {
  // Where demand equals supply, in ticks. If a range of prices balances, this is its middle.
  price: Fraction,
  // The nearest tick, with a half going away from zero. For another rule, use `price.round`.
  rounded_price: i32,
  // The lots bought, which are also the lots sold. It's the exact volume, with a half rounded up.
  volume: Int,
  // Each bid's lots, in the order of the bids: positive if it buys, and negative if it sells. Each
  // is the bid's quantity at the exact price, rounded up or down.
  awards: List<Int>,
}

// Runs the auction.
pub fn clear(bids: [Bid]) -> Outcome fails ClearError {
  // Every bid has an award, and lots bought equal lots sold.
  claim if succeeds { result.awards.size == bids.size and result.awards.sum() == 0 }
  claim if succeeds { result.volume == result.awards.sum(lots => max(lots, 0)) }

  var found = search.find_crossing(bids)
  proof no_bid_has_two_movers(found.survey.movers, bids.size)
  var awards = found.survey.levels.take()
  var share = Share(found.survey)
  volume = award(found.survey, edit share, edit awards)
  price = found.price(edit share)
  nearest = price.round(:half_up).to_int() else panic("the price is among the bids' prices")
  Outcome { price, rounded_price: i32(nearest), volume, awards }
}
