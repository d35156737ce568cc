// The rules that take more than one call of `clear`, or that judge its answer by the bids alone.

import ./crossing { Bid, clear }
import ./engine/auction { crossing_share, exact_price, exact_quantity }
import ./engine/curve { accepts, has_a_buyer, has_a_seller }
import ./engine/grains { Ratio }

// At the price that `clear` gives, every bid accepts its exact quantity, and those add up to zero.
pub proof fn the_price_balances_the_bids(bids: [Bid]) {
  require has_a_buyer(bids), has_a_seller(bids)

  claim bids.sum(bid => exact_quantity(bids, bid)) == 0
  claim every bid in bids {
    accepts(bid.curve(), exact_price(bids), auction.exact_grains(bids, bid))
  } by {
    auction.a_bid_accepts_its_quantity(bids, bid)
  }

  auction.the_quantities_cancel(bids)
}

pub proof fn the_order_changes_neither_price_nor_volume(bids: [Bid], shuffled: [Bid]) {
  require is_permutation(bids, shuffled)

  claim if clear(bids) returns one and clear(shuffled) returns other {
    one.price.value().is_same_as(other.price.value()) and one.volume == other.volume
  }

  if clear(bids) returns one and clear(shuffled) returns other {
    auction.the_order_does_not_matter(bids, shuffled)
    grains.two_ratios_equal_a_third(one.price.value(), other.price.value(), exact_price(bids))
    scaling_keeps_order(one.volume, other.volume, auction.exact_lot(bids))
  }
}

// Nobody buys above their last price, or sells below their first.
pub proof fn nobody_trades_beyond_their_prices(bids: [Bid], at: Size) {
  require at < bids.size

  points = bids[at].curve()
  claim if clear(bids) returns outcome {
    Ratio { top, bottom } = outcome.price.value()
    (outcome.awards[at] <= 0 or top <= points[points.size - 1].price * bottom)
      and (outcome.awards[at] >= 0 or top >= points[0].price * bottom)
  }

  if clear(bids) returns outcome {
    auction.a_bid_accepts_its_quantity(bids, bids[at])
    curve.it_accepts_no_trade_beyond_its_ends(
      points,
      exact_price(bids),
      auction.exact_grains(bids, bids[at]),
    )
    scaling_keeps_order(outcome.awards[at], 0, auction.exact_lot(bids))
    grains.the_same_ratio_compares_alike(outcome.price.value(), exact_price(bids), points[0].price)
    grains.the_same_ratio_compares_alike(
      outcome.price.value(),
      exact_price(bids),
      points[points.size - 1].price,
    )
  }
}
