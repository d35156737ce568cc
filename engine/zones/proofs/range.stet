// Why a zone's bids accept their quantities at every price in their area's range.

part of spot

pub spec fn Spot.suits_all_of(self, range: Range, bids: [Bid]) -> Bool {
  opaque

  every price: Ratio {
    if range.holds(price) {
      every bid in bids { @suits(bid, price) }
    }
  }
}

pub proof fn a_spot_suits_its_range(spot: Spot, found: Crossing, range: Range, bids: [Bid]) {
  require found.is_proper(), found.has_share(spot.share), found.has_range(range, spot.share)
  require spot.place == found.survey.place.index, every bid in bids { found.is_level_for(bid) }

  claim spot.suits_all_of(range, bids)

  prove every price: Ratio {
    if range.holds(price) {
      every bid in bids { spot.suits(bid, price) }
    }
  } by {
    prove every bid in bids { spot.suits(bid, price) } by {
      a_bid_suits_a_price_in_range(spot, found, range, bid, price)
    }
  }
}

proof fn a_bid_suits_a_price_in_range(
  spot: Spot,
  found: Crossing,
  range: Range,
  bid: Bid,
  price: Ratio,
) {
  require found.is_proper(), found.has_share(spot.share), found.has_range(range, spot.share)
  require spot.place == found.survey.place.index, found.is_level_for(bid), range.holds(price)

  claim spot.suits(bid, price)

  tick = spot.place.floor_div(phases)
  if found.first_balanced is some(first) {
    low = Ratio { top: first.index.floor_div(phases), bottom: 1 }
    the_ends_may_be_rewritten(range, low, Ratio { top: tick, bottom: 1 }, price)
    curve.it_accepts_all_of_a_level_range(
      bid.curve(),
      first.index,
      spot.place,
      price,
      spot.share.bottom,
    )
  } else {
    only = if spot.place.floor_mod(phases) == phases - 1 {
      spot.share.plus(tick)
    } else {
      Ratio { top: tick, bottom: 1 }
    }

    curve.it_accepts_the_way_to_the_next_place(bid.curve(), spot.place, spot.share)
    curve.it_accepts_the_same_price(bid.curve(), only, price, Ratio {
      top: spot.quantity(bid),
      bottom: spot.share.bottom,
    })
  }
}

proof fn the_ends_may_be_rewritten(range: Range, low: Ratio, high: Ratio, price: Ratio) {
  require range.lowest().value().is_same_as(low),
    range.highest().value().is_same_as(high),
    range.holds(price)

  claim low.is_at_most(price) and price.is_at_most(high)
}
