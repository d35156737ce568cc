// The right answer for a book, in the words that `clear`'s claims use. None of this is built.
//
// proved.stet shows that this price and these quantities are what the bids asked for.

part proofs/auction, proofs/reference, proofs/two_way

import ./bid { Bid }
import ./curve {
  accepts, all_offers_for, excess_at, gap_at, has_a_buyer, has_a_seller, is_last_with, is_two_way,
  least_at, most_at, offer_for, wanted,
}
import ./grains { Ratio, is_rounding_of, lot, lot_at, sign_of }
import ./mover { Mover }
import ./place { highest, lowest, phases, place_of }
import ./awards {
  bought, exactly_bought, extra, floor_of, is_fair, is_fair_to, keeps_levels, rest_of,
}
import ./range { Range }
import ./survey { Survey, movers_for, movers_make_the_difference }

// The last place up to `from` where demand exceeds supply by at least `least` grains.
pub spec fn last_with(least: Int, bids: [Bid], from: Int) -> Int {
  opaque

  decreases from - lowest

  if from <= lowest or excess_at(bids, from) >= least {
    from
  } else {
    last_with(least, bids, from - 1)
  }
}

// Demand meets supply at `crossing_share` of the way from this place to the next.
pub spec fn crossing_place(bids: [Bid]) -> Int { last_with(0, bids, highest) }

pub spec fn crossing_share(bids: [Bid]) -> Ratio {
  excess = excess_at(bids, crossing_place(bids))
  Ratio { top: excess, bottom: excess - excess_at(bids, crossing_place(bids) + 1) }
}

pub spec fn exact_price(bids: [Bid]) -> Ratio {
  (place, share) = (crossing_place(bids), crossing_share(bids))
  if share.top == 0 {
    first_balanced = last_with(1, bids, highest) + 1
    return Ratio { top: first_balanced.floor_div(phases) + place.floor_div(phases), bottom: 2 }
  }

  is_on_a_slope = place.floor_mod(phases) == phases - 1
  if is_on_a_slope {
    share.plus(place.floor_div(phases))
  } else {
    Ratio { top: place.floor_div(phases), bottom: 1 }
  }
}

// The price that balances and is nearest to a reference.
pub spec fn price_for_reference(bids: [Bid], reference: Int) -> Ratio {
  if crossing_share(bids).top != 0 { return exact_price(bids) }

  (first, last) = (last_with(1, bids, highest) + 1, crossing_place(bids))
  Ratio { top: min(max(reference, first.floor_div(phases)), last.floor_div(phases)), bottom: 1 }
}

// Whether the range has just the prices that balance.
pub spec fn is_the_range(range: Range, bids: [Bid]) -> Bool {
  (first, last) = (last_with(1, bids, highest) + 1, crossing_place(bids))
  if crossing_share(bids).top == 0 {
    range.spans(first.floor_div(phases), last.floor_div(phases))
  } else {
    range is :only(price) and price.value().is_same_as(exact_price(bids))
  }
}

// A bid's signed quantity at the crossing. A lot is `exact_lot` of these units.
pub spec fn exact_quantity(bids: [Bid], bid: Bid) -> Int {
  opaque

  (place, share) = (crossing_place(bids), crossing_share(bids))
  wanted(bid.curve(), place) * (share.bottom - share.top)
    + wanted(bid.curve(), place + 1) * share.top
}

pub spec fn exact_lot(bids: [Bid]) -> Int { lot_at(crossing_share(bids)) }

pub spec fn exact_grains(bids: [Bid], bid: Bid) -> Ratio {
  Ratio { top: exact_quantity(bids, bid), bottom: crossing_share(bids).bottom }
}

pub spec fn exact_volume(bids: [Bid]) -> Int { bids.sum(bid => max(exact_quantity(bids, bid), 0)) }

// Whether the book has a price, and it's this whole one.
pub spec fn clears_at(bids: [Bid], price: Int) -> Bool {
  has_a_buyer(bids)
    and has_a_seller(bids)
    and exact_price(bids).is_same_as(Ratio { top: price, bottom: 1 })
}

// All that the two-way bids buy, plus all that they sell.
pub spec fn traded_two_way(bids: [Bid], price: Int) -> Int {
  bids.sum(bid => if is_two_way(bid, price) { exact_quantity(bids, bid).abs() } else { 0 })
}

// How much more than its exact quantity a bid would buy at a whole price, and how much more it
// would sell.
pub spec fn unbought(bids: [Bid], bid: Bid, price: Int) -> Int {
  most_at(bid.curve(), price) * crossing_share(bids).bottom - exact_quantity(bids, bid)
}

pub spec fn unsold(bids: [Bid], bid: Bid, price: Int) -> Int {
  exact_quantity(bids, bid) - least_at(bid.curve(), price) * crossing_share(bids).bottom
}

// How far a bid's award is above its exact quantity.
pub spec fn error_of(bids: [Bid], awards: [Int], at: Int) -> Int {
  require 0 <= at < bids.size, awards.size == bids.size

  awards[at] * exact_lot(bids) - exact_quantity(bids, bids[at])
}

pub spec fn are_within_a_lot(bids: [Bid], awards: [Int]) -> Bool {
  awards.size == bids.size and every at in 0..bids.size {
    -exact_lot(bids) < error_of(bids, awards, at) < exact_lot(bids)
  }
}

// Of two bids on one side, where one is rounded up and the other down, the first had the larger
// remainder. If they tied, the earlier bid is the one that trades more.
pub spec fn favor_large_remainders(bids: [Bid], awards: [Int]) -> Bool {
  opaque

  awards.size == bids.size and every up in 0..bids.size {
    every down in 0..bids.size { is_in_turn(bids, awards, up, down) }
  }
}

spec fn is_in_turn(bids: [Bid], awards: [Int], up: Int, down: Int) -> Bool {
  require 0 <= up < bids.size, 0 <= down < bids.size, awards.size == bids.size

  (gained, lost) = (error_of(bids, awards, up), -error_of(bids, awards, down))
  buys = exact_quantity(bids, bids[up]) > 0
  if gained <= 0 or lost <= 0 or buys != (exact_quantity(bids, bids[down]) > 0) { return true }

  remainder = exact_lot(bids) - gained
  remainder > lost or remainder == lost and if buys { up < down } else { down < up }
}
