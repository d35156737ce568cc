// The rules that take more than one call of `clear`, or that judge its answer by the bids alone.

import ./crossing { Bid, Line, clear, clear_near, clear_zones, clear_zones_near }
import ./engine/auction {
  clears_at, crossing_share, exact_price, exact_quantity, price_for_reference, traded_two_way,
  unbought, unsold,
}
import ./engine/curve {
  accepts, all_accept, all_offers_for, gap_at, has_a_buyer, has_a_seller, is_two_way, least_at,
  most_at, offer_for,
}
import ./engine/grains { Ratio, sign_of }
import ./engine/place { place_of }

// At the price that `clear` gives, every bid accepts its exact quantity, and those add up to zero.
pub proof fn the_price_balances_the_bids(bids: [Bid]) {
  require has_a_buyer(bids), has_a_seller(bids)

  claim bids.sum(bid => exact_quantity(bids, bid)) == 0
  claim every bid in bids {
    accepts(bid.curve(), exact_price(bids), auction.exact_grains(bids, bid))
  } by {
    auction.a_bid_accepts_its_quantity(bids, bid)
  }

  auction.the_quantities_cancel(bids)
}

// The price is the middle of those that balance. If another one does, then so does the price that's
// as far away on the other side.
pub proof fn the_price_is_the_middle(bids: [Bid], other: Ratio, quantities: [Int], scale: Int) {
  require has_a_buyer(bids), has_a_seller(bids), not other.is_same_as(exact_price(bids))
  require all_accept(bids, other, quantities, scale), quantities.sum() == 0

  opposite = other.mirrored_in(exact_price(bids))
  claim every bid in bids {
    accepts(bid.curve(), opposite, auction.exact_grains(bids, bid))
  } by {
    auction.a_bid_accepts_the_opposite_price(bids, bid, other)
  }

  curve.a_balance_shows_in_the_excess(bids, other, quantities, scale)
}

// At no tick is a buyer left wanting more while a seller is left with more to sell, unless both are
// two-way. Between ticks, a bid accepts only one quantity.
pub proof fn no_trade_is_missed(bids: [Bid], buyer: Bid, seller: Bid, price: i32) {
  require has_a_buyer(bids), has_a_seller(bids)
  require least_at(buyer.curve(), price) >= 0 or is_two_way(buyer, price)
  require most_at(seller.curve(), price) <= 0 or is_two_way(seller, price)
  require not (is_two_way(buyer, price) and is_two_way(seller, price))

  claim unbought(bids, buyer, price) <= 0 or unsold(bids, seller, price) <= 0

  both_filled =
    place_of(price, if is_two_way(buyer, price) { :two_way_buying } else { :two_way_selling })
  auction.a_quantity_is_on_the_crossings_side(bids, buyer, both_filled)
  auction.a_quantity_is_on_the_crossings_side(bids, seller, both_filled)
}

// Two ordinary steps on one side at the price are filled in the same proportion.
pub proof fn steps_are_cut_pro_rata(bids: [Bid], one: Bid, other: Bid, price: i32) {
  require clears_at(bids, price), bids.has(one), bids.has(other)
  require least_at(one.curve(), price) >= 0 and least_at(other.curve(), price) >= 0
    or most_at(one.curve(), price) <= 0 and most_at(other.curve(), price) <= 0

  claim unbought(bids, one, price) * unsold(bids, other, price)
    == unbought(bids, other, price) * unsold(bids, one, price)

  auction.a_step_is_cut_by_the_share(bids, one, price)
  auction.a_step_is_cut_by_the_share(bids, other, price)
}

// Every two-way bid is on the side that fills the gap, and gets nothing if there's none. All are
// filled in the same proportion of what they offer on that side.
pub proof fn two_way_bids_share_one_side(bids: [Bid], one: Bid, other: Bid, price: i32) {
  require clears_at(bids, price), bids.has(one), bids.has(other)
  require is_two_way(one, price), is_two_way(other, price)

  gap = gap_at(bids, price)
  claim sign_of(exact_quantity(bids, one)) == -sign_of(gap)
  claim exact_quantity(bids, one) * offer_for(gap, other, price)
    == exact_quantity(bids, other) * offer_for(gap, one, price)

  auction.a_two_way_bid_trades_its_part(bids, one, price)
  auction.a_two_way_bid_trades_its_part(bids, other, price)
}

// Together they trade just the gap, or all that they offer if that's less.
pub proof fn two_way_bids_only_fill_the_gap(bids: [Bid], price: i32) {
  require clears_at(bids, price)

  gap = gap_at(bids, price)
  claim traded_two_way(bids, price)
    == min(gap.abs(), all_offers_for(gap, bids, price)) * crossing_share(bids).bottom

  auction.some_two_way_trades_add_up(bids, bids, price)
  auction.the_parts_add_up_to_the_gap(bids, price)
}

// If they can cover the gap, an ordinary bid buys or sells all that it would.
pub proof fn a_covered_gap_fills_every_ordinary_step(bids: [Bid], bid: Bid, price: i32) {
  gap = gap_at(bids, price)

  require clears_at(bids, price), gap.abs() <= all_offers_for(gap, bids, price), bids.has(bid)

  claim if least_at(bid.curve(), price) >= 0 { unbought(bids, bid, price) == 0 }
  claim if most_at(bid.curve(), price) <= 0 { unsold(bids, bid, price) == 0 }

  auction.the_middle_phases_differ_by_the_offers(bids, price, gap)
  auction.the_gap_places_the_crossing(bids, price)
  auction.a_quantity_is_within_its_step(bids, bid, price)
  auction.a_quantity_is_on_the_crossings_side(bids, bid, place_of(price, :two_way_buying))
  auction.a_quantity_is_on_the_crossings_side(bids, bid, place_of(price, :two_way_selling))
  auction.a_balanced_place_has_the_quantity(bids, bid, place_of(price, :two_way_selling))
}

pub proof fn the_order_changes_neither_price_nor_volume(bids: [Bid], shuffled: [Bid]) {
  require is_permutation(bids, shuffled)

  claim if clear(bids) returns one and clear(shuffled) returns other {
    one.price.value().is_same_as(other.price.value()) and one.volume == other.volume
  }

  if clear(bids) returns one and clear(shuffled) returns other {
    auction.the_order_does_not_matter(bids, shuffled)
    grains.two_ratios_equal_a_third(one.price.value(), other.price.value(), exact_price(bids))
    scaling_keeps_order(one.volume, other.volume, auction.exact_lot(bids))
  }
}

// Nobody buys above their last price, or sells below their first.
pub proof fn nobody_trades_beyond_their_prices(bids: [Bid], at: Size) {
  require at < bids.size

  points = bids[at].curve()
  claim if clear(bids) returns outcome {
    Ratio { top, bottom } = outcome.price.value()
    (outcome.awards[at] <= 0 or top <= points[points.size - 1].price * bottom)
      and (outcome.awards[at] >= 0 or top >= points[0].price * bottom)
  }

  if clear(bids) returns outcome {
    auction.a_bid_accepts_its_quantity(bids, bids[at])
    curve.it_accepts_no_trade_beyond_its_ends(
      points,
      exact_price(bids),
      auction.exact_grains(bids, bids[at]),
    )
    scaling_keeps_order(outcome.awards[at], 0, auction.exact_lot(bids))
    grains.the_same_ratio_compares_alike(outcome.price.value(), exact_price(bids), points[0].price)
    grains.the_same_ratio_compares_alike(
      outcome.price.value(),
      exact_price(bids),
      points[points.size - 1].price,
    )
  }
}

pub proof fn a_reference_changes_no_lots(bids: [Bid], reference: i32) {
  claim if clear(bids) returns plain and clear_near(bids, reference) returns near {
    near.awards == plain.awards and near.volume == plain.volume
  }
}

// Every bid accepts the same exact quantity at the price that `clear_near` gives. So if only one
// price balances, it's that one.
pub proof fn a_reference_keeps_the_balance(bids: [Bid], reference: i32) {
  require has_a_buyer(bids), has_a_seller(bids)

  claim every bid in bids {
    accepts(bid.curve(), price_for_reference(bids, reference), auction.exact_grains(bids, bid))
  } by {
    auction.a_bid_accepts_the_price_for_a_reference(bids, bid, reference)
  }
}

pub proof fn no_balance_is_nearer_the_reference(
  bids: [Bid],
  reference: i32,
  other: Ratio,
  quantities: [Int],
  scale: Int,
) {
  require has_a_buyer(bids), has_a_seller(bids)
  require all_accept(bids, other, quantities, scale), quantities.sum() == 0

  claim price_for_reference(bids, reference)
    .distance_to(reference)
    .is_at_most(other.distance_to(reference))

  curve.a_balance_shows_in_the_excess(bids, other, quantities, scale)
  auction.no_other_price_is_nearer(bids, reference, other)
}

pub proof fn references_change_no_lots(zones: [List<Bid>], lines: [Line], references: [i32?]) {
  claim if clear_zones(zones, lines) returns plain
      and clear_zones_near(zones, lines, references) returns near {
    near.flows == plain.flows
      and near.zones.size == plain.zones.size
      and every at, zone in near.zones {
        zone.awards == plain.zones[at].awards
          and zone.bought == plain.zones[at].bought
          and zone.sold == plain.zones[at].sold
      }
  }
}
