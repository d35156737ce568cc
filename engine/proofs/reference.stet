// Why the price that a reference gives balances the bids, and no nearer one does.

part of auction

pub proof fn a_bid_accepts_the_price_for_a_reference(bids: [Bid], bid: Bid, reference: Int) {
  require has_a_buyer(bids), has_a_seller(bids), bids.has(bid)

  price = price_for_reference(bids, reference)
  claim accepts(bid.curve(), price, exact_grains(bids, bid))

  there_is_a_crossing(bids)
  (first, place, share) =
    (last_with(1, bids, highest) + 1, crossing_place(bids), crossing_share(bids))
  if share.top == 0 {
    curve.the_excess_never_rises(bids, place, first - 1)
    curve.the_excess_never_rises(bids, first, place)
    curve.it_accepts_all_of_a_level_range(bid.curve(), first, place, price, share.bottom)
  } else {
    a_bid_accepts_its_quantity(bids, bid)
  }
}

pub proof fn no_other_price_is_nearer(bids: [Bid], reference: Int, other: Ratio) {
  require has_a_buyer(bids), has_a_seller(bids), curve.may_balance(bids, other)

  claim price_for_reference(bids, reference)
    .distance_to(reference)
    .is_at_most(other.distance_to(reference))

  there_is_a_crossing(bids)
  only_a_range_has_other_prices(bids, other)
  curve.the_excess_never_rises(bids, crossing_place(bids), last_with(1, bids, highest))
}
