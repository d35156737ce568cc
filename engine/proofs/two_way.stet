// Why the phases at a price give two-way bids just the gap.

part of auction

// The excess in the middle phase is the gap, and the two-way bids' offers are on either side of it.
pub proof fn the_middle_phases_differ_by_the_offers(bids: [Bid], price: i32, side: Int) {
  (gap, to_buy, to_sell) =
    (gap_at(bids, price), all_offers_for(-1, bids, price), all_offers_for(1, bids, price))
  claim excess_at(bids, place_of(price, :two_way_buying)) == gap + to_buy
  claim excess_at(bids, place_of(price, :ordinary)) == gap
  claim excess_at(bids, place_of(price, :two_way_selling)) == gap - to_sell
  claim all_offers_for(side, bids, price) == if side > 0 { to_sell } else { to_buy }
  claim to_buy >= 0 and to_sell >= 0
  claim every bid in bids {
    if is_two_way(bid, price) { to_buy > 0 and to_sell > 0 }
  }

  if bids.last() is some(last) {
    the_middle_phases_differ_by_the_offers(bids[..bids.size - 1], price, side)
    curve.a_quantity_never_rises(last.curve(), place_of(price, :buying), place_of(price, :selling))
  }
}

// The part of its offer that each two-way bid trades, over the bottom of the crossing's share.
spec fn filled_part(bids: [Bid], price: Int) -> Int {
  gap = gap_at(bids, price)
  if gap.abs() < all_offers_for(gap, bids, price) { gap.abs() } else { crossing_share(bids).bottom }
}

// If they offer more than the gap, the crossing is along their steps.
pub proof fn the_gap_places_the_crossing(bids: [Bid], price: i32) {
  require has_a_buyer(bids), has_a_seller(bids)

  (place, share, middle) = (crossing_place(bids), crossing_share(bids), place_of(price, :ordinary))
  (gap, to_buy, to_sell) =
    (gap_at(bids, price), all_offers_for(-1, bids, price), all_offers_for(1, bids, price))
  claim (place >= middle - 1) == (gap >= -to_buy)
  claim (place >= middle) == (gap >= 0)
  claim (place > middle) == (gap >= to_sell)
  claim if place == middle - 1 { share == Ratio { top: gap + to_buy, bottom: to_buy } }
  claim if place == middle { share == Ratio { top: gap, bottom: to_sell } }
  claim share.bottom > 0

  there_is_a_crossing(bids)
  the_middle_phases_differ_by_the_offers(bids, price, gap)

  // The sign of the excess in each of those phases says which side of it the crossing is on.
  the_excess_changes_sign_once(bids, middle - 1)
  the_excess_changes_sign_once(bids, middle)
  the_excess_changes_sign_once(bids, middle + 1)
}

proof fn it_stops_buying_before_it_sells(bids: [Bid], bid: Bid, price: i32) {
  require clears_at(bids, price), bids.has(bid), is_two_way(bid, price)

  (place, share, middle) = (crossing_place(bids), crossing_share(bids), place_of(price, :ordinary))
  (most, least) = (most_at(bid.curve(), price), least_at(bid.curve(), price))
  quantity = exact_quantity(bids, bid)
  claim if place < middle - 1 { quantity == most * share.bottom }
  claim if place == middle - 1 { quantity == most * (share.bottom - share.top) }
  claim if place == middle { quantity == least * share.top }
  claim if place > middle { quantity == least * share.bottom }

  prove wanted(bid.curve(), middle - 1) == most
    and wanted(bid.curve(), middle) == 0
    and wanted(bid.curve(), middle + 1) == least
  a_quantity_is_within_its_step(bids, bid, price)
  a_quantity_is_on_the_crossings_side(bids, bid, middle - 1)
  a_quantity_is_on_the_crossings_side(bids, bid, middle + 1)
}

pub proof fn a_two_way_bid_trades_its_part(bids: [Bid], bid: Bid, price: i32) {
  require clears_at(bids, price), bids.has(bid), is_two_way(bid, price)

  gap = gap_at(bids, price)
  claim sign_of(exact_quantity(bids, bid)) == -sign_of(gap)
  claim exact_quantity(bids, bid).abs() == offer_for(gap, bid, price) * filled_part(bids, price)

  the_middle_phases_differ_by_the_offers(bids, price, gap)
  the_gap_places_the_crossing(bids, price)
  it_stops_buying_before_it_sells(bids, bid, price)
}

pub proof fn the_parts_add_up_to_the_gap(bids: [Bid], price: i32) {
  require clears_at(bids, price)

  gap = gap_at(bids, price)
  offers = all_offers_for(gap, bids, price)
  claim offers * filled_part(bids, price) == min(gap.abs(), offers) * crossing_share(bids).bottom

  the_middle_phases_differ_by_the_offers(bids, price, gap)
  the_gap_places_the_crossing(bids, price)
}

pub proof fn some_two_way_trades_add_up(bids: [Bid], part: [Bid], price: i32) {
  require clears_at(bids, price), every bid in part { bids.has(bid) }

  claim part.sum(bid => if is_two_way(bid, price) { exact_quantity(bids, bid).abs() } else { 0 })
    == all_offers_for(gap_at(bids, price), part, price) * filled_part(bids, price)

  if part.last() is some(last) {
    some_two_way_trades_add_up(bids, part[..part.size - 1], price)
    if is_two_way(last, price) { a_two_way_bid_trades_its_part(bids, last, price) }
  }
}

// Where the offers only just cover the gap, the crossing is at the end of a range that balances.
pub proof fn a_balanced_place_has_the_quantity(bids: [Bid], bid: Bid, place: Int) {
  require has_a_buyer(bids), has_a_seller(bids), bids.has(bid), lowest <= place <= highest

  claim if excess_at(bids, place) == 0 {
    exact_quantity(bids, bid) == wanted(bid.curve(), place) * crossing_share(bids).bottom
  }

  there_is_a_crossing(bids)
  the_excess_changes_sign_once(bids, place)
  curve.the_excess_never_rises(bids, place, crossing_place(bids))
}
