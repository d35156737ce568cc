// Why a crossing with fixed lots exists, and no bid moves across its range.

part of search

proof fn the_ends_are_the_bids_ends(bids: [Bid]) {
  claim excess_at(bids, lowest) == bids.sum(bid => Int(bid.most_lots())) * lot()
  claim excess_at(bids, highest) == bids.sum(bid => Int(bid.least_lots())) * lot()

  if bids.last() is some(last) {
    the_ends_are_the_bids_ends(bids[..bids.size - 1])
    points = last.curve()
    prove wanted(points, lowest) == max(points[0].lots, 0) * lot()
    prove wanted(points, highest) == min(points[points.size - 1].lots, 0) * lot()
  }
}

pub proof fn every_bid_is_level_in_the_range(found: Crossing, bids: [Bid], fixed: Int) {
  require found.is_of(bids, fixed)

  claim found.is_proper() and every bid in bids { found.is_level_for(bid) }

  if found.first_balanced is some(first) {
    curve.the_excess_never_rises(bids, found.survey.place.index, max(first.index - 1, lowest))
    curve.the_excess_never_rises(bids, first.index, found.survey.place.index)
  }
}
