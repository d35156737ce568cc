// Why a crossing with fixed lots exists, and which prices its bids accept.

part of search

proof fn the_ends_are_the_bids_ends(bids: [Bid]) {
  claim excess_at(bids, lowest) == bids.sum(bid => Int(bid.most_lots())) * lot()
  claim excess_at(bids, highest) == bids.sum(bid => Int(bid.least_lots())) * lot()

  if bids.last() is some(last) {
    the_ends_are_the_bids_ends(bids[..bids.size - 1])
    points = last.curve()
    curve.all_pairs_are_in_line(points)
    prove curve.wanted(points, lowest) == max(points[0].lots, 0) * lot()
    prove curve.wanted(points, highest) == min(points[points.size - 1].lots, 0) * lot()
  }
}
