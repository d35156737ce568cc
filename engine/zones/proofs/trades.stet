// Why the two sums are what a zone's bids buy and sell.

part of trades

proof fn the_floors_tell_the_sides(movers: [Mover], share: Ratio, floors: [Int]) {
  require share.bottom > 0
  require every mover in movers { mover.bid < floors.size and extra(mover, share, floors) == 0 }

  bought = awards.exactly_bought(movers, share)
  claim total_at(movers.filter(mover => floors[mover.bid] >= 0), share) == bought
  claim total_at(movers.filter(mover => floors[mover.bid] < 0), share)
    == total_at(movers, share) - bought

  if movers.last() is some(last) {
    the_floors_tell_the_sides(movers[..movers.size - 1], share, floors)
    scaling_keeps_order(floor_of(last, share), 0, lot_at(share))
  }
}

proof fn a_sum_is_at_its_total(sum: LongLine, movers: [Mover], lots: Int, share: Ratio) {
  require sum.is_exactly(lots * lot() + exact_start(movers), exact_fall(movers))

  claim sum.is_at(share, lots * lot_at(share) + total_at(movers, share))

  mover.the_total_is_on_a_line(movers, share)
}
