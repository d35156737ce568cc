// Why the two sums are what a zone's bids buy and sell.

part of trades

proof fn the_floors_tell_the_sides(
  movers: [Mover],
  share: Ratio,
  floors: [Int],
  buyers: [Mover],
  sellers: [Mover],
) {
  require share.bottom > 0
  require every mover in movers { mover.bid < floors.size and extra(mover, share, floors) == 0 }
  require buyers == movers.filter(mover => floors[mover.bid] >= 0)
  require sellers == movers.filter(mover => floors[mover.bid] < 0)

  claim total_at(buyers, share) == awards.exactly_bought(movers, share)
  claim total_at(buyers, share) + total_at(sellers, share) == total_at(movers, share)

  if movers.last() is some(last) {
    rest = movers[..movers.size - 1]
    the_floors_tell_the_sides(
      rest,
      share,
      floors,
      rest.filter(mover => floors[mover.bid] >= 0),
      rest.filter(mover => floors[mover.bid] < 0),
    )
    scaling_keeps_order(floor_of(last, share), 0, lot_at(share))
  }
}
