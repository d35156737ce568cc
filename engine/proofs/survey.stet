// Why a survey has each bid once, and its sums are the whole book's.

part of survey

spec fn moves(bid: Bid, place: Place) -> Bool {
  steps_at(bid.curve(), place) or slopes_at(bid.curve(), place)
}

spec fn level_of(bids: [Bid], at: Int, place: Place) -> Int {
  opaque

  bid = bids.get(at) else return 0
  if moves(bid, place) { 0 } else { curve.piece_above(bid.curve(), place.price()).from.lots }
}

spec fn have_their_segments(movers: [Mover], bids: [Bid], place: Place) -> Bool {
  every mover in movers {
    mover.bid < bids.size and is_segment_at(mover.segment, bids[mover.bid].curve(), place.index)
  }
}

proof fn lanes_match_bids(block: Block, bids: [Bid], first: Size, place: Place) {
  require block.is_at(bids, first, place.price())

  claim every lane in 0..lanes {
    level_in(block, lane, place) == level_of(bids, first + lane, place)
  }
}

proof fn each_bid_is_found(bids: [Bid], place: Place, levels: [Int], movers: [Mover]) {
  require levels.size == bids.size, every at, lots in levels { lots == level_of(bids, at, place) }
  require have_their_segments(movers, bids, place)
  require every at, bid in bids { movers_for(movers, at) == Int(moves(bid, place)) }

  claim has_each_bid(bids, place.index, levels, movers)

  prove every at, bid in bids {
    if not moves(bid, place) { is_level(bid, place.index, levels[at]) }
  } by {
    curve.without_a_step_it_follows_its_piece(bid.curve(), place)
  }
}

proof fn levels_and_movers_add_up(bids: [Bid], place: Int, levels: [Int], movers: [Mover]) {
  require has_each_bid(bids, place, levels, movers)

  claim levels.sum() * lot() + exact_start(movers) == excess_at(bids, place)
  claim levels.sum() * lot() + exact_start(movers) - exact_fall(movers)
    == excess_at(bids, place + 1)

  (here, next) =
    (bids.map(bid => wanted(bid.curve(), place)), bids.map(bid => wanted(bid.curve(), place + 1)))
  whole = levels.map(lots => lots * lot())
  movers_make_the_difference(movers, whole, here, mover => mover.segment.exact_start())
  movers_make_the_difference(
    movers,
    whole,
    next,
    mover => mover.segment.exact_start() - mover.segment.exact_fall(),
  )
}

// If two lists only differ at the movers' bids, their sums differ by what the movers add.
pub proof fn movers_make_the_difference(
  movers: [Mover],
  before: [Int],
  after: [Int],
  added: fn(Mover) -> Int,
) {
  require after.size == before.size
  require every mover in movers {
    mover.bid < before.size and after[mover.bid] == before[mover.bid] + added(mover)
  }

  require every at in 0..before.size {
    movers_for(movers, at) == 1 or movers_for(movers, at) == 0 and after[at] == before[at]
  }

  claim after.sum() == before.sum() + movers.sum(added)

  if movers.last() is some(last) {
    rest = movers[..movers.size - 1]

    movers_make_the_difference(rest, before, after.with_item_at(last.bid, before[last.bid]), added)
  }
}

proof fn each_mover_loses_under_a_unit(movers: [Mover]) {
  (start, fall) = (movers.sum(mover => mover.start), movers.sum(mover => mover.fall))
  claim start * lot() <= exact_start(movers) * one <= (start + movers.size) * lot()
  claim fall * lot() <= exact_fall(movers) * one <= (fall + movers.size) * lot()

  if movers.last() is some(last) {
    each_mover_loses_under_a_unit(movers[..movers.size - 1])
    last.is_near_its_segment()
  }
}
