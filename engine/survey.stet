// Every bid's quantity on the way from one place to the next, with bounds on their sum.

part proofs/survey

import masks { Lane64, bitmask_x64 }

import ./bid { Bid }
import ./bounds { Bounds, one }
import ./curve { excess_at, is_segment_at, slopes_at, steps_at, wanted }
import ./grains { Ratio, lot, sign_of }
import ./long_segment { LongSegment }
import ./mover { Mover, exact_fall, exact_start }
import ./pieces { Block, Pieces, each_lane, lanes }
import ./place { Place }

pub type Survey {
  pub readonly place: Place,
  // The lots of each bid that's level, and 0 for each mover.
  pub levels: List<Int>,
  // The sum of all the levels and any fixed lots, and the sum of the levels that buy.
  pub readonly level_excess: Int,
  pub readonly level_bought: Int,
  pub readonly movers: List<Mover>,
  // Demand minus supply at the place, and how much that falls on the way to the next.
  pub readonly excess: Bounds,
  pub readonly fall: Bounds,
}
  claim @excess.holds(@level_excess * lot() + exact_start(@movers), lot())
  claim @fall.holds(exact_fall(@movers), lot())
  claim 0 <= @fall.low and @movers.sum(mover => mover.fall) <= @fall.high

pub spec fn Survey.exact_excess(self) -> Int { @level_excess * lot() + exact_start(@movers) }

// How far along the way to the next place demand equals supply.
pub spec fn Survey.share(self) -> Ratio {
  Ratio { top: @exact_excess(), bottom: exact_fall(@movers) }
}

// Whether it has every bid's quantity, and the right sums of them.
pub spec fn Survey.is_of(self, bids: [Bid], fixed: Int) -> Bool {
  has_each_bid(bids, @place.index, @levels, @movers)
    and @level_excess == @levels.sum() + fixed
    and @level_bought == @levels.sum(lots => max(lots, 0))
    and @exact_excess() == excess_at(bids, @place.index) + fixed * lot()
    and @exact_excess() - exact_fall(@movers) == excess_at(bids, @place.index + 1) + fixed * lot()
}

// Whether each bid either has one mover with its segment, or is level at its lots.
pub spec fn has_each_bid(bids: [Bid], place: Int, levels: [Int], movers: [Mover]) -> Bool {
  opaque

  levels.size == bids.size
    and (every mover in movers {
      mover.bid < bids.size
        and levels[mover.bid] == 0
        and is_segment_at(mover.segment, bids[mover.bid].curve(), place)
    })
    and every at, bid in bids {
      movers_for(movers, at) == 1
        or movers_for(movers, at) == 0 and is_level(bid, place, levels[at])
    }
}

pub spec fn movers_for(movers: [Mover], bid: Int) -> Int { movers.count(mover => mover.bid == bid) }

pub spec fn is_level(bid: Bid, place: Int, lots: Int) -> Bool {
  wanted(bid.curve(), place) == lots * lot() and wanted(bid.curve(), place + 1) == lots * lot()
}

// The `fixed` lots are bought at every place, or sold if they're negative.
pub simd fn Survey.new(edit pieces: Pieces, place: Place, fixed: Int = 0) -> Survey {
  claim pieces.bids == old pieces.bids
    and result.place == place
    and result.is_of(pieces.bids, fixed)

  pieces.move_to(place.price())

  var levels = List<Int>(), level_bought = 0, mover_count = 0
  levels.reserve_exact(pieces.blocks.size * lanes)
  for _done, block in pieces.blocks {
    invariant levels.size == _done * lanes and level_bought == levels.sum(lots => max(lots, 0))
    invariant every at, lots in levels { lots == level_of(pieces.bids, at, place) }

    (row, bought) = level_row(block, place)
    proof lanes_match_bids(block, pieces.bids, _done * lanes, place)
    levels.extend(row)
    level_bought += bought
    mover_count += bitmask_x64(lane => slopes(block, lane) | steps(block, lane, place)).count_ones()
  }

  prove levels[pieces.bids.size..].sum(lots => max(lots, 0)) == 0
  levels.truncate(pieces.bids.size)
  movers = find_movers(pieces, place, mover_count)
  proof {
    each_bid_is_found(pieces.bids, place, levels, movers)
    levels_and_movers_add_up(pieces.bids, place.index, levels, movers)
  }

  Survey.add_up(place, levels, level_bought, movers, fixed)
}

// Surveys one place, with no search.
pub fn Survey.of(bids: [Bid], place: Place, fixed: Int = 0) -> Survey {
  claim result.place == place and result.is_of(bids, fixed)

  var pieces = Pieces(bids, place.price())
  Survey(edit pieces, place, fixed)
}

pub inline fn Survey.add_up(
  place: Place,
  take levels: List<Int>,
  level_bought: Int,
  take movers: List<Mover>,
  fixed: Int = 0,
) -> Survey {
  claim result.place == place and result.levels == levels and result.movers == movers
  claim result.level_excess == levels.sum() + fixed and result.level_bought == level_bought

  level_excess = levels.sum() + fixed
  var excess = i128(level_excess) * one, fall = i128(0)
  for mover in movers {
    excess += mover.start
    fall += mover.fall
  }

  proof each_mover_loses_under_a_unit(movers)
  Survey {
    place,
    levels,
    level_excess,
    level_bought,
    excess: Bounds { low: excess, high: excess + movers.size },
    fall: Bounds { low: fall, high: fall + movers.size },
    movers,
  }
}

// Returns a block's levels, and the sum of those that buy.
inline fn level_row(block: Block, place: Place) -> ([Int; lanes], Int) {
  claim every lane in 0..lanes { result.0[lane] == level_in(block, lane, place) }
  claim result.1 == result.0.sum(lots => max(lots, 0))

  var row = [0; lanes], bought = 0
  for lane in 0..lanes {
    lots = level_in(block, lane, place)
    row[lane] = lots
    bought += max(lots, 0)
  }

  (row, bought)
}

inline fn level_in(block: Block, lane: Lane64, place: Place) -> i32 {
  if slopes(block, lane) | steps(block, lane, place) { 0 } else { block.from_lots[lane] }
}

simd fn find_movers(pieces: Pieces, place: Place, count: Size) -> List<Mover> {
  proved require pieces.price == place.price()

  claim have_their_segments(result, pieces.bids, place)
  claim every at, bid in pieces.bids { movers_for(result, at) == Int(moves(bid, place)) }

  var movers = List<Mover>()
  movers.reserve_exact(count)
  for number, block in pieces.blocks {
    invariant every at, bid in pieces.bids {
      movers_for(movers, at) == Int(at < number * lanes and moves(bid, place))
    }

    add_movers(block, pieces.bids, number * lanes, place, edit movers)
  }

  movers
}

inline fn add_movers(
  block: Block,
  bids: [Bid],
  first: Size,
  place: Place,
  edit movers: List<Mover>,
) {
  proved require block.is_at(bids, first, place.price()), have_their_segments(movers, bids, place)

  claim have_their_segments(movers, bids, place)
  claim every at, bid in bids {
    movers_for(movers, at)
      == movers_for(old movers, at) + Int(first <= at < first + lanes and moves(bid, place))
  }

  price = place.price()
  is_moving = place.phase() is :selling
  stepping = block.used & bitmask_x64(lane => steps(block, lane, place))
  sloping = bitmask_x64(lane => slopes(block, lane)) & ~stepping
  prove every k in 0..lanes {
    has_bit(stepping, k) == (first + k < bids.size and steps_at(bids[first + k].curve(), place))
  }

  prove every k in 0..lanes {
    has_bit(sloping, k) == (first + k < bids.size and slopes_at(bids[first + k].curve(), place))
  }

  each_lane(sloping, lane => {
    invariant have_their_segments(movers, bids, place)
    invariant every at in 0..bids.size {
      movers_for(movers, at)
        == movers_for(old movers, at) + Int(has_bit(sloping, at - first) and at - first < lane)
    }

    proof curve.without_a_step_it_follows_its_piece(bids[first + lane].curve(), place)
    movers.push(Mover(first + lane, block.piece(lane).slope_from(price, is_moving)))
  })

  spec sloped = movers
  each_lane(stepping, lane => {
    invariant have_their_segments(movers, bids, place)
    invariant every at in 0..bids.size {
      movers_for(movers, at)
        == movers_for(sloped, at) + Int(has_bit(stepping, at - first) and at - first < lane)
    }

    step = bids[first + lane].step(price, block.from_lots[lane])
    movers.push(Mover(first + lane, step.segment_from(place.phase())))
  })
}

inline fn slopes(block: Block, lane: Lane64) -> Bool {
  block.from_lots[lane] != block.to_lots[lane]
}

// Whether the bid has a point at the place's price, and the way to the next place is along steps.
inline fn steps(block: Block, lane: Lane64, place: Place) -> Bool {
  (place.phase() is not :selling) & (block.from_prices[lane] == place.price())
}

// Returns demand minus supply exactly.
pub fn Survey.exact(self) -> LongSegment {
  claim result.is_exactly(@exact_excess(), exact_fall(@movers))

  LongSegment.sum(@movers, @level_excess)
}

// Returns the sign of demand minus supply at the place.
pub fn Survey.start_sign(self) -> Int {
  claim result == sign_of(@exact_excess())
  claim before LongSegment.sum(_, _) { @excess.low <= 0 <= @excess.high }

  @excess.sign() else @exact().start.sign()
}

// Returns the sign of demand minus supply at the next place.
pub fn Survey.end_sign(self) -> Int {
  claim result == sign_of(@exact_excess() - exact_fall(@movers))
  claim before LongSegment.sum(_, _) { @excess.low <= @fall.high and @fall.low <= @excess.high }

  @excess.minus(@fall).sign() else {
    exact = @exact()
    exact.start.compare(exact.drop)
  }
}
