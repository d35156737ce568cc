// Every bid's quantity on the way from one place to the next, with bounds on their sum.

import masks { Lane64, bitmask_x64 }

import ./bounds { Bounds, one }
import ./long_line { LongLine }
import ./mover { Mover }
import ./pieces { Block, Pieces, each_lane, lanes }
import ./place { Place }

pub data Survey {
  place: Place,
  // The lots of each bid that's level, and 0 for each mover.
  levels: List<Int>,
  // The sum of all the levels, and of those that buy.
  level_excess: Int,
  level_bought: Int,
  movers: List<Mover>,
  // Demand minus supply at the place, and how much that falls on the way to the next.
  excess: Bounds,
  fall: Bounds,
}

pub simd fn Survey.new(edit pieces: Pieces, place: Place) -> Survey {
  claim result.levels.size == pieces.bids.size and result.levels.sum() == result.level_excess

  pieces.move_to(place.price())

  var levels = List<Int>(), level_bought = 0, mover_count = 0
  levels.reserve_exact(pieces.blocks.size * lanes)
  for block in pieces.blocks {
    var row = [0; lanes], bought = 0
    for lane in 0..lanes {
      lots = if slopes(block, lane) | steps(block, lane, place) { 0 } else { block.from_lots[lane] }
      row[lane] = lots
      bought += max(lots, 0)
    }

    levels.extend(row)
    level_bought += bought
    mover_count += bitmask_x64(lane => slopes(block, lane) | steps(block, lane, place)).count_ones()
  }

  levels.truncate(pieces.bids.size)
  level_excess = levels.sum()
  movers = find_movers(pieces, place, mover_count)
  var excess = i128(level_excess) * one, fall = i128(0)
  for mover in movers {
    excess += mover.start
    fall += mover.fall
  }

  Survey {
    place,
    levels,
    level_excess,
    level_bought,
    excess: Bounds { low: excess, high: excess + movers.size },
    fall: Bounds { low: fall, high: fall + movers.size },
    movers,
  }
}

simd fn find_movers(pieces: Pieces, place: Place, count: Size) -> List<Mover> {
  var movers = List<Mover>()
  movers.reserve_exact(count)
  price = place.price()
  is_moving = place.phase() is :selling
  for number, block in pieces.blocks {
    first = number * lanes
    stepping = block.used & bitmask_x64(lane => steps(block, lane, place))
    each_lane(bitmask_x64(lane => slopes(block, lane)) & ~stepping, lane => {
      movers.push(Mover(first + lane, block.piece(lane).slope_from(price, is_moving)))
    })

    each_lane(stepping, lane => {
      step = pieces.bids[first + lane].step(price, block.from_lots[lane], place.phase())
      movers.push(Mover(first + lane, step))
    })
  }

  movers
}

inline fn slopes(block: Block, lane: Lane64) -> Bool {
  block.from_lots[lane] != block.to_lots[lane]
}

// Whether the bid has a point at the place's price, and the way to the next place is along steps.
inline fn steps(block: Block, lane: Lane64, place: Place) -> Bool {
  (place.phase() is not :selling) & (block.from_prices[lane] == place.price())
}

// Returns demand minus supply exactly.
pub fn Survey.exact(self) -> LongLine { LongLine.sum(@movers, @level_excess) }

// Returns the sign of demand minus supply at the place.
pub fn Survey.start_sign(self) -> Int { @excess.sign() else @exact().start.sign() }

// Returns the sign of demand minus supply at the next place.
pub fn Survey.end_sign(self) -> Int {
  @excess.minus(@fall).sign() else {
    exact = @exact()
    exact.start.compare(exact.drop)
  }
}
