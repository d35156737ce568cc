// Every bid's quantity on the way from one place to the next, with bounds on their sum.

import masks { Lane64, bitmask_x64 }

import ./bounds { Bounds, one }
import ./long_line { LongLine }
import ./mover { Mover }
import ./pieces { Block, Pieces, each_lane, lanes }
import ./place { Place }

pub data Survey {
  place: Place,
  // The lots of each bid that's level, and 0 for each mover.
  levels: List<Int>,
  // The sum of all the levels, and of those that buy.
  level_excess: Int,
  level_bought: Int,
  // These are in the order of the bids.
  movers: List<Mover>,
  // Demand minus supply at the place, and how much that falls on the way to the next.
  excess: Bounds,
  fall: Bounds,
}

pub simd fn Survey.new(edit pieces: Pieces, place: Place) -> Survey {
  pieces.move_to(place.price())
  step_price = if place.phase() is :selling { none } else { some(place.price()) }

  var levels = List<Int>(), level_excess = 0, level_bought = 0, mover_count = 0
  levels.reserve_exact(pieces.blocks.size * lanes)
  for block in pieces.blocks {
    for lane in 0..lanes {
      moves = is_mover(block, lane, step_price)
      lots = if moves { 0 } else { block.from_lots[lane] }
      levels.push(lots)
      level_excess += lots
      level_bought += max(lots, 0)
      mover_count += Int(moves)
    }
  }

  levels.truncate(pieces.bids.size)

  var movers = List<Mover>(), excess = i128(level_excess) * one, fall = i128(0)
  movers.reserve_exact(mover_count)
  for number, block in pieces.blocks {
    each_lane(bitmask_x64(lane => is_mover(block, lane, step_price)), lane => {
      at = number * lanes + lane
      bid = pieces.bids.get(at) else return
      mover = Mover(at, bid.line_from(place, block.piece(lane)))
      excess += mover.start
      fall += mover.fall
      movers.push(mover)
    })
  }

  Survey {
    place,
    levels,
    level_excess,
    level_bought,
    excess: Bounds { low: excess, high: excess + movers.size },
    fall: Bounds { low: fall, high: fall + movers.size },
    movers,
  }
}

inline fn is_mover(block: Block, lane: Lane64, step_price: i32?) -> Bool {
  may_step = (step_price is not none) & (block.from_prices[lane] == (step_price else 0))
  may_step | (block.from_lots[lane] != block.to_lots[lane])
}

// Returns demand minus supply exactly.
pub fn Survey.exact(self) -> LongLine { LongLine.sum(@movers, @level_excess) }

// Returns the sign of demand minus supply at the place.
pub fn Survey.start_sign(self) -> Int { @excess.sign() else @exact().start.sign() }

// Returns the sign of demand minus supply at the next place.
pub fn Survey.end_sign(self) -> Int {
  @excess.minus(@fall).sign() else {
    exact = @exact()
    exact.start.compare(exact.drop)
  }
}
