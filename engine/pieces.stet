// Every bid's piece at one price. A search moves that price, and as it closes in most pieces still
// apply, so few bids are looked at twice.

import masks { Lane64, bitmask_x64 }

import ./bid { Bid, Piece, Point }
import ./curve { piece_above }

pub const lanes = 64

// The pieces of 64 bids, with a row for each field so that vector code can read them. Lanes past
// the last bid are level at zero.
pub data Block {
  from_prices: [i32; lanes] = [i32.min_value(); lanes],
  to_prices: [i32; lanes] = [i32.max_value(); lanes],
  from_lots: [i32; lanes] = [0; lanes],
  to_lots: [i32; lanes] = [0; lanes],
  // These have a bit for each lane that has a bid, and for each that has a long one.
  used: u64 = 0,
  long: u64 = 0,
}

pub inline fn Block.piece(self, lane: Lane64) -> Piece {
  Piece {
    from: Point { price: @from_prices[lane], lots: @from_lots[lane] },
    to: Point { price: @to_prices[lane], lots: @to_lots[lane] },
  }
}

inline fn Block.put(edit self, lane: Lane64, piece: Piece) {
  claim @used == old @used and @long == old @long
  claim every k in 0..lanes {
    @piece(k) == if k == lane { piece } else { (old self).piece(k) }
  }

  @from_prices[lane] = piece.from.price
  @to_prices[lane] = piece.to.price
  @from_lots[lane] = piece.from.lots
  @to_lots[lane] = piece.to.lots
}

pub type Pieces {
  pub readonly bids: [Bid],
  pub readonly blocks: List<Block>,
  pub readonly price: i32,
} where bids.size <= blocks.size * lanes
  claim every number, block in @blocks { block.is_at(@bids, number * lanes, @price) }

// Whether the block has the pieces at this price of the bids from `first` on.
pub spec fn Block.is_at(self, bids: [Bid], first: Int, price: Int) -> Bool {
  every lane in 0..lanes {
    is_piece_of(@piece(lane), bids, first + lane, price)
      and has_bit(@used, lane) == (first + lane < bids.size)
  }
}

pub spec fn is_piece_of(piece: Piece, bids: [Bid], at: Int, price: Int) -> Bool {
  bid = bids.get(at) else return piece.from.lots == 0 and piece.to.lots == 0
  piece == piece_above(bid.curve(), price)
}

pub simd fn Pieces.new(bids: [Bid], price: i32) -> Pieces {
  claim result.bids == bids and result.price == price

  var blocks = List<Block>()
  blocks.reserve_exact(bids.size.ceil_div(lanes))
  var block = Block {}
  for number in 0..bids.size.ceil_div(lanes) {
    block.fill(bids, number * lanes, price)
    blocks.push(block)
  }

  Pieces { bids, blocks, price }
}

inline fn Block.fill(edit self, bids: [Bid], first: Size, price: i32) {
  require first < bids.size

  claim @is_at(bids, first, price)

  some_bids = bids[first..].first_items(lanes)
  if some_bids.size < lanes { self = Block {} }

  @used = u64.max_value() >> (lanes - some_bids.size)
  var long: u64 = 0
  for bid in reverse some_bids { long = long <<% 1 | u64(bid.is_long()) }
  @long = long

  // Short bids go before long ones, so that the processor can predict which kind is next.
  @put_nearest(@used & ~long, some_bids, price)
  @put_nearest(@used & long, some_bids, price)

  spec nearest = self
  for lane in 0..lanes {
    invariant every k in 0..lanes {
      if k < lane {
        is_piece_of(@piece(k), bids, first + k, price)
      } else {
        @piece(k) == nearest.piece(k)
      }
    }

    @put(lane, @piece(lane).covering(price))
  }
}

inline fn Block.put_nearest(edit self, mask: u64, some_bids: [Bid], price: i32) {
  claim @used == old @used and @long == old @long
  claim every k in 0..lanes {
    if has_bit(mask, k) {
      is_piece_of(@piece(k).covering(price), some_bids, k, price)
    } else {
      @piece(k) == (old self).piece(k)
    }
  }

  each_lane(mask, lane => {
    invariant every k in 0..lanes {
      if has_bit(mask, k) and k < lane {
        is_piece_of(@piece(k).covering(price), some_bids, k, price)
      } else {
        @piece(k) == (old self).piece(k)
      }
    }

    @put(lane, some_bids[lane].nearest_piece(price))
  })
}

// Moves to another price, and reports each piece that's replaced and the one that replaces it.
pub inline fn Pieces.move_and_report(edit self, price: i32, report: fn(Piece, Piece)) {
  claim @bids == old @bids and @price == price

  if price == @price { return }

  from = replace(edit @price, price)
  for number, edit block in @blocks { block.move_to(@bids, number * lanes, from, price, report) }
}

inline fn Block.move_to(
  edit self,
  bids: [Bid],
  first: Size,
  from: i32,
  price: i32,
  report: fn(Piece, Piece),
) {
  proved require @is_at(bids, first, from)
  claim @is_at(bids, first, price)

  passed = if price > from {
    bitmask_x64(lane => @to_prices[lane] <= price)
  } else {
    bitmask_x64(lane => @from_prices[lane] > price)
  }

  proof {
    prove every k in 0..lanes {
      has_bit(passed & @used, k) or is_piece_of(@piece(k), bids, first + k, price)
    } by {
      if bids.get(first + k) is some(bid) { curve.a_piece_lasts(bid.curve(), from, price) }
    }
  }

  if passed == 0 { return }

  @replace(passed & @used & ~@long, bids[first..], price, report)
  @replace(passed & @used & @long, bids[first..], price, report)
}

inline fn Block.replace(
  edit self,
  mask: u64,
  some_bids: [Bid],
  price: i32,
  report: fn(Piece, Piece),
) {
  claim @used == old @used and @long == old @long
  claim every k in 0..lanes {
    if has_bit(mask, k) {
      is_piece_of(@piece(k), some_bids, k, price)
    } else {
      @piece(k) == (old self).piece(k)
    }
  }

  each_lane(mask, lane => {
    invariant every k in 0..lanes {
      if has_bit(mask, k) and k < lane {
        is_piece_of(@piece(k), some_bids, k, price)
      } else {
        @piece(k) == (old self).piece(k)
      }
    }

    piece = some_bids[lane].piece_at(price)
    report(@piece(lane), piece)
    @put(lane, piece)
  })
}

pub simd fn Pieces.move_to(edit self, price: i32) {
  claim @bids == old @bids and @price == price

  @move_and_report(price, (_, _) => {})
}

// Visits the lanes whose bits are set.
pub inline fn each_lane(mask: u64, visit: fn(Int)) {
  var left = mask
  while left != 0 {
    invariant every k in 0..lanes {
      has_bit(left, k) == (has_bit(mask, k) and k >= masks.first_set_bit(left))
    }

    decreases left

    visit(masks.first_set_bit(left))
    left = masks.clear_first_set_bit(left)
  }
}
