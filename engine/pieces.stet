// Every bid's piece at one price. A search moves that price, and as it closes in most pieces still
// apply, so few bids are looked at twice.

import masks { Lane64, bitmask_x64 }

import ./bid { Bid, Piece, Point }

pub const lanes = 64

// The pieces of 64 bids, with a row for each field so that vector code can read them. Lanes past
// the last bid are level at zero.
pub data Block {
  from_prices: [i32; lanes] = [i32.min_value(); lanes],
  to_prices: [i32; lanes] = [i32.max_value(); lanes],
  from_lots: [i32; lanes] = [0; lanes],
  to_lots: [i32; lanes] = [0; lanes],
  // These have a bit for each lane that has a bid, and for each that has a long one.
  used: u64 = 0,
  long: u64 = 0,
}

pub inline fn Block.piece(self, lane: Lane64) -> Piece {
  Piece {
    from: Point { price: @from_prices[lane], lots: @from_lots[lane] },
    to: Point { price: @to_prices[lane], lots: @to_lots[lane] },
  }
}

inline fn Block.put(edit self, lane: Lane64, piece: Piece) {
  @from_prices[lane] = piece.from.price
  @to_prices[lane] = piece.to.price
  @from_lots[lane] = piece.from.lots
  @to_lots[lane] = piece.to.lots
}

pub type Pieces {
  pub readonly bids: [Bid],
  pub readonly blocks: List<Block>,
  pub readonly price: i32,
} where bids.size <= blocks.size * lanes

pub simd fn Pieces.new(bids: [Bid], price: i32) -> Pieces {
  var blocks = List<Block>()
  blocks.reserve_exact(bids.size.ceil_div(lanes))
  var block = Block {}
  for some_bids in bids.chunks(lanes) {
    if some_bids.size < lanes { block = Block {} }

    block.used = u64.max_value() >> (lanes - some_bids.size)
    var long: u64 = 0
    for bid in reverse some_bids { long = long <<% 1 | u64(bid.is_long()) }
    block.long = long
    each_bid(block.used, long, lane => block.put(lane, some_bids[lane].nearest_piece(price)))
    for lane in 0..lanes { block.put(lane, block.piece(lane).covering(price)) }
    blocks.push(block)
  }

  Pieces { bids, blocks, price }
}

// Moves to another price, and reports each piece that's replaced and the one that replaces it.
pub inline fn Pieces.move_and_report(edit self, price: i32, report: fn(Piece, Piece)) {
  if price == @price { return }

  is_rising = price > @price
  @price = price
  for number, edit block in @blocks {
    passed = if is_rising {
      bitmask_x64(lane => block.to_prices[lane] <= price)
    } else {
      bitmask_x64(lane => block.from_prices[lane] > price)
    }

    if passed == 0 { continue }

    some_bids = @bids[number * lanes..]
    each_bid(passed & block.used, block.long, lane => {
      piece = some_bids[lane].piece_at(price)
      report(block.piece(lane), piece)
      block.put(lane, piece)
    })
  }
}

// Visits the short bids and then the long ones, so that the processor can predict which is next.
inline fn each_bid(mask: u64, long: u64, visit: fn(Lane64)) {
  each_lane(mask & ~long, visit)
  each_lane(mask & long, visit)
}

pub simd fn Pieces.move_to(edit self, price: i32) {
  @move_and_report(price, (_, _) => {})
}

// Visits the lanes whose bits are set.
pub inline fn each_lane(mask: u64, visit: fn(Lane64)) {
  var left = mask
  while left != 0 {
    decreases left

    visit(masks.first_set_bit(left))
    left = masks.clear_first_set_bit(left)
  }
}
