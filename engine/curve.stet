// What a bid's points mean. Claims are stated in these words, and none of this is built.

part proofs/curve

import ./bid { Bid, Piece, Point }
import ./grains { Ratio, lot, lot_over }
import ./place { Place, highest, lowest, phases, place_of }
import ./segment { Segment }

pub spec fn is_in_line(points: [Point]) -> Bool {
  every at in 1..points.size {
    points[at - 1].price <= points[at].price and points[at - 1].lots >= points[at].lots
  }
}

// The straight part of the curve that's just above a price. Past its last point a bid buys nothing,
// and before its first it sells nothing.
pub spec fn piece_above(points: [Point], price: Int) -> Piece {
  opaque

  claim result.from.price <= max(price, i32.min_value())
  claim min(price + 1, i32.max_value()) <= result.to.price

  if points.size == 0 { return level(0, i32.min_value(), i32.max_value()) }

  (first, last) = (points[0], points[points.size - 1])
  next = points.find_where(point => point.price > price)
    else return level(min(last.lots, 0), last.price, i32.max_value())
  if next == 0 {
    return level(max(first.lots, 0), i32.min_value(), first.price)
  }

  Piece { from: points[next - 1], to: points[next] }
}

pub spec fn level(lots: i32, from: i32, to: i32) -> Piece {
  Piece { from: Point { price: from, lots }, to: Point { price: to, lots } }
}

// The grains on a piece's line at a price.
pub spec fn along(piece: Piece, price: Int) -> Int {
  opaque

  Piece { from, to } = piece
  if from.lots == to.lots { return from.lots * lot() }

  weighted = from.lots * (to.price - price) + to.lots * (price - from.price)
  weighted * lot_over(to.price - from.price)
}

// The most and the least grains that the bid accepts at a whole price. They differ at a step.
pub spec fn most_at(points: [Point], price: Int) -> Int {
  along(piece_above(points, price - 1), price)
}

pub spec fn least_at(points: [Point], price: Int) -> Int {
  along(piece_above(points, price), price)
}

// Whether the bid accepts both some purchase and some sale at a whole price. If not, it's ordinary.
pub spec fn is_two_way(bid: Bid, price: Int) -> Bool {
  least_at(bid.curve(), price) < 0 < most_at(bid.curve(), price)
}

// The most grains that the ordinary bids would buy at a whole price, less the most that they'd
// sell.
pub spec fn gap_at(bids: [Bid], price: Int) -> Int {
  bids.sum(bid => if is_two_way(bid, price) {
    0
  } else {
    max(most_at(bid.curve(), price), 0) - max(-least_at(bid.curve(), price), 0)
  })
}

// The grains that a two-way bid offers on the side that would fill a gap.
pub spec fn offer_for(gap: Int, bid: Bid, price: Int) -> Int {
  if gap > 0 { -least_at(bid.curve(), price) } else { most_at(bid.curve(), price) }
}

pub spec fn all_offers_for(gap: Int, bids: [Bid], price: Int) -> Int {
  bids.sum(bid => if is_two_way(bid, price) { offer_for(gap, bid, price) } else { 0 })
}

// Whether the curve has this many grains at this price, which needn't be whole.
pub spec fn accepts(points: [Point], price: Ratio, quantity: Ratio) -> Bool {
  if price.bottom <= 0 or quantity.bottom <= 0 { return false }

  (tick, past) = (price.top.floor_div(price.bottom), price.top.floor_mod(price.bottom))
  least = least_at(points, tick)
  if past == 0 {
    return least * quantity.bottom <= quantity.top <= most_at(points, tick) * quantity.bottom
  }

  between = least * (price.bottom - past) + most_at(points, tick + 1) * past
  quantity.is_same_as(Ratio { top: between, bottom: price.bottom })
}

// Whether each bid accepts its own quantity at this price. A grain is `scale` of their units.
pub spec fn all_accept(bids: [Bid], price: Ratio, quantities: [Int], scale: Int) -> Bool {
  quantities.size == bids.size and every at, bid in bids {
    accepts(bid.curve(), price, Ratio { top: quantities[at], bottom: scale })
  }
}

// The grains that the bid wants at the place with this index.
pub spec fn wanted(points: [Point], place: Int) -> Int {
  opaque

  price = place.floor_div(phases)
  (most, least) = (most_at(points, price), least_at(points, price))
  match place.floor_mod(phases) {
    0 => most
    1 => if most <= 0 { least } else { most }
    2 => if most <= 0 { least } else if least >= 0 { most } else { 0 }
    3 => if least >= 0 { most } else { least }
    else => least
  }
}

// Demand minus supply at a place, in grains.
pub spec fn excess_at(bids: [Bid], place: Int) -> Int {
  bids.sum(bid => wanted(bid.curve(), place))
}

// Whether the segment is the bid's quantity on the way from a place to the next.
pub spec fn is_segment_at(segment: Segment, points: [Point], place: Int) -> Bool {
  segment.exact_start() == wanted(points, place)
    and segment.exact_start() - segment.exact_fall() == wanted(points, place + 1)
}

// Whether the bid has a point at the place's price, and the way to the next place is along steps.
pub spec fn steps_at(points: [Point], place: Place) -> Bool {
  place.phase() is not :selling and piece_above(points, place.price()).from.price == place.price()
}

pub spec fn slopes_at(points: [Point], place: Place) -> Bool {
  piece = piece_above(points, place.price())
  piece.from.lots != piece.to.lots and not steps_at(points, place)
}

pub spec fn has_a_buyer(bids: [Bid]) -> Bool {
  any bid in bids {
    any point in bid.curve() { point.lots > 0 }
  }
}

pub spec fn has_a_seller(bids: [Bid]) -> Bool {
  any bid in bids {
    any point in bid.curve() { point.lots < 0 }
  }
}

// Whether this is the last place where the excess is at least `least` grains.
pub spec fn is_last_with(least: Int, bids: [Bid], place: Int) -> Bool {
  lowest <= place < highest and excess_at(bids, place) >= least > excess_at(bids, place + 1)
}
