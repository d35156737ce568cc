// A bid's curve, and the quantity that it gives at each place.

import ./line { Line }
import ./place { Phase, Place }

// A price in ticks, and the lots that are wanted at it. Positive lots buy, and negative lots sell.
pub data Point { price: i32, lots: i32 }

// Why points don't make a bid. The number is the index of the first point that's out of line.
pub type BidError = no_points | price_falls(Int) | lots_rise(Int)

pub BidError is Shown {
  fn text(self) -> Text {
    match self {
      :no_points => "a bid needs at least one point"
      :price_falls(at) => "point {at} has a lower price than the one before it"
      :lots_rise(at) => "point {at} buys more, or sells less, than the one before it"
    }
  }
}

// All of a bid's points at one price. If `most` and `least` differ, the bid has a step there.
type Corner { price: i32, most: i32, least: i32 } where least <= most

// One bidder's curve. Make it once, and use it in any number of auctions.
pub type Bid { corners: List<Corner> } where corners.size > 0 and is_falling(corners)

fn is_falling(corners: [Corner]) -> Bool {
  every at in 1..corners.size {
    corners[at - 1].price < corners[at].price and corners[at - 1].least >= corners[at].most
  }
}

// Joins the points by straight lines. From each point to the next, the price can't fall and the
// lots can't rise. Two points at one price make a step.
//
// The bid buys nothing above its last price, and sells nothing below its first. So a single point
// is a limit order.
pub fn Bid.new(points: [Point]) -> Bid fails BidError {
  first = points.first() else fail :no_points
  var corners = List<Corner>()
  var corner = Corner { price: first.price, most: max(first.lots, 0), least: first.lots }
  for at in 1..points.size {
    Point { price, lots } = points[at]
    if price < corner.price { fail :price_falls(at) }
    if lots > corner.least { fail :lots_rise(at) }

    if price == corner.price {
      corner.least = lots
    } else {
      corners.push(corner)
      corner = Corner { price, most: lots, least: lots }
    }
  }

  corners.push(Corner { ..corner, least: min(corner.least, 0) })
  Bid { corners }
}

internal fn Bid.first_price(self) -> i32 { @corners[0].price }
internal fn Bid.last_price(self) -> i32 { @corners[@corners.size - 1].price }
internal fn Bid.ever_buys(self) -> Bool { @corners[0].most > 0 }
internal fn Bid.ever_sells(self) -> Bool { @corners[@corners.size - 1].least < 0 }

// One corner of a bid, and the straight line from it that reaches `end_lots` at `end_price`.
internal type Piece { corner: Corner, end_price: Int, end_lots: i32 }

// Returns the piece that covers this price. A level piece covers those beyond each end of the bid.
internal inline fn Bid.piece_at(self, price: i32) -> Piece {
  passed = @corners.partition_point(corner => corner.price <= price)
  corner = if passed > 0 {
    @corners[passed - 1]
  } else {
    Corner { price: i32.min_value(), most: @corners[0].most, least: @corners[0].most }
  }

  next = @corners.get(passed)
    else return Piece { corner, end_price: Int(i32.max_value()) + 1, end_lots: corner.least }
  Piece { corner, end_price: next.price, end_lots: next.most }
}

internal fn Piece.covers(self, price: i32) -> Bool { @corner.price <= price < @end_price }

// Returns the bid's quantity on the way from `place` to the next one.
internal inline fn Piece.line_from(self, place: Place) -> Line {
  require @covers(place.price())

  price = place.price()
  phase = place.phase()
  if @corner.price == price and phase is not :selling {
    return Line.step(@corner.lots_in(phase), @corner.lots_in(Phase.all[Int(phase) + 1]))
  }

  if @end_lots == @corner.least { return Line.level(@end_lots) }

  Line {
    start: Int(@corner.least) * (@end_price - price)
      + Int(@end_lots) * (Int(price) - @corner.price),
    drop: if phase is :selling { u32(Int(@corner.least) - @end_lots) } else { 0 },
    width: u32(@end_price - @corner.price),
  }
}

fn Corner.lots_in(self, phase: Phase) -> i32 {
  is_two_way = @least < 0 < @most
  match phase {
    :buying => @most
    :selling => @least
    _ if not is_two_way => if @most > 0 { @most } else { @least }
    :two_way_buying => @most
    :ordinary => 0
    :two_way_selling => @least
  }
}
