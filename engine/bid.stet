// A bid's curve, and the quantity that it gives at each place.

import ./line { Line }
import ./place { Phase }

// A price in ticks, and the lots that are wanted at it. Positive lots buy, and negative lots sell.
pub data Point { price: i32, lots: i32 }

// Why points don't make a bid. The number is the index of the first point that's out of line.
pub type BidError = no_points | price_falls(Int) | lots_rise(Int)

pub BidError is Shown {
  fn text(self) -> Text {
    match self {
      :no_points => "a bid needs at least one point"
      :price_falls(at) => "point {at} has a lower price than the one before it"
      :lots_rise(at) => "point {at} buys more, or sells less, than the one before it"
    }
  }
}

// Most bids have no more points than this, and so need no memory of their own.
const few = 9

// A short bid repeats its last point to fill the array. That leaves its curve the same, and lets
// every short bid take the same steps, with no branch that depends on its length.
type Points = short([Point; few]) | long(List<Point>)

// One bidder's curve. Make it once, and use it in any number of auctions.
pub type Bid { points: Points }
  claim match @points {
    :short(points) => is_in_line(points)
    :long(points) => points.size > few and is_in_line(points)
  }

spec fn is_in_line(points: [Point]) -> Bool {
  every at in 1..points.size {
    points[at - 1].price <= points[at].price and points[at - 1].lots >= points[at].lots
  }
}

// Joins the points by straight lines. From each point to the next, the price can't fall and the
// lots can't rise. Two points at one price make a step.
//
// The bid buys nothing above its last price, and sells nothing below its first. So a single point
// is a limit order.
pub inline fn Bid.new(points: [Point]) -> Bid fails BidError {
  if points.is_empty() { fail :no_points }

  if points.size > few {
    if has_fault(points) {
      for at in 1..points.size { check_order(points[at - 1], points[at], at) }
    }

    return Bid { points: :long(copy points) }
  }

  var padded = [points[0]; few], previous = points[0]
  for at in 1..few {
    point = points[min(at, points.size - 1)]
    check_order(previous, point, at)
    (padded[at], previous) = (point, point)
  }

  Bid { points: :short(padded) }
}

inline fn check_order(previous: Point, point: Point, at: Int) fails BidError {
  if point.price < previous.price { fail :price_falls(at) }
  if point.lots > previous.lots { fail :lots_rise(at) }
}

// This doesn't stop at a fault, so that it can test many points at once.
simd fn has_fault(points: [Point]) -> Bool {
  claim result or is_in_line(points)

  var faults: u32 = 0
  for at in 1..points.size {
    faults |= u32(points[at].price < points[at - 1].price)
    faults |= u32(points[at].lots > points[at - 1].lots)
  }

  faults != 0
}

inline fn Bid.all_points(self) -> [Point] {
  match @points {
    :short(points) => points[..]
    :long(points) => points[..]
  }
}

// Returns the price of the middle point, not counting repeats of the last.
internal inline fn Bid.middle_price(self) -> i32 {
  match @points {
    :short(points) => points[points.count(point => point != points[few - 1]) / 2].price
    :long(points) => points[points.size / 2].price
  }
}

internal fn Bid.is_long(self) -> Bool { @points is :long(_) }
internal fn Bid.ever_buys(self) -> Bool { @all_points()[0].lots > 0 }
internal fn Bid.ever_sells(self) -> Bool { @all_points()[@all_points().size - 1].lots < 0 }

// A straight part of a bid. It covers the prices from `from`, after any step there, up to `to`,
// which it leaves out. Level pieces run from the bid's ends to the lowest and highest prices.
internal data Piece { from: Point, to: Point }

// Returns the piece that covers this price.
internal inline fn Bid.piece_at(self, price: i32) -> Piece { @nearest_piece(price).covering(price) }

// Returns the two points around this price, or the bid's first or last two if it's beyond them.
internal inline fn Bid.nearest_piece(self, price: i32) -> Piece {
  match @points {
    :short(points) => nearest_among(points, price, 3)
    :long(points) => nearest_among(points, price, 6)
  }
}

// A bisection of at least `steps` steps. Spare ones change nothing, and cost less than a loop whose
// length the processor can't predict.
inline fn nearest_among(points: [Point], price: i32, steps: Int) -> Piece {
  require points.size >= 2

  var at = 0, left = points.size - 1
  while left > 1 << steps {
    invariant 0 <= at and 1 <= left and at + left < points.size
    decreases left

    (at, left) = halve(points, price, at, left)
  }

  for _ in 0..steps {
    invariant 0 <= at and 1 <= left and at + left < points.size

    (at, left) = halve(points, price, at, left)
  }

  Piece { from: points[at], to: points[at + 1] }
}

inline fn halve(points: [Point], price: i32, at: Int, left: Int) -> (Int, Int) {
  half = left >> 1
  (if points[at + half].price <= price { at + half } else { at }, left - half)
}

// Turns the piece that's nearest to a price into the one that covers it. This needs no branch.
internal inline fn Piece.covering(self, price: i32) -> Piece {
  Piece { from, to } = self
  is_before = price < from.price
  is_after = price >= to.price
  beyond = if is_before { max(from.lots, 0) } else { min(to.lots, 0) }
  is_beyond = is_before | is_after
  Piece {
    from: Point {
      price: if is_before { i32.min_value() } else if is_after { to.price } else { from.price },
      lots: if is_beyond { beyond } else { from.lots },
    },
    to: Point {
      price: if is_after { i32.max_value() } else if is_before { from.price } else { to.price },
      lots: if is_beyond { beyond } else { to.lots },
    },
  }
}

// Returns the quantity on a sloping piece, as the price stays put or moves up one tick.
internal inline fn Piece.slope_from(self, price: i32, is_moving: Bool) -> Line {
  require @from.price <= price < @to.price

  Piece { from, to } = self
  Line {
    start: Int(from.lots) * (Int(to.price) - price) + Int(to.lots) * (Int(price) - from.price),
    drop: if is_moving { u32(Int(from.lots) - to.lots) } else { 0 },
    width: u32(Int(to.price) - from.price),
  }
}

// Returns one part of the step that ends at `least` lots: first what it sells, then what it buys.
internal inline fn Bid.step(self, price: i32, least: i32, phase: Phase) -> Line {
  most = if price == i32.min_value() {
    max(@all_points()[0].lots, 0)
  } else {
    @piece_at(price - 1).to.lots
  }

  at_full_volume = max(most, 0) + min(least, 0)
  if phase is :buying { Line.step(most, at_full_volume) } else { Line.step(at_full_volume, least) }
}
