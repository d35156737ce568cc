// A bid's curve, and the quantity that it gives at each place.

import ./curve { along, is_in_line, least_at, most_at, piece_above }
import ./grains { lot }
import ./place { Phase, phases }
import ./segment { Segment }

// A price in ticks, and the lots that are wanted at it. Positive lots buy, and negative lots sell.
pub data Point { price: i32, lots: i32 }

// Why points don't make a bid. The number is the index of the first point that's out of line.
pub type BidError = no_points | price_falls(Int) | lots_rise(Int)

pub BidError is Shown {
  fn text(self) -> Text {
    match self {
      :no_points => "a bid needs at least one point"
      :price_falls(at) => "point {at} has a lower price than the one before it"
      :lots_rise(at) => "point {at} buys more, or sells less, than the one before it"
    }
  }
}

// Most bids have no more points than this, and so need no memory of their own.
const few = 9

// A short bid repeats its last point to fill the array. That leaves its curve the same, and lets
// every short bid take the same steps, with no branch that depends on its length.
type Points = short([Point; few]) | long(List<Point>)

// One bidder's curve. Make it once, and use it in any number of auctions.
pub type Bid { points: Points }
  claim match @points {
    :short(points) => is_in_line(points)
    :long(points) => points.size > few and is_in_line(points)
  }

// The bid's points, for claims. The last may be repeated.
pub spec fn Bid.curve(self) -> [Point] {
  claim result.size >= few and is_in_line(result)

  match @points {
    :short(points) => points[..]
    :long(points) => points[..]
  }
}

// Joins the points by straight lines. From each point to the next, the price can't fall and the
// lots can't rise. Two points at one price make a step.
//
// The bid buys nothing above its last price, and sells nothing below its first. So a single point
// is a limit order.
pub inline fn Bid.new(points: [Point]) -> Bid fails BidError {
  claim never panics
  claim succeeds == (points.size > 0 and is_in_line(points))
  claim if fails :no_points { points.size == 0 }
  claim if fails :price_falls(at) {
    is_first_fault(points, at) and points[at].price < points[at - 1].price
  }

  claim if fails :lots_rise(at) {
    is_first_fault(points, at) and points[at].lots > points[at - 1].lots
  }

  // The bid has these points, and then only repeats of the last. That's the same curve.
  claim if succeeds { is_padded(points, result.curve()) }
  claim if succeeds {
    every price: Int {
      piece_above(result.curve(), price) == piece_above(points, price)
    }
  }

  if points.is_empty() { fail :no_points }

  if points.size > few {
    if has_fault(points) {
      for at in 1..points.size { check_order(points[at - 1], points[at], at) }
    }

    return Bid { points: :long(copy points) }
  }

  var padded = [points[0]; few], previous = points[0]
  for at in 1..few {
    invariant previous == padded[at - 1] and is_in_line(padded[..at])

    point = points[min(at, points.size - 1)]
    check_order(previous, point, at)
    (padded[at], previous) = (point, point)
  }

  prove every price: Int { piece_above(padded, price) == piece_above(points, price) } by {
    padding_keeps_the_curve(points, padded, price)
  }

  Bid { points: :short(padded) }
}

spec fn is_first_fault(points: [Point], at: Int) -> Bool {
  0 < at < points.size and is_in_line(points[..at])
}

spec fn is_padded(points: [Point], padded: [Point]) -> Bool {
  0 < points.size <= padded.size
    and every at, point in padded { point == points[min(at, points.size - 1)] }
}

proof fn padding_keeps_the_curve(points: [Point], padded: [Point], price: Int) {
  require is_padded(points, padded)

  claim piece_above(padded, price) == piece_above(points, price)
}

inline fn check_order(previous: Point, point: Point, at: Int) fails BidError {
  if point.price < previous.price { fail :price_falls(at) }
  if point.lots > previous.lots { fail :lots_rise(at) }
}

// This doesn't stop at a fault, so that it can test many points at once.
simd fn has_fault(points: [Point]) -> Bool {
  claim result or is_in_line(points)

  var faults: u32 = 0
  for at in 1..points.size {
    faults |= u32(points[at].price < points[at - 1].price)
    faults |= u32(points[at].lots > points[at - 1].lots)
  }

  faults != 0
}

inline fn Bid.all_points(self) -> [Point] {
  match @points {
    :short(points) => points[..]
    :long(points) => points[..]
  }
}

// Returns the price of the middle point, not counting repeats of the last.
internal inline fn Bid.middle_price(self) -> i32 {
  match @points {
    :short(points) => points[points.count(point => point != points[few - 1]) / 2].price
    :long(points) => points[points.size / 2].price
  }
}

internal fn Bid.is_long(self) -> Bool { @points is :long(_) }

internal fn Bid.ever_buys(self) -> Bool {
  claim result == any point in @curve() { point.lots > 0 }

  @all_points()[0].lots > 0
}

internal fn Bid.ever_sells(self) -> Bool {
  claim result == any point in @curve() { point.lots < 0 }

  @all_points()[@all_points().size - 1].lots < 0
}

// Returns the bid's signed lots at the lowest place, where it sells nothing.
internal fn Bid.most_lots(self) -> i32 {
  claim result == max(@curve()[0].lots, 0)

  max(@all_points()[0].lots, 0)
}

// Returns its signed lots at the highest place, where it buys nothing.
internal fn Bid.least_lots(self) -> i32 {
  claim result == min(@curve()[@curve().size - 1].lots, 0)

  min(@all_points()[@all_points().size - 1].lots, 0)
}

// A straight part of a bid. It covers the prices from `from`, after any step there, up to `to`,
// which it leaves out. Level pieces run from the bid's ends to the lowest and highest prices.
internal data Piece { from: Point, to: Point }

// Returns the piece that covers this price.
internal inline fn Bid.piece_at(self, price: i32) -> Piece {
  claim result == piece_above(@curve(), price)

  @nearest_piece(price).covering(price)
}

// Returns the two points around this price, or the bid's first or last two if it's beyond them.
internal inline fn Bid.nearest_piece(self, price: i32) -> Piece {
  claim result.covering(price) == piece_above(@curve(), price)

  match @points {
    :short(points) => nearest_among(points, price, 3)
    :long(points) => nearest_among(points, price, 6)
  }
}

// A bisection of at least `steps` steps. Spare ones change nothing, and cost less than a loop whose
// length the processor can't predict.
inline fn nearest_among(points: [Point], price: i32, steps: Int) -> Piece {
  require points.size >= 2

  proved require is_in_line(points), steps == 3 or steps == 6
  claim result.covering(price) == piece_above(points, price)

  proof curve.all_pairs_are_in_line(points)
  var at = 0, left = points.size - 1
  while left > 1 << steps {
    // The price stays between these two points, unless it's beyond an end of the bid.
    invariant is_bracketed(points, price, at, at + left)
    decreases left

    (at, left) = halve(points, price, at, left)
  }

  for _done in 0..steps {
    invariant is_bracketed(points, price, at, at + left) and left <= 1 << (steps - _done)

    (at, left) = halve(points, price, at, left)
  }

  Piece { from: points[at], to: points[at + 1] }
}

spec fn is_bracketed(points: [Point], price: Int, from: Int, to: Int) -> Bool {
  0 <= from < to < points.size
    and (from == 0 or points[from].price <= price)
    and (to == points.size - 1 or price < points[to].price)
}

inline fn halve(points: [Point], price: i32, at: Int, left: Int) -> (Int, Int) {
  half = left >> 1
  (if points[at + half].price <= price { at + half } else { at }, left - half)
}

// Turns the piece that's nearest to a price into the one that covers it. This needs no branch.
internal inline fn Piece.covering(self, price: i32) -> Piece {
  Piece { from, to } = self
  is_before = price < from.price
  is_after = price >= to.price
  beyond = if is_before { max(from.lots, 0) } else { min(to.lots, 0) }
  is_beyond = is_before | is_after
  Piece {
    from: Point {
      price: if is_before { i32.min_value() } else if is_after { to.price } else { from.price },
      lots: if is_beyond { beyond } else { from.lots },
    },
    to: Point {
      price: if is_after { i32.max_value() } else if is_before { from.price } else { to.price },
      lots: if is_beyond { beyond } else { to.lots },
    },
  }
}

// Returns the quantity on a sloping piece, as the price stays put or moves up one tick.
internal inline fn Piece.slope_from(self, price: i32, is_moving: Bool) -> Segment {
  require @from.price <= price < @to.price

  claim result.exact_start() == along(self, price)
  claim result.exact_start() - result.exact_fall() == along(self, price + Int(is_moving))

  Piece { from, to } = self
  Segment {
    start: Int(from.lots) * (Int(to.price) - price) + Int(to.lots) * (Int(price) - from.price),
    drop: if is_moving { u32(Int(from.lots) - to.lots) } else { 0 },
    width: u32(Int(to.price) - from.price),
  }
}

// All that a bid accepts at a price where it has a point.
internal data Step { most: i32, least: i32 }

// Returns the step at this price, which ends at `least` lots.
internal inline fn Bid.step(self, price: i32, least: i32) -> Step {
  spec is_step = piece_above(@curve(), price).from == Point { price, lots: least }
  claim if is_step { result.most * lot() == most_at(@curve(), price) }
  claim if is_step { result.least * lot() == least_at(@curve(), price) }

  proof if is_step { curve.a_step_joins_two_pieces(@curve(), price) }
  most = if price == i32.min_value() {
    max(@all_points()[0].lots, 0)
  } else {
    @piece_at(price - 1).to.lots
  }

  Step { most, least }
}

// Returns the bid's lots in each phase.
internal inline fn Step.lots(self) -> [i32; phases] {
  rather_buys = if @most > 0 { @most } else { @least }
  rather_sells = if @least < 0 { @least } else { @most }
  is_two_way = (@least < 0) & (@most > 0)
  [@most, rather_buys, if is_two_way { 0 } else { rather_buys }, rather_sells, @least]
}

// Returns the part of the step that's between this phase and the next.
internal inline fn Step.segment_from(self, phase: Phase) -> Segment {
  require phase is not :selling

  lots = @lots()
  Segment.step(lots[Int(phase)], lots[Int(phase) + 1])
}
