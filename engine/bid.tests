import /tests/shorthand { bid }
import ./pieces { Pieces }
import ./place { Place }
import ./survey { Survey }

fn Segment.level(lots: i32) -> Segment { Segment { start: lots, drop: 0, width: 1 } }

// Returns the bid's quantity on the way from `place` to the next one, as a survey finds it.
fn Bid.segment_at(self, place: Place) -> Segment {
  bids = [self]
  var pieces = Pieces(bids, 0)
  found = Survey(edit pieces, place)
  found.movers.first()?.segment else Segment.level(i32(found.levels[0]))
}

test "points that are missing or out of line are refused" {
  expect bid([]) fails :no_points
  expect bid([(10, 5), (20, 4), (19, 3)]) fails :price_falls(2)
  expect bid([(10, 5), (20, 6)]) fails :lots_rise(1)
  expect bid([(10, -5), (10, -4)]) fails :lots_rise(1)
}

test "any points that are in line are accepted" (prices: List<i32>, lots: List<i32>) {
  rising = prices.sorted()
  falling = lots.sorted().reversed()
  points = List.filled_by(min(prices.size, lots.size), at => (rising[at], falling[at]))
  if not points.is_empty() { expect bid(points) succeeds }
}

test "a slope joins two points, and only moves between prices" {
  buyer = bid([(10, 9), (13, 2)])
  expect buyer.segment_at(Place(11, :buying)) == Segment { start: 20, drop: 0, width: 3 }
  expect buyer.segment_at(Place(11, :selling)) == Segment { start: 20, drop: 7, width: 3 }
}

test "a buyer stops at its last price" {
  buyer = bid([(10, 9)])
  expect buyer.segment_at(Place(-50, :selling)) == Segment.level(9)
  expect buyer.segment_at(Place(10, each(:buying, :two_way_buying, :ordinary))) == Segment.level(9)
  expect buyer.segment_at(Place(10, :two_way_selling)) == Segment.step(9, 0)
  expect buyer.segment_at(Place(10, :selling)) == Segment.level(0)
}

test "a seller starts at its first price" {
  seller = bid([(10, -9)])
  expect seller.segment_at(Place(9, :selling)) == Segment.level(0)
  expect seller.segment_at(Place(10, :buying)) == Segment.step(0, -9)
  expect seller.segment_at(Place(10, each(:two_way_buying, :ordinary, :two_way_selling)))
    == Segment.level(-9)
  expect seller.segment_at(Place(50, :buying)) == Segment.level(-9)
}

test "a step through zero stops buying before it sells" {
  battery = bid([(10, 5), (10, 1), (10, -3)])
  expect battery.segment_at(Place(10, :buying)) == Segment.level(5)
  expect battery.segment_at(Place(10, :two_way_buying)) == Segment.step(5, 0)
  expect battery.segment_at(Place(10, :ordinary)) == Segment.step(0, -3)
  expect battery.segment_at(Place(10, :two_way_selling)) == Segment.level(-3)
}

test "the widest and steepest slope fits" {
  low = i32.min_value()
  high = i32.max_value()
  span = u32.max_value()
  expect bid([(low, high), (high, low)]).segment_at(Place(low, :selling))
    == Segment { start: Int(high) * span, drop: span, width: span }
}

test "a refusal names the point" {
  expect "{BidError.no_points}" == "a bid needs at least one point"
  expect "{BidError.price_falls(2)}" == "point 2 has a lower price than the one before it"
  expect "{BidError.lots_rise(1)}" == "point 1 buys more, or sells less, than the one before it"
}
