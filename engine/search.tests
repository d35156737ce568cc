import random

import /bench/market
import /tests/plain/odd_books
import /tests/shorthand { Curve }
import ./bid { Point }

fn has_both_sides(bids: [Bid]) -> Bool {
  bids.any(bid => bid.ever_buys()) and bids.any(bid => bid.ever_sells())
}

test "a wrong guess finds the same crossing" (seed: Int, size: u8, wild: Place, miss: i8) {
  var rng = random.new(seed)
  bids = odd_books.draw(edit rng, size).map(points => Bid(points))
  if not has_both_sides(bids) { return }

  right = find_crossing(bids).survey
  near = Place { index: (right.place.index + miss).clamp(lowest, highest) }
  for guessed in [wild, near, Place(i32.min_value(), :buying), Place(i32.max_value(), :selling)] {
    var pieces = Pieces(bids, wild.price())
    expect last_place_with(0, guessed, edit pieces) == right
  }
}

test "the guess is right in an ordinary market" {
  var rng = random.new(each(0..10))
  bids = List.filled_by(1_000, _ => Bid(market.draw_bid(edit rng)))
  start = Start(bids)
  var pieces = Pieces(bids, start.price)
  expect guess.last_covered_place(edit pieces, start.stride) == find_crossing(bids).survey.place
}

test "the guess finds which of the steps at the price are cut" {
  (lots, phase) =
    each((-15, place.Phase.buying), (-5, :two_way_buying), (5, :ordinary), (15, :two_way_selling))
  battery = Bid([Point { price: 50, lots: 10 }, Point { price: 50, lots: -10 }])
  bids = [battery, Bid([Point { price: 50, lots: i32(lots) }])]
  var pieces = Pieces(bids, 0)
  expect guess.last_covered_place(edit pieces, 1) == Place(50, phase)
  expect find_crossing(bids).survey.place == Place(50, phase)
}

// Returns the first and last whole prices of the range that balances.
fn range_with(fixed: Int, book: [Curve]) -> (i32, i32) {
  Crossing { survey, first_balanced } = find_crossing_with(fixed, shorthand.bids(book))
  ((first_balanced else survey.place).price(), survey.place.price())
}

test "fixed lots move the crossing" {
  expect range_with(300, [[(0, 0), (100, -1000)]]) == (30, 30)
  expect range_with(-5, [[(10, -5)], [(90, 5)], [(4, 3)]]) == (4, 10)
}

test "with fixed lots, the range may run to either end of the prices" {
  (low, high) = (i32.min_value(), i32.max_value())
  expect range_with(5, [[(10, -5)], [(7, 2)]]) == (10, high)
  expect range_with(-5, [[(90, 5)]]) == (low, 90)
  expect range_with(0, []) == (low, high)
}

test "fixed lots aren't cut beside a bid at the highest price" {
  high = i32.max_value()
  bids = [Bid([Point { price: high, lots: 10 }]), Bid([Point { price: 0, lots: -10 }])]
  survey = find_crossing_with(6, bids).survey
  expect survey.place == Place(high, :two_way_selling)

  // The buyer gives up 6 of its 10 lots.
  var share = Share(survey)
  expect share.fraction() == Fraction.of(6, 10)
}

test "the guess allows for fixed lots" {
  var rng = random.new(1)
  bids = List.filled_by(1_000, _ => Bid(market.draw_bid(edit rng)))
  (start, fixed) = (Start(bids), each(-50_000, 50_000))
  var pieces = Pieces(bids, start.price)
  expect guess.last_covered_place(edit pieces, start.stride, fixed)
    == find_crossing_with(fixed, bids).survey.place
}
