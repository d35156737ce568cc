// A two-way bid is one that steps from buying to selling at the clearing price.

import ../crossing { Fraction }

import ./books { clear }
import ./shorthand { Curve }

fn expect_trades(book: [Curve], volume: Int, awards: [Int], price: Int = 50) {
  outcome = clear(book)
  expect outcome.price == Fraction.of(price)
  expect outcome.awards == awards
  expect outcome.volume == volume
}

test "a two-way bid trades with the others, and not with itself" {
  expect_trades([[(50, 1000), (50, -10)], [(50, 10)]], 10, [-10, 10])
  expect_trades([[(50, 10), (50, -1000)], [(50, -10)]], 10, [10, -10])
  expect_trades([[(50, 10), (50, -10)], [(50, 10)]], 10, [-10, 10])
}

test "if the gap is covered, every ordinary step is filled" {
  expect_trades([[(50, 100), (50, -100)], [(50, 30)], [(50, -20)]], 30, [-10, 30, -20])
}

test "if the gap isn't covered, the ordinary steps with too many lots are cut pro rata" {
  battery: Curve = [(50, 10), (50, -10)]
  expect_trades([battery, [(50, 30)], [(50, 10)], [(50, -6)]], 16, [-10, 12, 4, -6])
  expect_trades([battery, [(50, -30)], [(50, -10)], [(50, 6)]], 16, [10, -12, -4, 6])
}

test "two-way bids share the gap by what they offer on the side that's needed" {
  expect_trades([[(50, 5), (50, -10)], [(50, 90), (50, 0), (50, -30)], [(60, 10)]], 10, [
    -3, -7, 10,
  ])
}

test "the gap needn't be whole" {
  expect_trades([[(50, 8), (50, -8)], [(0, 0), (150, -10)], [(50, 1)]], 3, [2, -3, 1])
}

test "two-way bids don't trade with each other" {
  expect_trades([[(50, 1000), (50, -10)], [(50, 10), (50, -1000)]], 0, [0, 0])
}

test "a slope through zero, or a step through it at another price, is ordinary" {
  expect_trades([[(40, 10), (60, -10)], [(30, 4), (30, -2)], [(70, 7)]], 7, [-5, -2, 7], price: 55)
}

test "the largest two-way steps fit, at the lowest and highest prices" {
  (low, high) = (i32.min_value(), i32.max_value())
  price = each(low, high)
  battery: Curve = [(price, high), (price, low)]
  expect_trades([battery, [(price, high)]], high, [-high, high], price)
  expect_trades([battery, [(price, low)]], high, [high, -high], price)
}
