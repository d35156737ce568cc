import ../crossing { Fraction }

import ./books { clear }
import ./shorthand { Curve }

fn price(book: [Curve]) -> Text { "{clear(book).price}" }

test "two slopes cross between ticks" {
  outcome = clear([[(0, 10), (10, 0)], [(0, 0), (10, -20)]])
  expect outcome.price == Fraction.of(10, 3)
  expect outcome.rounded_price == 3
}

test "slopes cross exactly on a corner" {
  expect price([[(0, 9), (7, 4), (9, 0)], [(3, 0), (7, -4), (8, -90)]]) == "7"
}

test "a step sets the price" {
  expect price([[(0, 10), (10, 0)], [(4, -100)]]) == "4"
  expect price([[(50, 100)], [(20, -30)]]) == "50"
}

test "a range that balances gives its middle, and a half rounds away from zero" {
  above = clear([[(8, 5)], [(3, -5)]])
  expect above.price == Fraction.of(11, 2) and above.rounded_price == 6

  below = clear([[(-3, 5)], [(-8, -5)]])
  expect below.price == Fraction.of(-11, 2) and below.rounded_price == -6
}

test "the widest range that balances is crossed quickly" {
  low = i32.min_value()
  high = i32.max_value()
  expect price([[(high, 5)], [(low, -5)], [(low, -1), (low, -1)], [(high, 1)]]) == "-1/2"
  expect price([[(high, 5)], [(low, -2)], [(low, -3)]]) == "-1/2"
}

test "if nothing trades, the price is between the best buyer and the best seller" {
  expect price([[(10, 5)], [(2, 7)], [(30, -5)]]) == "20"
}

test "an auction needs both sides" {
  expect clear([]) fails crossing.ClearError.no_buyers
  expect clear([[(5, 0)], [(5, -1)]]) fails crossing.ClearError.no_buyers
  expect clear([[(5, 0)], [(5, 1)]]) fails crossing.ClearError.no_sellers
}

test "one bid can be both sides" { expect price([[(10, 5), (20, -3)]]) == "65/4" }

test "a tie that the bounds can't see is found" {
  // At 1, each buyer wants two thirds of a lot.
  buyer: Curve = [(0, 1), (3, 0)]
  expect price([buyer, buyer, buyer, [(-9, -2)]]) == "1"
}

// At 0 the first buyer wants (n - 1) / n lots and the second 1 / (n + gap), so they differ from the
// one lot on sale by about 10^-18. The last bid has a corner there, which hides any wrong turn.
fn near_tie(gap: i32, corner: Curve) -> List<Curve> {
  n: i32 = 1_000_000_000
  [[(-1, 1), (n - 1, 0)], [(1 - n - gap, 1), (1, 0)], [(-5, -1)], corner]
}

test "a crossing that's a hair from a corner is on the right side of it" {
  expect price(near_tie(0, [(0, 0), (1, -1000)])) == "0"
  expect price(near_tie(-1, [(0, 0), (1, -1000)])) == "1/999999999001999999999"
  expect price(near_tie(1, [(-1, 1000), (0, 0)])) == "-1/1000000001002000000001"
}

test "the largest numbers fit" {
  low = i32.min_value()
  high = i32.max_value()
  expect price([[(low, high), (high, low)]]) == "-1"
  expect price([[(high, high)], [(high, low)]]) == "{high}"
  expect price([[(low, high)], [(low, low)]]) == "{low}"
}

test "a refusal names the missing side" {
  expect "{crossing.ClearError.no_buyers}" == "no bid buys at any price"
  expect "{crossing.ClearError.no_sellers}" == "no bid sells at any price"
}
