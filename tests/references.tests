// Ranges that are settled by reference prices, in cases that were worked out by hand.

import ../crossing { Fraction }

import ./books { Curve, clear, clear_near }

test "a thin book clears at its reference, or at the nearer end of its range" {
  book: List<Curve> = [[(-50_000, -10)], [(400_000, 10)]]
  expect clear(book).price == Fraction.of(175_000) and clear(book).awards == [-10, 10]

  (reference, price) = each((8_000, 8_000), (-60_000, -50_000), (2_147_483_647, 400_000))
  outcome = clear_near(book, i32(reference))
  expect outcome.price == Fraction.of(price) and outcome.rounded_price == price
  expect outcome.awards == [-10, 10] and outcome.volume == 10
}

test "a reference doesn't move the only price that balances" {
  outcome = clear_near([[(0, 1000), (10, 0)], [(0, 0), (10, -2000)]], 7)
  expect outcome.price == Fraction.of(10, 3) and outcome.rounded_price == 3
  expect outcome.awards == [667, -667]
}

test "a bid at the end of the range still gets nothing when the price moves there" {
  book: List<Curve> = [[(10, -5)], [(20, 5)], [(10, 3)]]
  outcomes = [clear(book), clear_near(book, 12), clear_near(book, 0)]
  for at, price in [15, 12, 10] {
    expect outcomes[at].price == Fraction.of(price) and outcomes[at].awards == [-5, 5, 0]
  }
}

test "any reference is inside the widest range" {
  (low, high) = (i32.min_value(), i32.max_value())
  reference = each(low, high)
  expect clear_near([[(low, -1)], [(high, 1)]], reference).price == Fraction.of(reference)
}
