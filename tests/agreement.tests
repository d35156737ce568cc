// Compares the package with the model on random books.

import crossing
import random

import ./books { Curve, Scale, clear, draw_book }
import ./model
import ./ratio { Ratio }

fn expect_agreement(book: [Curve]) {
  price = model.price(book) else {
    expect clear(book) fails crossing.ClearError.no_buyers | crossing.ClearError.no_sellers
    return
  }

  outcome = clear(book)
  expect Ratio { top: outcome.price.numerator, bottom: outcome.price.denominator } == price
  expect outcome.rounded_price == price.round(:half_up)
}

test "random books clear as the model says" (seed: Int, prices: Scale, lots: Scale) {
  var rng = random.new(seed)
  for size in [1, 2, 3, 5, 9] { expect_agreement(draw_book(edit rng, size, prices, lots)) }
}

test "the order of the bids never changes the price" (seed: Int, prices: Scale, lots: Scale) {
  var rng = random.new(seed)
  var book = draw_book(edit rng, 30, prices, lots)
  book.push([(0, 1), (1, -1)])  // This makes sure of both sides.
  before = clear(book)
  rng.shuffle(edit book)
  expect clear(book).price == before.price
}
