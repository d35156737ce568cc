// Compares the package with the model on random books.

import random
import ../crossing

import ./books { Scale, clear, clear_near, draw, draw_book, draw_shallow_book, draw_stepped_book }
import ./model
import ./ratio { Ratio, whole }
import ./shorthand { Curve }

fn expect_agreement(book: [Curve]) {
  price = model.price(book) else {
    expect clear(book) fails crossing.ClearError.no_buyers | crossing.ClearError.no_sellers
    return
  }

  outcome = clear(book)
  expect Ratio { top: outcome.price.numerator, bottom: outcome.price.denominator } == price
  expect outcome.rounded_price == price.round(:half_up)

  exact = model.quantities(book, price)
  expect outcome.awards == model.awards(exact)

  // These don't depend on how the model rounds.
  expect outcome.awards.sum(lots => max(lots, 0)) == outcome.volume
  expect outcome.awards.sum(lots => max(-lots, 0)) == outcome.volume
  for at, lots in outcome.awards {
    expect whole(lots).minus(exact[at]).abs().is_below(whole(1))
    if lots > 0 {
      expect book[at].any(point => not whole(point.0).is_below(price))
    }

    if lots < 0 {
      expect book[at].any(point => not price.is_below(whole(point.0)))
    }
  }
}

test "random books clear as the model says" (seed: Int, prices: Scale, lots: Scale) {
  var rng = random.new(seed)
  for size in [1, 2, 3, 5, 9] { expect_agreement(draw_book(edit rng, size, prices, lots)) }
}

test "books with many steps at one price clear as the model says" (
  seed: Int,
  prices: Scale,
  lots: Scale,
) {
  var rng = random.new(seed)
  for size in [1, 2, 3, 5, 9] {
    expect_agreement(draw_stepped_book(edit rng, size, prices, lots))
  }
}

test "books of the shallowest slopes clear as the model says" (seed: Int) {
  var rng = random.new(seed)
  for size in [3, 4, 5].repeat(20) { expect_agreement(draw_shallow_book(edit rng, size)) }
}

test "the order of the bids never changes the price or the volume" (
  seed: Int,
  prices: Scale,
  lots: Scale,
) {
  var rng = random.new(seed)
  var book = draw_book(edit rng, 30, prices, lots)
  book.push([(0, 1), (1, -1)])  // This makes sure of both sides.
  before = clear(book)
  rng.shuffle(edit book)
  after = clear(book)
  expect after.price == before.price and after.volume == before.volume
}

fn expect_nearest(book: [Curve], reference: i32) {
  plain = clear(book) catch crossing.ClearError(error) {
    expect clear_near(book, reference) fails crossing.ClearError(same) and same == error
    return
  }

  balancing = model.balancing_prices(book, 0)
  price = model.nearest(whole(reference), balancing[0], balancing[balancing.size - 1])
  outcome = clear_near(book, reference)
  expect Ratio { top: outcome.price.numerator, bottom: outcome.price.denominator } == price
  expect outcome.rounded_price == price.round(:half_up)
  expect (outcome.volume, outcome.awards) == (plain.volume, plain.awards)

  // The rules for steps and two-way bids give the same awards at the new price, even at an end.
  expect outcome.awards == model.awards(model.quantities(book, price))
}

test "a book with a reference clears as the model says" (seed: Int, prices: Scale, lots: Scale) {
  var rng = random.new(seed)
  for size in [1, 2, 3, 5] {
    book = draw_stepped_book(edit rng, size, prices, lots)
    expect_nearest(book, draw(edit rng, prices))

    // Limit orders often leave a range.
    expect_nearest(book.map(curve => copy curve[..1]), draw(edit rng, prices))
  }
}
