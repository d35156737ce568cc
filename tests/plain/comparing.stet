// Compares the package with the plain engine.

import /crossing { Bid, Point }

import ./plain { Answer }

// Whether the two give the same outcome, or the same words for refusing a bid or the book.
pub fn agrees(book: [List<Point>]) -> Bool {
  expected = plain.clear(
    book.map(points => points.map(point => (point.price, point.lots)))
  ) catch refusal {
    return refusal_of(book) == "{refusal}"
  }

  outcome = crossing.clear(book.map(points => Bid(points))) catch _ { return false }

  expected == Answer {
    numerator: outcome.price.numerator,
    denominator: outcome.price.denominator,
    rounded_price: outcome.rounded_price,
    volume: outcome.volume,
    awards: outcome.awards,
  }
}

fn refusal_of(book: [List<Point>]) -> Text? {
  _ = crossing.clear(book.map(points => Bid(points))) catch refusal { return "{refusal}" }
  none
}
