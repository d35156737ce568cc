// Helpers for writing a book of bids as lists of (price, lots).

import crossing { Bid, Outcome, Point }

pub type Curve = List<(i32, i32)>

pub fn clear(book: [Curve]) -> Outcome {
  crossing.clear(book.map(curve => Bid(curve.map(((price, lots)) => Point { price, lots }))))
}
