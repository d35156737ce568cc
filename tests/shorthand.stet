// Short ways for tests and benchmarks to write bids and power lines.

import ../crossing { Bid, Line, Point }

// A bid's points, as (price, lots).
pub type Curve = List<(i32, i32)>

pub fn bid(curve: [(i32, i32)]) -> Bid { Bid(curve.map(((price, lots)) => Point { price, lots })) }

pub fn bids(book: [Curve]) -> List<Bid> { book.map(curve => bid(curve)) }

pub fn line(first: Int, second: Int, forward: i32, backward: i32) -> Line {
  Line { first, second, forward, backward }
}
