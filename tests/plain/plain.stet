// The plain engine, which bisects over every bid and always adds up in long integers. The package
// has to give the same answers. It handles books that are far too large for the model, and shares
// no code with engine/, so don't tune it.

import big { Integer }

import ./awards { award }
import ./bid { Bid, Point }
import ./search
import ./share { Share }

pub data Answer {
  numerator: Integer,
  denominator: Integer,
  rounded_price: Int,
  volume: Int,
  awards: List<Int>,
}

// Takes each bid as its (price, lots) pairs. Fails as `Bid` and `clear` do.
pub fn clear(book: [List<(i32, i32)>]) -> Answer {
  found = search.find_crossing(book.map(curve => make_bid(curve)))
  nearest = found.price.round(:half_up).to_int() else panic("the price is among the bids' prices")
  (awards, volume) = award(found.lines, Share(found.share))
  Answer {
    numerator: found.price.numerator,
    denominator: found.price.denominator,
    rounded_price: nearest,
    volume,
    awards,
  }
}

pub fn make_bid(curve: [(i32, i32)]) -> Bid {
  Bid(curve.map(((price, lots)) => Point { price, lots }))
}
