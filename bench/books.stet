// Large books of bids, for timing and for test/full_size.stet.

import random { Rng }
import ../crossing { Point }

pub table Shape | title: Str {
  day_ahead     | "64 points a bid, as in a day-ahead market"
  long_slopes   | "one long slope a bid, across the crossing"
  widest        | "the same, with the largest prices and lots"
  equal_steps   | "equal steps, so every remainder ties"
  two_way_steps | "buyers, and two-way steps that sell to them"
}

pub type Book = List<List<Point>>

// Every second bid is a seller. The same arguments always give the same book.
pub fn draw(shape: Shape, size: Size) -> Book {
  var rng = random.new(size)
  List.filled_by(size, at => {
    sells = at % 2 == 1
    match shape {
      :day_ahead => day_ahead(edit rng, sells)
      :long_slopes => slope(edit rng, sells, 200_000, 5_000)
      :widest => slope(edit rng, sells, i32.max_value(), i32.max_value())
      :equal_steps => [Point { price: 5_000, lots: if sells { -70 } else { 97 } }]
      :two_way_steps => if sells { battery(edit rng) } else { [Point { price: 5_000, lots: 70 }] }
    }
  })
}

// Prices run from -500 to 4,000 euros in cents, and the inner points are between 0 and 300 euros.
fn day_ahead(edit rng: Rng, sells: Bool) -> List<Point> {
  prices = ([-50_000, 400_000] + List.filled_by(62, _ => rng.below(30_000))).sorted()
  lots = List.filled_by(64, _ => if sells { -rng.below(5_000) } else { rng.below(5_000) }).sorted()
  List.filled_by(64, at => Point { price: i32(prices[at]), lots: i32(lots[63 - at]) })
}

fn battery(edit rng: Rng) -> List<Point> {
  [
    Point { price: 5_000, lots: i32(1 + rng.below(i32.max_value())) },
    Point { price: 5_000, lots: -97 },
  ]
}

fn slope(edit rng: Rng, sells: Bool, reach: Int, most_lots: Int) -> List<Point> {
  lots = i32(1 + rng.below(most_lots))
  [
    Point { price: i32(-1 - rng.below(reach)), lots: if sells { 0 } else { lots } },
    Point { price: i32(1 + rng.below(reach)), lots: if sells { -lots } else { 0 } },
  ]
}
