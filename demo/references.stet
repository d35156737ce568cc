// Settles a thin market's range of prices by reference prices. This is README.md's example.

import ../crossing { Bid, Line, Point }

fn main() {
  seller = Bid([Point { price: -50_000, lots: -10 }])
  buyer = Bid([Point { price: 400_000, lots: 10 }])
  Console.print("{crossing.clear([seller, buyer]).price}")              // 175000
  Console.print("{crossing.clear_near([seller, buyer], 8_000).price}")  // 8000

  line = Line { first: 0, second: 1, forward: 10, backward: 10 }
  outcome = crossing.clear_zones_near([[seller], [buyer]], [line], [8_000, none])
  Console.print("{outcome.zones[0].price} and {outcome.zones[1].price}")  // 8000 and 175000
}
