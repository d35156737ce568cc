// Clears a cheap zone and a dear one, over a line that fills up. This is README.md's example.

import ../crossing { Bid, Line, Point }

fn main() {
  north: List<Bid> = [
    Bid([Point { price: 0, lots: 0 }, Point { price: 100, lots: -900 }]),
    Bid([Point { price: 200, lots: 200 }]),
  ]
  south: List<Bid> = [
    Bid([Point { price: 0, lots: 0 }, Point { price: 100, lots: -500 }]),
    Bid([Point { price: 200, lots: 400 }]),
  ]
  line = Line { first: 0, second: 1, forward: 100, backward: 1000 }

  outcome = crossing.clear_zones([north, south], [line])
  Console.print("{outcome.zones[0].price} and {outcome.flows}")  // 100/3 and [100]
  Console.print("{outcome}")
}
