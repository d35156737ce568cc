// Clears one hour of a small power market. Prices are in cents a MWh, and a lot is a MW.

import ../crossing { Bid, Point }

data Bidder { name: Str, bid: Bid }

// Takes (price, lots) pairs. Positive lots buy, and negative lots sell.
fn bidder(name: Str, points: [(i32, i32)]) -> Bidder {
  Bidder { name, bid: Bid(points.map(((price, lots)) => Point { price, lots })) }
}

fn main() {
  bidders = [
    bidder("City", [(0, 900), (12_000, 700), (400_000, 700)]),
    bidder("Smelter", [(4_000, 300), (7_500, 0)]),
    bidder("Battery", [(3_000, 100), (5_000, 0), (5_500, 0), (9_000, -100)]),
    bidder("Wind", [(-500, -450)]),
    bidder("Hydro", [(2_000, 0), (8_500, -600)]),
    bidder("Gas", [(9_500, -200), (14_000, -800)]),
  ]

  outcome = crossing.clear(bidders.map(each => each.bid))
  Console.print("{outcome.volume} MW trade at {outcome.rounded_price} cents")
  Console.print("The exact price is {outcome.price}")
  for at, lots in outcome.awards {
    verb = if lots > 0 { "buys {lots}" } else if lots < 0 { "sells {-lots}" } else { "stays out" }
    Console.print("  {bidders[at].name} {verb}")
  }
}
