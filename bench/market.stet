// Draws the bids of a day-ahead market, with prices in cents.

import random { Rng }
import ../crossing { Point }

// About half of the bids buy, half sell and a few do both. Most have under ten points and are for
// a few hundred lots, and a few have up to 64 points or are for tens of thousands.
pub fn draw_bid(edit rng: Rng) -> List<Point> {
  count = if rng.below(100) < 88 { 1 + rng.below(9) } else { 10 + rng.below(55) }
  size = if rng.below(100) < 2 { 10_000 + rng.below(40_000) } else { 100 + rng.below(500) }
  (least, most) = match rng.below(100) {
    0..=47 => (1, size)
    48..=95 => (-size, -1)
    else => (-size, size)
  }

  var prices = List.filled_by(count, _ => draw_price(edit rng)).sorted()
  for at in 1..count {
    if rng.below(3) == 0 { prices[at] = prices[at - 1] }  // This makes a step.
  }

  lots = List.filled_by(count, _ => least + rng.below(most - least + 1)).sorted()
  List.filled_by(count, at => Point { price: i32(prices[at]), lots: i32(lots[count - 1 - at]) })
}

// Most prices are from 0 to 300 euros, and half of those are whole euros.
fn draw_price(edit rng: Rng) -> Int {
  match rng.below(100) {
    0..=45 => rng.below(30_001)
    46..=91 => 100 * rng.below(301)
    92 => -50_000
    93 => 400_000
    else => rng.below(450_001) - 50_000
  }
}
