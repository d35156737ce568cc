# crossing
A Stet package that clears an auction of sloped bids, as in a day-ahead power market. It returns
the exact price as a fraction, the rounded price, and each bid's award in whole lots.

Add it to your project with `stet add PATH/TO/THIS/FOLDER power/crossing`.

```stet
import power/crossing { Bid, Point }

fn main() {
  buyer = Bid([Point { price: 0, lots: 1000 }, Point { price: 10, lots: 0 }])
  seller = Bid([Point { price: 0, lots: 0 }, Point { price: 10, lots: -2000 }])

  outcome = crossing.clear([buyer, seller])
  Console.print("{outcome.price}, or about {outcome.rounded_price}")  // 10/3, or about 3
  Console.print("{outcome.awards}")  // [667, -667]
}
```

demo/main.stet is a small market to start from: `stet build demo/main.stet -o tmp/demo && tmp/demo`.

## Bids
A bid is a list of points, joined by straight lines. Prices are in ticks, such as cents, and may be
negative. **Positive lots buy, and negative lots sell,** and one bid may do both. Both numbers are
`i32`s, and there's no limit on the number of bids or points.

From each point to the next, the price can't fall and the lots can't rise, or `Bid(points)` fails
with a `BidError` that has the point's index. Two points at one price make a step. A bid buys
nothing above its last price and sells nothing below its first, so a single point is a limit order.
A `Bid` can be reused, so a replay need only rebuild the bids that it changes.

## The outcome
`clear(bids)` fails with a `ClearError` if no bid ever buys or no bid ever sells. Otherwise it gives:

| Field | What it is |
|-|-|
| `price` | A `Fraction` in lowest terms, with `numerator`, `denominator`, `round(rounding)` and `to_float()`. If a range of prices balances, it's the middle. |
| `rounded_price` | The nearest tick. A half goes away from zero. |
| `volume` | The lots bought, and so also sold. It's the exact volume rounded to the nearest lot, and a half goes up. |
| `awards` | Each bid's signed lots, in the order of the bids. |

Awards come from the exact price, and not the rounded one. Steps at the price trade as much as they
can, pro rata. On each side, the largest remainders are rounded away from zero until the volume is
reached, and in a tie the earlier bid trades more. Those ties are all that the bids' order decides.

## How it works, and how fast
A bisection adds up lower and upper bounds on demand minus supply in 128-bit fixed point. It turns
to long integers only where those bounds allow a tie, and to solve the last segment. Awards are
rounded in the same way, by bounds first.

These are typical times for `clear` on one core of a shared server, from bench/main.stet:

| Book | 5,000 bids | 100,000 bids |
|-|-:|-:|
| 64 points a bid, as in a day-ahead market | 5 ms | 0.3 s |
| One long slope a bid, all across the crossing | 6 ms | 0.2 s |
| The same, with the largest prices and lots | 25 ms | 4 s |
| Equal steps, so every remainder ties | 0.3 ms | 7 ms |

In the third row the price's denominator has 100,000 and 1,600,000 bits. Putting it in lowest terms
takes time that grows with the square of its length.

## What's proved
- Whenever `clear` returns, every bid has an award, and lots bought equal lots sold.
- Bounds give a sign only if they exclude a tie, and that sign is right for any fraction that they
  hold. The bounds on a ratio hold it, and adding or subtracting bounds keeps that so.

## What's only tested
- The price is exact, and the order of the bids changes neither it nor the volume.
- Each award is less than one lot from its exact quantity, and follows the rounding rules above.
- Nobody buys above their last price or sells below their first.
- The bounds on a quantity at the crossing hold it, and the search and the rounding use bounds only
  as the proofs assume.
- `Bid` and `clear` accept all that they should, and don't panic.

The tests compare random books with a plain model in exact fractions, try crossings a hair from a
corner, and check books of 5,000 bids in long integers. Overflow is checked at run time wherever it
isn't proved away, so it would panic and not give a wrong answer.
