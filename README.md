# crossing
A Stet package that clears an auction of sloped bids, as in a day-ahead power market. It returns
the exact price as a fraction, the rounded price, and each bid's award in whole lots.

Add it to your project with `stet add PATH/TO/THIS/FOLDER power/crossing`.

```stet
import power/crossing { Bid, Point }

fn main() {
  buyer = Bid([Point { price: 0, lots: 1000 }, Point { price: 10, lots: 0 }])
  seller = Bid([Point { price: 0, lots: 0 }, Point { price: 10, lots: -2000 }])

  outcome = crossing.clear([buyer, seller])
  Console.print("{outcome.price}, or about {outcome.rounded_price}")  // 10/3, or about 3
  Console.print("{outcome.awards}")  // [667, -667]
}
```

demo/main.stet is a small market to start from: `stet build demo/main.stet -o tmp/demo && tmp/demo`.

## Bids
A bid is a list of points, joined by straight lines. Prices are in ticks, such as cents, and may be
negative. **Positive lots buy, and negative lots sell,** and one bid may do both. Both numbers are
`i32`s, and there's no limit on the number of bids or points.

From each point to the next, the price can't fall and the lots can't rise, or `Bid(points)` fails
with a `BidError` that has the point's index. Two points at one price make a step. A bid buys
nothing above its last price and sells nothing below its first, so a single point is a limit order.
A `Bid` can be reused, so a replay need only rebuild the bids that it changes.

## The outcome
`clear(bids)` fails with a `ClearError` if no bid ever buys or no bid ever sells. Otherwise it gives:

| Field | What it is |
|-|-|
| `price` | A `Fraction` in lowest terms, with `numerator`, `denominator`, `round(rounding)` and `to_float()`. If a range of prices balances, it's the middle. |
| `rounded_price` | The nearest tick. A half goes away from zero. |
| `volume` | The lots bought, and so also sold. It's the exact volume rounded to the nearest lot, and a half goes up. |
| `awards` | Each bid's signed lots, in the order of the bids. |

Awards come from the exact price, and not the rounded one. A bid is *two-way* if it steps from buying
to selling at just that price. Every other bid is *ordinary*, even one that slopes through zero.
Ordinary bids go first. The *gap* is the difference between the most that they'd buy at the price
and the most that they'd sell.

- Two-way bids only fill the gap, so they all sell, all buy or all get nothing. **They never trade
  with themselves or with each other, even where that would add volume.**
- If they can cover the gap, every ordinary step is filled. They share the gap in proportion to what
  each offers on the side that's needed.
- If they can't, or there are none, they trade all that they offer on that side. The ordinary steps
  on the side with too many lots are cut pro rata, and the other side's are filled.

On each side, the largest remainders are rounded away from zero until the volume is reached, and in
a tie the earlier bid trades more. Those ties are all that the bids' order decides.

## How it works, and how fast
Floats guess where the bids cross, and decide nothing. Lower and upper bounds on demand minus
supply, in 128-bit fixed point, then bracket the crossing, and the search moves on if the guess was
wrong. It turns to long integers only where those bounds allow a tie, and to solve the last segment
of a slope. Awards are rounded in the same way, by bounds first.

Slopes are added up as partial fractions, which keeps their common denominator short. That uses a
constant table of 256 KB. The package runs on one thread, and keeps nothing between calls.

These times are for one core of a shared server, and can double when it's busy. bench/replay.stet
replays a month: 744 auctions of 5,000 bids, each made, cleared, and cleared again with one bid
changed. That takes **0.32 s**, in a process of 1.9 MB. An auction of two bids takes about 1 µs
(bench/tiny.stet), and these are times for `clear` alone (bench/main.stet):

| Book | 5,000 bids | 100,000 bids |
|-|-:|-:|
| 64 points a bid, as in a day-ahead market | 0.4 ms | 30 ms |
| One long slope a bid, all across the crossing | 1.1 ms | 35 ms |
| The same, with the largest prices and lots | 6 ms | 1.5 s |
| Equal steps, so every remainder ties | 0.2 ms | 9 ms |
| Buyers, and two-way steps that sell to them | 0.2 ms | 10 ms |

In the third row the price's denominator has 100,000 and 1,600,000 bits. Putting it in lowest terms
takes time that grows with the square of its length. So does rounding, if most quantities are within
a billionth of a lot of a tie or of a whole number, since each then needs the long fraction. Such a
book, of two-lot slopes that are billions of ticks wide, takes 80 ms for 5,000 bids and 22 s for
100,000.

## What's proved
The claims are on `clear`, on `Bid.new` and in proved.stet. engine/curve.stet says what a bid's
points mean, and engine/auction.stet what the exact price and quantities are.

`Bid(points)` never panics, accepts just the points that are in line, and keeps their curve. A
refusal names the first point that's out of line.

`clear` never loops forever. Unless it panics, then for any book, and whatever the floats guessed:
- It refuses the book just if a side is missing, and says which.
- The price is exact. Every bid accepts its exact quantity there, and those quantities add up to
  zero. If other prices balance too, it's their middle. The rounded price is the nearest tick, with
  a half going away from zero.
- Before rounding, no buyer is left wanting more while a seller has more to sell, unless both are
  two-way. Two ordinary steps on one side are filled in the same proportion.
- Before rounding, every two-way bid is on the side that fills the gap, and trades the same
  proportion of what it offers there. Together they trade just the gap, or all that they offer if
  that's less. If they can cover the gap, every ordinary step is filled.
- Every bid has an award, and lots bought equal lots sold. `volume` is those lots, and is the exact
  volume rounded to the nearest lot, with a half going up.
- Each award is less than one lot from its exact quantity. On each side, it's the largest remainders
  that are rounded away from zero, and in a tie the earlier bid trades more.
- The order of the bids changes neither the price's value nor the volume.
- Nobody buys above their last price or sells below their first.

Those proofs go through the tuned code, including the partial fractions. They show that the 128-bit
bounds hold the exact sums and quantities, that the rounding's allowance for error is enough, and
that a quick comparison is trusted only when its bounds exclude a tie. Comparing demand with supply
takes long integers only if the bounds allow one. The proofs rely on the claims of Stet's library of
long integers. A project that imports the package repeats part of them in its own first
`stet prove`, which takes about a minute.

## What's checked at run time
Three steps aren't proved, so their answers are checked on every call that takes them, and the
proofs go on from the checks. A slip there would panic, and not give a wrong price or award.
- The gcd divides both parts of the price.
- The two parts that a wide slope's width is split into multiply to it, and have no common factor.
- The library's selection picks the remainder of the right rank.

Overflow and indexes are checked in the same way, wherever they aren't proved safe.

## What's only tested
- `clear` doesn't panic, which includes that none of those checks fails.
- The price is in lowest terms, which `==` on fractions relies on. No claim says that the gcd is the
  greatest divisor.
- The bounds are tight enough to round an ordinary market without long integers.
- Printing a fraction or an error, and `to_float`.

The tests compare random books with a plain model in exact fractions, try crossings a hair from a
corner and the shallowest slopes, and check books of 5,000 bids in long integers. They also compare
every answer and refusal with those of the plain engine in tests/plain, on day-ahead books and odd
ones.
