# crossing
This Stet package clears electricity auctions. It takes bids to buy and sell, finds the exact price
at which supply meets demand, and says how much each bidder trades. It's for programmers who replay
or simulate a day-ahead power market, where floats could pick the wrong price. It also clears
[zones](#zones) that trade over power lines with limits.

Bids are written in whole numbers, in units that you choose:
- A **tick** is the unit of price, such as a cent for each MWh. Prices may be negative.
- A **lot** is the unit of quantity, such as a MW. **Positive lots buy, and negative lots sell.**

The auction's price is a fraction, since it often falls between two ticks. A bid's **award** is the
whole number of lots that it trades at that price.

## A first auction
Make an empty project, and add this package to it:

```sh
stet new auction tool empty
cd auction
stet add PATH/TO/THIS/FOLDER power/crossing
```

Replace src/main.stet with this program. Its buyer wants 1,000 lots at a price of 0, and steadily
fewer until it wants none at 10. Its seller offers none at 0, and 2,000 lots at 10.

```stet
import power/crossing { Bid, Point }

fn main() {
  buyer = Bid([Point { price: 0, lots: 1000 }, Point { price: 10, lots: 0 }])
  seller = Bid([Point { price: 0, lots: 0 }, Point { price: 10, lots: -2000 }])

  outcome = crossing.clear([buyer, seller])
  Console.print("{outcome}")
}
```

Then `stet run` prints:

```text
price 10/3 (about 3), volume 667, awards [667, -667]
```

The bids meet at 10/3 ticks, where each would trade 666 2/3 lots, so the buyer gets 667 lots from the
seller. demo/main.stet has a market of six bidders to try next.

## Bids
A bid is a list of points, and its quantity slopes evenly from each to the next. Two points at one
price make a step, and one bid may both buy and sell. A bid buys nothing above its last price and
sells nothing below its first, so a single point is a limit order. Prices and lots are `i32`s, and
there's no limit on the number of bids or points.

`Bid(points)` fails with a `BidError` if there are no points, or if the price falls or the lots rise
from one point to the next. The error names the first such point. A `Bid` can be reused, so a replay
need only rebuild the bids that it changes.

## The outcome
A list of bids is a *book*. `clear(bids)` fails with a `ClearError` if no bid in the book ever buys,
or none ever sells. Otherwise it returns these fields:

- `price` is a `Fraction` in lowest terms, with `numerator`, `denominator`, `round(rounding)` and
  `to_float()`. If a range of prices balances, it's the middle of that range.
- `rounded_price` is the nearest tick, with a half going away from zero.
- `volume` is the lots bought, which always equal the lots sold. It's the exact volume rounded to the
  nearest lot, with a half going up.
- `awards` has each bid's award, in the order of the bids.

**Steps at the price.** A bid is *two-way* if it steps from buying to selling at just the exact
price. Every other bid is *ordinary*, even one that slopes through zero. Ordinary bids go first. The
*gap* is the difference between the most that they'd buy at the price and the most that they'd sell.

- Two-way bids only fill the gap, so they all sell, all buy or all get nothing. **They never trade
  with themselves or with each other, even where that would add volume.**
- If they can cover the gap, every ordinary step is filled. They share the gap in proportion to what
  each offers on the side that's needed.
- If they can't, or there are none, they trade all that they offer on that side. The ordinary steps
  on the side with too many lots are cut pro rata, and the other side's are filled.

**Rounding.** Each award is less than one lot from the bid's quantity at the exact price. On each
side, the largest remainders are rounded away from zero until the volume is reached, and in a tie the
earlier bid trades more. Those ties are all that the bids' order decides.

## Zones
`clear_zones(zones, lines)` clears any number of zones together. Each zone is a list of bids, which
may be empty. Here a cheap zone exports to a dear one until their line is full:

```stet
import power/crossing { Bid, Line, Point }

fn main() {
  north: List<Bid> = [
    Bid([Point { price: 0, lots: 0 }, Point { price: 100, lots: -900 }]),
    Bid([Point { price: 200, lots: 200 }]),
  ]
  south: List<Bid> = [
    Bid([Point { price: 0, lots: 0 }, Point { price: 100, lots: -500 }]),
    Bid([Point { price: 200, lots: 400 }]),
  ]
  line = Line { first: 0, second: 1, forward: 100, backward: 1000 }

  outcome = crossing.clear_zones([north, south], [line])
  Console.print("{outcome.zones[0].price} and {outcome.flows}")
  Console.print("{outcome}")
}
```

```text
100/3 and [100]
zone 0: price 100/3 (about 33), bought 200, sold 300, awards [-300, 200]
zone 1: price 60 (about 60), bought 400, sold 300, awards [-300, 400]
line 0: flow 100
```

Zones and lines count from 0. A `Line` carries at most `forward` lots from its `first` zone to its
`second`, and at most `backward` the other way. The limits are `i32`s, and zero closes a direction.
Lines lose nothing and may form no loop, and they needn't join all the zones.

The outcome's `zones` each have a `price`, a `rounded_price` and `awards`, and their lots `bought`
and `sold`. Its `flows` have each line's lots, positive from its first zone to its second. A zone
with no lines gets the same answer as from `clear`.

**Exact quantities.** Some lines are *held* at a limit, and the others join the zones into *areas*.
Each area clears as one book, so steps and two-way bids share across all of it. Held flows count in
the gap, and are never cut. A line is held only if clearing its two areas as one would overload it,
which can happen with one price at both ends.

**Prices.** Every bid accepts its exact quantity at its zone's price. If a line has room for more
exact flow from one zone to another, the second is no dearer. Where that allows a zone several
prices, it gets the middle of its lowest and its highest, with the other zones' prices free to move.

**Rounding.** Each flow, award and total is less than one lot from its exact value, and every zone
still balances. Rounding starts at the lowest-numbered zone of each joined group, and works outward:

1. A zone keeps the flow on the line by which it was reached.
2. It counts its lots bought and its other exports as positive, and its lots sold and its other
   imports as negative. Those are rounded down, and then the ones with the largest remainders go up
   by one lot until the zone balances. In a tie, lots bought go up first, then lots sold, and then
   the lines in order.
3. Its awards are rounded to reach those totals, as a book's are to reach its volume.

So awards may differ from those of one pooled book, and renumbering zones or lines may move a lot.

**Refusals.** A `CouplingError` names the first line at fault, or else the first zone, with its first
fault in this order. Like every error here, it prints as a sentence.

| Case | Why |
|-|-|
| `no_zones` | There are no zones. |
| `unknown_zone(line)` | The line names a zone that isn't there. |
| `negative_limit(line)` | One of its limits is negative. |
| `closes_loop(line)` | It closes a loop with earlier lines. A line from a zone to itself is one, and so is a second line between two zones. |
| `no_buyers(zone)` | The zone can reach no bid that ever buys, either its own or along open directions. |
| `no_sellers(zone)` | No bid that ever sells can reach it. |

## Reference prices
In a thin book, the middle of a range of prices can be absurd. `clear_near` and `clear_zones_near`
instead get as near as they can to a *reference*, such as the last price traded. A reference is an
`i32`, in whole ticks.

```stet
import power/crossing { Bid, Line, Point }

fn main() {
  seller = Bid([Point { price: -50_000, lots: -10 }])
  buyer = Bid([Point { price: 400_000, lots: 10 }])
  Console.print("{crossing.clear([seller, buyer]).price}")
  Console.print("{crossing.clear_near([seller, buyer], 8_000).price}")

  line = Line { first: 0, second: 1, forward: 10, backward: 10 }
  outcome = crossing.clear_zones_near([[seller], [buyer]], [line], [8_000, none])
  Console.print("{outcome.zones[0].price} and {outcome.zones[1].price}")
}
```

```text
175000
8000
8000 and 175000
```

**A reference changes no award, flow or total,** and where only one price would do, it changes
nothing. `clear_near` clears at the reference if that's inside the book's range, and otherwise at the
nearer end.

`clear_zones_near` takes a reference or `none` for each zone, in order. Zones past the end of that
list have none. Prices still differ across a line only when it's full toward the dearer zone, so
they're chosen in three steps:

1. A zone with a reference gets the nearest price to it that the bids and lines allow.
2. If those prices clash, the zones get the ones whose distances from their references add up to the
   least. Every zone counts alike, even one with no bids. Where several would do, each gets the
   middle of its lowest and its highest. So zones that must share a price get the median of their
   references, and two that clash meet halfway between the prices that step 1 gave them.
3. A zone with no reference keeps its middle, unless the prices above rule that out. Then it gets the
   nearest that they allow. **If you want no middles, give every zone a reference.**

**A zone with a reference is never refused for lack of buyers or sellers,** as when an outage cuts
it off. If it lacks either, it trades nothing and its lines carry nothing. Its own bids and any open
direction of its lines still bound its price, so its reference can move a neighbor's price. A single
book that lacks a side is refused even with a reference.

Otherwise `clear_zones_near` refuses all that `clear_zones` does. After that, a reference for a zone
that isn't there fails with a `ReferenceError`, which has the first such `zone`.

## Speed
The package runs on one thread, and keeps nothing between calls. These times are for one core of a
shared server, and can double when it's busy. The benchmarks are in bench/ and test/long_chains.sh.

An auction of two bids takes about 1 µs. A month's replay takes **0.32 s** and 1.9 MB, for 744
auctions of 5,000 bids that are each made, cleared, and cleared again with one bid changed.

| Auction | 5,000 bids | 100,000 bids |
|-|-:|-:|
| Day-ahead bids of 64 points | 0.4 ms | 30 ms |
| Steps at one price | 0.2 ms | 10 ms |
| One long slope in each bid | 1.1 ms | 35 ms |
| The same, with the largest prices and lots | 6 ms | 1.5 s |
| Eight zones with day-ahead bids | 1.5 to 2.5 ms | under 0.1 s |
| Eight zones with those largest slopes | 30 ms | 2.4 s |

A chain of 10,000 zones whose lines are idle or just full takes under 0.1 s, and one of 50,000 takes
0.4 s. References add about 30 ms to that.

**Some shapes are slow.** Most of them have a *long* price, which is a fraction with thousands of
digits. It comes from many slopes of different widths.
- **Many slopes that are billions of ticks wide** take time that grows with the square of their
  number. It's worst if most quantities are within a billionth of a lot of a tie or a whole number.
  Such a book of two-lot slopes takes 80 ms for 5,000 bids, and 22 s for 100,000.
- **Many zones with long prices** cost time and memory for each zone. With 5,000 day-ahead bids,
  1,000 zones take 20 ms, but 50,000 zones with 100,000 bids take up to 4 s and 3.4 GB. A chain of
  50,000 empty zones between two long prices takes 4 s and 2.6 GB. If every zone of an area has wide
  slopes, the time grows with the square of the number of zones, and is 3 s for 10,000.
- **A chain with a different price in every zone** takes 0.06 s for 1,000 zones, and 3 s for 50,000.
- **Zones between two long prices that are less than 2^-62 ticks apart** can each add about half a
  millisecond, if there are references.

## What's proved
The claims are in crossing.stet and proved.stet, and on `Bid.new`. They rely on those of Stet's
library of long integers. A project that imports the package may repeat some of the proofs in its
first `stet prove`, which takes up to about a minute.

`Bid(points)` never panics, accepts just the points that are in order, keeps their curve, and names
the first point at fault. The rest holds for every call that doesn't panic.

For a single book:
- The call never loops forever. It refuses a book just if a side is missing, and says which.
- The price is exact: every bid accepts its exact quantity there, and those quantities add up to
  zero. If other prices balance too, it's their middle, or the nearest of them to the reference.
- Before rounding, steps and two-way bids are filled as [The outcome](#the-outcome) says. No buyer is
  left wanting more while a seller has more to sell, unless both are two-way.
- Lots bought equal lots sold, and the price, volume and awards are rounded as that section says.
- Nobody buys above their last price or sells below their first.
- The order of the bids changes neither the value of `clear`'s price nor its volume.
- A reference changes no award, and doesn't change the volume.
- A quick comparison is trusted only when its bounds exclude a tie.

For zones, with or without references:
- Every bid accepts its exact quantity at its zone's price, and the rounded price is the nearest
  tick. Where steps in several zones are at one price, the proof allows any exact quantities that
  keep the rules for lines.
- A zone's totals are the sums of its awards. Each total and award is less than one lot from its
  exact value, and awards are rounded by their remainders, as a book's are.
- An empty list of zones is refused, and so is a line with an unknown zone or a negative limit. If a
  line is named, no earlier one has either fault.
- No zone is refused for lack of a side if it has a reference, or a bid of its own on that side.
- A reference for a zone that isn't there is refused, and a `ReferenceError` names the first.
- If zones clear both with references and without, they get the same awards, flows and totals.

## What's checked on each call
These rules are checked as the package runs, so a slip would panic instead of breaking one:
- In every zone, lots bought plus exports equal lots sold plus imports, and no flow passes its limit,
  both before and after rounding. Each flow is less than one lot from its exact value.
- Prices differ across a line only when it's full toward the dearer zone.
- Each zone's price is in the range that its area's bids accept, and no whole total is rounded.

The proofs above build on those checks, and on three more in the arithmetic, where it divides by a
common factor, factors a slope's width and picks a remainder by its rank. Overflow and indexes are
checked wherever they aren't proved safe.

## What's only tested
- No auction panics, and clearing zones always ends.
- A price is in lowest terms, which `==` on fractions relies on.
- Fractions, errors and outcomes print correctly, and `to_float` is right.
- An ordinary market is rounded without long integers, and long chains clear quickly.
- Loops are refused, as are zones that can reach no buyer or seller and have no reference. Nothing is
  refused without cause, and a `ReferenceError` comes after every other refusal.
- No trade is missed between zones at one price, steps and two-way bids share across a whole area,
  and a line is held only where it has to be.
- Zones get their middles, or with references the prices that the three steps give.
- The right flows and totals are rounded up.
- A zone with no lines gets a single book's answer. One that lacks a side trades nothing, and its
  lines carry nothing.
- With zones, the order of the bids changes no price, flow or total, and the order of the zones and
  lines changes no price.

The tests compare random books and zones with slow models in exact fractions, and books with a second,
plain engine too. Scripts check books of 5,000 bids and grids of up to 50,000 zones.
`stet test --scripts` runs them all. AGENTS.md has a map of the code.
