# crossing
A Stet package that clears an auction of sloped bids, as in a day-ahead power market. It returns
the exact price as a fraction, the rounded price, and each bid's award in whole lots. It also
clears [zones](#zones) that trade over lines with limits, and can settle a range of prices by a
[reference price](#reference-prices).

Add it to your project with `stet add PATH/TO/THIS/FOLDER power/crossing`.

```stet
import power/crossing { Bid, Point }

fn main() {
  buyer = Bid([Point { price: 0, lots: 1000 }, Point { price: 10, lots: 0 }])
  seller = Bid([Point { price: 0, lots: 0 }, Point { price: 10, lots: -2000 }])

  outcome = crossing.clear([buyer, seller])
  Console.print("{outcome.price}, or about {outcome.rounded_price}")  // 10/3, or about 3
  Console.print("{outcome.awards}")  // [667, -667]
  Console.print("{outcome}")  // price 10/3 (about 3), volume 667, awards [667, -667]
}
```

demo/main.stet is a small market to start from: `stet build demo/main.stet -o tmp/demo && tmp/demo`.

## Bids
A bid is a list of points, joined by straight lines. Prices are in ticks, such as cents, and may be
negative. **Positive lots buy, and negative lots sell,** and one bid may do both. Both numbers are
`i32`s, and there's no limit on the number of bids or points.

From each point to the next, the price can't fall and the lots can't rise, or `Bid(points)` fails
with a `BidError` that has the point's index. Two points at one price make a step. A bid buys
nothing above its last price and sells nothing below its first, so a single point is a limit order.
A `Bid` can be reused, so a replay need only rebuild the bids that it changes.

## The outcome
`clear(bids)` fails with a `ClearError` if no bid ever buys or no bid ever sells. Otherwise it gives:

| Field | What it is |
|-|-|
| `price` | A `Fraction` in lowest terms, with `numerator`, `denominator`, `round(rounding)` and `to_float()`. If a range of prices balances, it's the middle. |
| `rounded_price` | The nearest tick. A half goes away from zero. |
| `volume` | The lots bought, and so also sold. It's the exact volume rounded to the nearest lot, and a half goes up. |
| `awards` | Each bid's signed lots, in the order of the bids. |

Awards come from the exact price, and not the rounded one. A bid is *two-way* if it steps from buying
to selling at just that price. Every other bid is *ordinary*, even one that slopes through zero.
Ordinary bids go first. The *gap* is the difference between the most that they'd buy at the price
and the most that they'd sell.

- Two-way bids only fill the gap, so they all sell, all buy or all get nothing. **They never trade
  with themselves or with each other, even where that would add volume.**
- If they can cover the gap, every ordinary step is filled. They share the gap in proportion to what
  each offers on the side that's needed.
- If they can't, or there are none, they trade all that they offer on that side. The ordinary steps
  on the side with too many lots are cut pro rata, and the other side's are filled.

On each side, the largest remainders are rounded away from zero until the volume is reached, and in
a tie the earlier bid trades more. Those ties are all that the bids' order decides.

## Zones
`clear_zones(zones, lines)` clears any number of zones together. Each zone is a list of bids, which
may be empty. This example is demo/zones.stet:

```stet
import power/crossing { Bid, Line, Point }

fn main() {
  north: List<Bid> = [
    Bid([Point { price: 0, lots: 0 }, Point { price: 100, lots: -900 }]),
    Bid([Point { price: 200, lots: 200 }]),
  ]
  south: List<Bid> = [
    Bid([Point { price: 0, lots: 0 }, Point { price: 100, lots: -500 }]),
    Bid([Point { price: 200, lots: 400 }]),
  ]
  line = Line { first: 0, second: 1, forward: 100, backward: 1000 }

  outcome = crossing.clear_zones([north, south], [line])
  Console.print("{outcome.zones[0].price} and {outcome.flows}")  // 100/3 and [100]
  Console.print("{outcome}")
}
```

Its last line prints:

```
zone 0: price 100/3 (about 33), bought 200, sold 300, awards [-300, 200]
zone 1: price 60 (about 60), bought 400, sold 300, awards [-300, 400]
line 0: flow 100
```

Zones and lines count from 0. A `Line` carries at most `forward` lots from its `first` zone to its
`second`, and at most `backward` the other way. The limits are `i32`s, and zero closes a direction.
Lines lose nothing and may form no loop, and they needn't join all the zones.

The outcome's `zones` each have a `price`, a `rounded_price` and `awards`, as above, and their lots
`bought` and `sold`. Its `flows` have each line's lots, positive from its first zone to its second.
A zone with no lines gets the same answer as from `clear`.

**Exact quantities.** Some lines are held at a limit, and the others join the zones into *areas*.
Each area clears as one book, so pro rata steps and two-way bids share across all of it. Held flows
count in the gap, and are never cut. Every other line's flow is within its limits. A line is held
only if clearing its two areas as one would overload it, which can happen with one price at both
ends.

**Prices.** Every bid accepts its exact quantity at its zone's price. If a line has room for more
exact flow from one zone to another, the second is no dearer. Where that allows a zone several
prices, it gets the middle of its lowest and its highest, with the other zones' prices free to move.

**Whole lots.** Each flow, award and total is less than one lot from its exact value, and every zone
still balances. Rounding starts at the lowest-numbered zone of each joined group, and works outward:

1. A zone keeps the flow on the line by which it was reached.
2. It counts its lots bought and its other exports as positive, and its lots sold and its other
   imports as negative. Those are rounded down, and then the ones with the largest remainders go up
   a lot until the zone balances. In a tie, lots bought go up first, then lots sold, and then the
   lines in order.
3. On each side, its bids' largest remainders are rounded away from zero until that total is
   reached. In a tie, the earlier bid trades more.

So awards may differ from the pooled book's, and renumbering zones or lines may move a lot.

**Refusals** are a `CouplingError`, which prints as a sentence. It names the first line at fault, or
else the first zone, with its first fault in this order:

| Case | Why |
|-|-|
| `no_zones` | There are no zones. |
| `unknown_zone(line)` | The line names a zone that isn't there. |
| `negative_limit(line)` | One of its limits is negative. |
| `closes_loop(line)` | It closes a loop with earlier lines. A line from a zone to itself is one, and so is a second line between two zones. |
| `no_buyers(zone)` | The zone can reach no bid that ever buys, either its own or along open directions. |
| `no_sellers(zone)` | No bid that ever sells can reach it. |

Those last two never name a zone that has a [reference price](#reference-prices).

## Reference prices
Where several prices would do, `clear` and `clear_zones` take the middle, which in a thin book can be
absurd. `clear_near` and `clear_zones_near` get as near as they can to a reference instead, such as
the last price traded. It's an `i32`, in whole ticks. This example is demo/references.stet:

```stet
import power/crossing { Bid, Line, Point }

fn main() {
  seller = Bid([Point { price: -50_000, lots: -10 }])
  buyer = Bid([Point { price: 400_000, lots: 10 }])
  Console.print("{crossing.clear([seller, buyer]).price}")  // 175000
  Console.print("{crossing.clear_near([seller, buyer], 8_000).price}")  // 8000

  line = Line { first: 0, second: 1, forward: 10, backward: 10 }
  outcome = crossing.clear_zones_near([[seller], [buyer]], [line], [8_000, none])
  Console.print("{outcome.zones[0].price} and {outcome.zones[1].price}")  // 8000 and 175000
}
```

**A reference changes no award, flow or total,** and where only one price would do, it changes
nothing. Prices are still exact and in lowest terms, and are rounded in the same way.

`clear_near(bids, reference)` clears at the reference if that's inside the book's range, and
otherwise at the nearer end.

`clear_zones_near(zones, lines, references)` takes a reference or `none` for each zone, in order.
Zones past the end of that list have none. Prices still differ across a line only when it's full
toward the dearer zone, so:

1. A zone with a reference gets the nearest price to it that the bids and lines allow.
2. If those prices clash, the zones get the ones whose distances from their references add up to the
   least. Every zone counts alike, even one with no bids. Where several would do, each gets the
   middle of its lowest and its highest. So zones that must share a price get the median of their
   references, and two that clash meet halfway between the prices that step 1 gave them.
3. A zone with no reference keeps its middle, as in `clear_zones`, unless the prices above rule that
   out. Then it gets the nearest that they allow. **If you want no middles, give every zone a
   reference.**

**A zone with a reference is never refused for lack of buyers or sellers,** as when an outage cuts
it off. If it lacks either, it trades nothing and its lines carry nothing. Its range then has no
lowest price, no highest, or neither, but its own bids and any open direction of its lines still
bound it, and the steps above settle it. So over an open direction, its reference can move a
neighbor's price. A single book that lacks a side is refused even with a reference, which is the one
case where a zone with no lines differs from it.

Otherwise `clear_zones_near` refuses all that `clear_zones` does, and names the first zone that lacks
both a side and a reference. After that, a reference for a zone that isn't there fails with a
`ReferenceError`, which has the first such `zone` and prints as a sentence.

## How it works, and how fast
Floats guess where the bids cross, and decide nothing. Lower and upper bounds on demand minus
supply, in 128-bit fixed point, then bracket the crossing, and the search moves on if the guess was
wrong. It turns to long integers only where those bounds allow a tie, and to solve the last segment
of a slope. Awards are rounded in the same way, by bounds first.

Slopes are added up as partial fractions, which keeps their common denominator short. That uses a
constant table of 256 KB. The package runs on one thread, and keeps nothing between calls.

These times are for one core of a shared server, and can double when it's busy. bench/replay.stet
replays a month: 744 auctions of 5,000 bids, each made, cleared, and cleared again with one bid
changed. That takes **0.32 s**, in a process of 1.9 MB. An auction of two bids takes about 1 µs
(bench/tiny.stet), and these are times for `clear` alone (bench/main.stet):

| Book | 5,000 bids | 100,000 bids |
|-|-:|-:|
| 64 points a bid, as in a day-ahead market | 0.4 ms | 30 ms |
| One long slope a bid, all across the crossing | 1.1 ms | 35 ms |
| The same, with the largest prices and lots | 6 ms | 1.5 s |
| Equal steps, so every remainder ties | 0.2 ms | 9 ms |
| Buyers, and two-way steps that sell to them | 0.2 ms | 10 ms |

In the third row the price's denominator has 100,000 and 1,600,000 bits. Putting it in lowest terms
takes time that grows with the square of its length. So does rounding, if most quantities are within
a billionth of a lot of a tie or of a whole number, since each then needs the long fraction. Such a
book, of two-lot slopes that are billions of ticks wide, takes 80 ms for 5,000 bids and 22 s for
100,000.

`clear_zones` clears each joined group as one book. If that fills any lines, it holds those that have
to be full in the final answer too, and clears each part again. Flows are always worked out in long
integers. **Eight zones with 5,000 day-ahead bids among them take 1.5 to 2.5 ms,** however many
lines are full, and with 100,000 bids under 0.1 s (bench/zones.stet). With the third row's bids,
those times are about 30 ms and 2.4 s. Each zone keeps several numbers as long as its price, so
1,000 zones with 5,000 day-ahead bids take about 20 ms, and 50,000 zones with 100,000 take up to 4 s
and 3.4 GB.

References add little: about 30 ms if 50,000 zones each have one, and a range to settle.

These are times for long chains of zones (test/long_chains.sh has the first three shapes, and
bench/zones.stet the last):

| Chain | 1,000 zones | 10,000 zones | 50,000 zones |
|-|-:|-:|-:|
| Idle lines that are one-way or closed | | 0.07 s | 0.4 s |
| Empty zones, and lines that are all just full | | 0.05 s | 0.3 s |
| Empty zones between two long prices, each set by 2,500 wide slopes | 0.13 s | 0.8 s | 4 s |
| Each zone dearer than the last | 0.06 s | | 3 s |

Three shapes are still slow:
- **Many zones with long prices.** Time and memory grow with the number of zones times the length of
  their prices, so the third chain takes 2.6 GB with 50,000 zones. If every zone of an area has
  slopes of new widths, that's the square of the number of zones: 10,000 zones with 20,000 slopes of
  the largest prices and lots take 3 s.
- **A chain with a different price in every zone,** as in the last row. It's split many times over,
  though its time grows only a little faster than its length.
- **Zones between two long prices that are less than 2^-62 ticks apart.** Comparing those takes long
  multiplications, which with references can add up to about half a millisecond a zone.

## What's proved
The claims are on `clear`, `clear_zones`, their `_near` forms and `Bid.new`, and in proved.stet.
engine/curve.stet says what a bid's points mean, engine/auction.stet what the exact price and
quantities are, and engine/zones/outcome.stet what a right answer for zones is.

`Bid(points)` never panics, accepts just the points that are in line, and keeps their curve. A
refusal names the first point that's out of line.

`clear` never loops forever. Unless it panics, then for any book, and whatever the floats guessed:
- It refuses the book just if a side is missing, and says which.
- The price is exact. Every bid accepts its exact quantity there, and those quantities add up to
  zero. If other prices balance too, it's their middle. The rounded price is the nearest tick, with
  a half going away from zero.
- Before rounding, no buyer is left wanting more while a seller has more to sell, unless both are
  two-way. Two ordinary steps on one side are filled in the same proportion.
- Before rounding, every two-way bid is on the side that fills the gap, and trades the same
  proportion of what it offers there. Together they trade just the gap, or all that they offer if
  that's less. If they can cover the gap, every ordinary step is filled.
- Every bid has an award, and lots bought equal lots sold. `volume` is those lots, and is the exact
  volume rounded to the nearest lot, with a half going up.
- Each award is less than one lot from its exact quantity. On each side, it's the largest remainders
  that are rounded away from zero, and in a tie the earlier bid trades more.
- The order of the bids changes neither the price's value nor the volume.
- Nobody buys above their last price or sells below their first.

Whenever `clear_zones` returns or refuses:
- It refuses an empty list of zones, and a line with an unknown zone or a negative limit. If it
  names a line, no earlier one has either fault. It refuses no zone for lack of a side that the
  zone's own bids have. That it finds loops and the bids that a zone can reach over lines, refuses
  the zones that lack a side, and refuses nothing else, is only tested.
- Every bid accepts its exact quantity at its zone's price, and the rounded price is the nearest
  tick.
- A zone's lots bought and sold are the sums of its awards. Each of those totals, and each award, is
  less than one lot from its exact value. On each side, it's the largest remainders that are rounded
  away from zero, and in a tie the earlier bid trades more.
- Those same quantities and prices keep the rules for lines, but only because those are checked on
  every call, as the next section says.

Where steps in different zones are at one price, several sets of exact quantities may keep those
rules, and the proofs allow any of them. So it's only tested that no trade between those steps is
missed, and that they're shared as [Zones](#zones) says.

With references, for calls that don't panic:
- `clear_near` never loops forever, refuses the same books as `clear`, and gives the same awards and
  volume. Every bid accepts its exact quantity at the price, and no price that balances is nearer to
  the reference. The rounded price is the nearest tick.
- `clear_zones_near` keeps all that's listed for `clear_zones`, even with zones cut off, and never
  refuses a zone that has a reference for lack of a side. Where both give an answer, they have the
  same awards, flows and totals. It gives no answer if a reference is for a zone that isn't there,
  and a `ReferenceError` names the first such zone. That zones get as near to their references as
  they can is only tested.

Those proofs go through the tuned code, including the partial fractions. They show that the 128-bit
bounds hold the exact sums and quantities, that the rounding's allowance for error is enough, and
that a quick comparison is trusted only when its bounds exclude a tie. The search for a price
compares demand with supply in long integers only if the bounds allow a tie. The proofs rely on the
claims of Stet's library of long integers. A project that imports the package repeats some of the
proofs in its own first `stet prove`, which takes about a minute.

## What's checked at run time
Three steps of `clear` aren't proved, so their answers are checked on every call that takes them, and the
proofs go on from the checks. A slip there would panic, and not give a wrong price or award.
- The gcd divides both parts of the price.
- The two parts that a wide slope's width is split into multiply to it, and have no common factor.
- The library's selection picks the remainder of the right rank.

`clear_zones` takes those steps too. Its search for the lines to hold isn't proved, nor how it adds
up and rounds flows or chooses prices. So every call checks these, with or without references, and
it's proved that no answer is returned unless they hold:
- In every zone, lots bought plus exports equal lots sold plus imports, and no flow passes its limit,
  both before and after rounding. Each flow is less than one lot from its exact value.
- Prices differ across a line only when it's full toward the dearer zone.
- Each price is in the range that its area's bids accept, and no whole total is rounded.

Overflow and indexes are checked in the same way, wherever they aren't proved safe.

## What's only tested
- `clear` doesn't panic, which includes that none of those checks fails.
- The price is in lowest terms, which `==` on fractions relies on. No claim says that the gcd is the
  greatest divisor.
- The bounds are tight enough to round an ordinary market without long integers.
- Printing a fraction, an error or an outcome, and `to_float`. test/importing.sh checks that a project
  which imports the package can print them too.
- `clear_zones` ends, doesn't panic, and refuses just the loops and zones that it should.
- No trade is missed between zones at one price, steps and two-way bids share across a whole area,
  and a line is held only where it has to be.
- A zone with several prices gets their middle, and a zone with no lines gets `clear`'s answer.
- Which flows and totals are rounded up.
- The order of the bids changes no price, flow or zone's total, and the order of the zones and lines
  changes no price.
- With references, neither call panics, and `clear_zones_near` ends, picks its prices by the three
  steps above in any order of the zones and lines, and puts every other refusal first.
- A zone that lacks a side trades nothing, and its lines carry nothing.

The tests compare random books with a plain model in exact fractions, try crossings a hair from a
corner and the shallowest slopes, and check books of 5,000 bids in long integers. They also compare
every answer and refusal with those of the plain engine in tests/plain, on day-ahead books and odd
ones.

Up to six random zones are compared with a model that tries every way of holding their lines, and
up to five with references and outages with one that tries every pricing. test/many_zones.stet checks
5,000 bids in 8 and 200 zones, a chain of 50,000 zones, and a star of 50,000 with references.
test/long_chains.sh limits the time of long chains, including sixty drawn patterns.
