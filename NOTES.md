# Notes

## Open questions
None.

## Rules that must always hold
These hold with or without references. A single book counts as one zone with no lines.

1. The price is exactly where supply meets demand, however near a corner that is.
2. In every zone, lots bought plus exports equal lots sold plus imports, and no flow passes its
   limit, both before and after rounding.
3. Each award, each flow, and each zone's lots bought and lots sold, is less than one lot from its
   exact value. So a whole quantity is never changed.
4. The order of the bids changes no price, flow or zone's total. The order of the zones and lines
   changes no price.
5. A quick comparison is trusted only when its bounds exclude a tie. Floats only guess.
6. Nobody buys above their last price or sells below their first.
7. Before rounding, an ordinary buyer is never left wanting more while any bid in its area, two-way
   or not, has more to sell at the price. Nor is an ordinary seller left with more to sell while any
   bid there would buy more.
8. Before rounding, an area's two-way bids are all on the same side, are filled in the same
   proportion, and together trade no more than the gap. Held flows count in the gap, and are never
   cut.
9. Prices differ across a line only when it's full toward the dearer zone.
10. A zone with no lines gets the answer that its bids would get as a single book, with the same
    reference if it has one. The one exception is a zone with a reference that lacks a side.
11. A reference changes no award, flow or total, and where only one price would do, it changes
    nothing.
12. No zone could be nearer to its reference, unless another zone went farther from its own.
13. A zone is refused for lack of buyers or sellers only if it really lacks them and has no
    reference. A zone that lacks either trades nothing, and its lines carry nothing.

## Other rules
- A buyer's quantity stays level below its first price, and a seller's above its last.
- There are no separate price caps. Bids that end at a market's cap are cut there pro rata.
- A line that's closed both ways still counts toward a loop.
