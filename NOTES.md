# Notes

## Open questions
- The ticket on zones refuses a zone that can reach no buyer "or else" that no seller can reach, and
  says to name the first such zone. If zone 0 lacks only a seller and zone 1 lacks a buyer, which is
  named? Today it's zone 0: the first zone with either fault.

## Rules that must always hold
1. The price is exactly where supply meets demand, however near a corner that is.
2. Lots bought always equal lots sold.
3. Each award is less than one lot from the bid's exact quantity, so a whole quantity is never changed.
4. The order of the bids never changes the price.
5. A quick comparison is trusted only when its bounds exclude a tie. Floats only guess.
6. Nobody buys above their last price or sells below their first.
7. Before rounding, an ordinary buyer is never left wanting more while any bid, two-way or not, has
   more to sell at the price. Nor is an ordinary seller left with more to sell while any bid would
   buy more.
8. Before rounding, all two-way bids are on the same side, are filled in the same proportion, and
   together trade no more than the gap.

With zones, rules 1 and 3 to 6 hold in each zone, and 7 and 8 in each area, where held flows count in
the gap and are never cut. In place of rule 2:

9. In every zone, lots bought plus exports equal lots sold plus imports, and no flow passes its
   limit, both before and after rounding.
10. Prices differ across a line only when it's full toward the dearer zone.
11. Each flow, and each zone's lots bought and lots sold, is less than one lot from its exact value.
12. The order of the bids changes no price, flow or zone's total. The order of the zones and lines
    changes no price.
13. A zone with no lines gets the answer that its bids would get as a single book.

## Other rules
README.md has the rules for two-way bids, a bid's ends, the middle of a range, pro rata steps,
32-bit numbers and zones. Besides those:

- A buyer's quantity stays level below its first price, and a seller's above its last.
- There are no separate price caps. Bids that end at a market's cap are cut there pro rata.
- A line that's closed both ways still counts toward a loop.
