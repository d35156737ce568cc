# Notes

## Open questions
None.

## Rules that must always hold
1. The price is exactly where supply meets demand, however near a corner that is.
2. Lots bought always equal lots sold.
3. Each award is less than one lot from the bid's exact quantity, so a whole quantity is never changed.
4. The order of the bids never changes the price.
5. A quick comparison is trusted only when its bounds exclude a tie. Floats only guess.
6. Nobody buys above their last price or sells below their first.
7. Before rounding, an ordinary buyer is never left wanting more while any bid, two-way or not, has
   more to sell at the price. Nor is an ordinary seller left with more to sell while any bid would
   buy more.
8. Before rounding, all two-way bids are on the same side, are filled in the same proportion, and
   together trade no more than the gap.

With zones, rules 1 and 3 to 6 hold in each zone, and 7 and 8 in each area, where held flows count in
the gap and are never cut. In place of rule 2:

9. In every zone, lots bought plus exports equal lots sold plus imports, and no flow passes its
   limit, both before and after rounding.
10. Prices differ across a line only when it's full toward the dearer zone.
11. Each flow, and each zone's lots bought and lots sold, is less than one lot from its exact value.
12. The order of the bids changes no price, flow or zone's total. The order of the zones and lines
    changes no price.
13. A zone with no lines gets the answer that its bids would get as a single book, with the same
    reference if it has one. The one exception is a zone with a reference that lacks a side.

Reference prices keep all of those rules, and these:

14. A reference changes no award, flow or total.
15. Where only one price would do, a reference changes nothing.
16. With no references, a range is settled by its middle, and callers need handle no new refusal.
17. No book or zone could be nearer to its reference, unless another zone went farther from its own.
18. A zone is refused for lack of buyers or sellers only if it really lacks them and has no reference.
19. A zone that lacks either trades nothing, and its lines carry nothing.

## Other rules
README.md has the rules for two-way bids, a bid's ends, the middle of a range, pro rata steps,
32-bit numbers, zones and reference prices. Besides those:

- A buyer's quantity stays level below its first price, and a seller's above its last.
- There are no separate price caps. Bids that end at a market's cap are cut there pro rata.
- A line that's closed both ways still counts toward a loop.
