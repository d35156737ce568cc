# Notes

## Open questions
None.

## Rules that must always hold
1. The price is exactly where supply meets demand, however near a corner that is.
2. Lots bought always equal lots sold.
3. Each award is less than one lot from the bid's exact quantity, so a whole quantity is never changed.
4. The order of the bids never changes the price.
5. A quick comparison is trusted only when its bounds exclude a tie. Floats only guess.
6. Nobody buys above their last price or sells below their first.
7. Before rounding, an ordinary buyer is never left wanting more while any bid, two-way or not, has
   more to sell at the price. Nor is an ordinary seller left with more to sell while any bid would
   buy more.
8. Before rounding, all two-way bids are on the same side, are filled in the same proportion, and
   together trade no more than the gap.

## Other rules
README.md has the rules for two-way bids, a bid's ends, the middle of a range, pro rata steps and
32-bit numbers. Besides those:

- A buyer's quantity stays level below its first price, and a seller's above its last.
- There are no separate price caps. Bids that end at a market's cap are cut there pro rata.
