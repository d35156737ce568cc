# Notes

## Open questions
SPEC.md is silent on these. Each has the answer that the package gives today.

- **Should a bid that steps from buying to selling at one price trade with itself?** It does. That
  counts as a buying step and a selling step, and its award is what's left of the one after the
  other. So fewer lots may trade than could. If a battery steps from buying 1,000 lots to selling 10
  at the price 50, and one other bid buys 10 at up to 50, nothing trades. The alternative is to use
  only the part of such a step that's on the short side. Then those 10 lots would trade, and no
  price would change.
- **What does a bid do beyond its ends?** It buys nothing above its last price and sells nothing
  below its first, so nobody trades at a price that they didn't accept. In the other direction its
  quantity stays level. There are no separate price caps: bids that end at a market's cap are
  curtailed there pro rata.
- **Which price, if a whole range of prices balances?** The middle of the range, even if nothing
  trades there.
- **Who trades when bids step at the crossing?** One side's steps are filled, and the side that has
  too many lots is cut in proportion to the size of its steps.
- **How large can a number be?** Prices and lots are 32-bit integers. That keeps each product within
  64 bits, and the sums within 128 bits for any number of bids.

## Rules that must always hold
1. The price is exactly where supply meets demand, however near a corner that is.
2. Lots bought always equal lots sold.
3. Each award is less than one lot from the bid's exact quantity, so a whole quantity is never changed.
4. The order of the bids never changes the price.
5. A quick comparison is trusted only when its bounds exclude a tie. Floats only guess.
6. Nobody buys above their last price or sells below their first.
