# Reviews

## 2027-01-08, at 9f25cf0 (after reference prices)
**No bug found:** no wrong answer and no panic. Bids and lines are written as in the ticket. Points
are (price, lots), and a line's limits are (forward, backward).

### What I tried
- The ticket's six cases, and README.md's example of references in an importing project, which built,
  ran and proved.
- 110,000 random inputs, against a separate model in Python's exact fractions. They had up to 30
  zones in chains, stars and forests, books of hundreds of bids, mirrored books, two-way steps, many
  ties, the ends of the 32-bit range, closed and one-way lines, and grids built from known flows
  that just fill their lines. About 80,000 cleared, 16,000 of them with references that clash, and
  the rest were refused. Every price, float, award, total, flow and refusal agreed, with and without
  references. Single zones went through `clear` and `clear_near` too.
- 500,000 fractions of up to 3,000 bits, with large common factors, runs of equal digits and chosen
  quotients. All were in lowest terms, printed right and gave the nearest float.
- Times for a million bids, a bid of a million points, 200,000 ties and near ties in five orders, and
  chains and stars of up to 20,000 zones. References never added much. The slow ones are below.

### For the owner to decide
1. **A zone with no reference can still get the absurd middle.** Zone 0 has [(-50000, -10)] and a
   reference of 8000, and zone 1 has [(400000, 10)] and none. With line 0-1 (10, 10) the prices are
   8000 and 175000. With (11, 11) both are 8000, as they are if zone 1 has the reference instead.
   This is NOTES.md's second open question.
2. **Zones with no bids can outvote the one that trades.** Zone 0 has both of those bids and a
   reference of 8000. Zones 1 and 2 are empty, with references of 30000, and the lines are 0-1 (1, 1)
   and 1-2 (1, 1). Nothing flows, and zone 0 clears at 30000. With one empty zone it clears at 19000.
   This is NOTES.md's first open question.
3. **More chains are slow than README.md suggests.** It takes far more zones than a real market has.
   - The slow chain needs no flow and no range of prices. Give every zone [(5, -7)] and [(900, 5)],
     and a line (3, 0) to the next. 100 zones take 5 ms, 1,000 take 0.4 s and 10,000 take 86 s.
     Closed lines (0, 0) are about as slow. With lines (3, 1), or none, 20,000 zones take 0.1 s.
   - Empty zones between two long prices cost 1 ms each with day-ahead bids, and 20 ms with the
     largest prices and lots. So 5,000 bids at the two ends of a full chain of 1,000 zones take 1.2 s
     and 20 s, where README.md gives 20 ms for day-ahead bids that are dealt out.
4. **An importing project can't print a single book's outcome.** There,
   `"{crossing.clear([seller, buyer])}"` doesn't compile (`not-printable`), and nor does
   `clear_near`'s. An outcome of zones does. README.md listed printing "an outcome" as tested.

README.md's other slow case is as it says: 100,000 two-lot slopes, billions of ticks wide, took 19 s.

### What the claims allow
The claims for zones hold of *some* exact quantities, and not just those that README.md describes.
With [(10, -5)] in zone 0, [(10, 5)] in zone 1 and line 0-1 (9, 9), they'd allow trading nothing.
They'd also allow refusing every sound grid for lack of buyers. The program does neither, and trades
5 lots there.

## 2027-01-08, at 76363cc (a second look)
**No bug found:** no wrong answer and no panic. I looked where the review above didn't. Its four
points for the owner still stand, since no code has changed.

### What I tried
- **Awkward widths.** 9,600 books and grids of up to about 400 bids, whose slopes' widths were prime
  powers, products of two large primes, or near 2^15, 2^16 and 2^32. Many balanced at a tick or a hair
  from one. The 5,800 books matched a new model in Python's exact fractions, as did four with prices
  of 60,000 bits. For the grids, I checked that each zone balanced and that its bids and lines
  allowed its price, awards and flows. I also ran the unproved split of a width on every 32-bit width.
- **Other builds.** 6,100 of those inputs gave the same answers in a release, `--dev`, `--min` and
  `--no-avx512`, and the other 3,500 in JavaScript and Wasm. An arm64 build compiled, but wasn't run.
- **Larger grids.** 17,000 grids of 40 to 300 zones, full of ties and references, passed that check
  too. Their prices changed just as they should when the grid was renumbered, mirrored or shifted to
  an end of the 32-bit range, and when its lines and bids were reversed.
- **Importing projects.** README.md's three examples each released and printed what it says.
  `stet prove --thorough --fresh`, `stet prove deps` and a caller's own claim about `clear` passed.
  So did `==` on outcomes, all seven ways of rounding a price, faults deep in long bids, 64 tasks at
  once, and eight Python threads with small stacks.
- **Times.** Without references, the benchmarks are as fast as before the ticket, and the replay's
  checksum is the same. 100,000 bids in 60 or 1,000 zones, as a chain, star, tree or comb with open,
  one-way or closed lines, took under 3 s. With the largest prices and lots, a crossing a hair above
  a tick took 2.3 s, and up to 40 zones took at most 5.3 s.

### For the owner to decide
README.md gives both of these rules, but they could cost a user.

1. **One zone that's cut off stops the whole auction.** Zone 0 has [(10, -5)] and [(20, 5)], and zone
   1 has no bids. With line 0-1 (9, 9), 5 lots trade at 15. If an outage makes that line (9, 0) or
   (0, 0), the call fails with "zone 1 can reach no bid that buys", and zone 0 gets no answer. Giving
   zone 1 a reference doesn't help, though that could now be its price.
2. **An offer of one lot on the other side can cancel a large trade.** [(10, 500)] and [(10, -500)]
   trade 500 lots at 10. [(10, 500), (10, -1)] and [(10, 1), (10, -500)] accept that same trade, but
   are both two-way, so the volume is 0.
