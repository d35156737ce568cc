# Reviews

## 2027-01-08, at 9f25cf0 (after reference prices)
**No bug found:** no wrong answer and no panic. Bids and lines are written as in the ticket. Points
are (price, lots), and a line's limits are (forward, backward).

### What I tried
- The ticket's six cases, and README.md's example of references in an importing project, which built,
  ran and proved.
- 110,000 random inputs, against a separate model in Python's exact fractions. They had up to 30
  zones in chains, stars and forests, books of hundreds of bids, mirrored books, two-way steps, many
  ties, the ends of the 32-bit range, closed and one-way lines, and grids built from known flows
  that just fill their lines. About 80,000 cleared, 16,000 of them with references that clash, and
  the rest were refused. Every price, float, award, total, flow and refusal agreed, with and without
  references. Single zones went through `clear` and `clear_near` too.
- 500,000 fractions of up to 3,000 bits, with large common factors, runs of equal digits and chosen
  quotients. All were in lowest terms, printed right and gave the nearest float.
- Times for a million bids, a bid of a million points, 200,000 ties and near ties in five orders, and
  chains and stars of up to 20,000 zones. References never added much. The slow ones are below.

### For the owner to decide
1. **A zone with no reference can still get the absurd middle.** Zone 0 has [(-50000, -10)] and a
   reference of 8000, and zone 1 has [(400000, 10)] and none. With line 0-1 (10, 10) the prices are
   8000 and 175000. With (11, 11) both are 8000, as they are if zone 1 has the reference instead.
   This is NOTES.md's second open question.
2. **Zones with no bids can outvote the one that trades.** Zone 0 has both of those bids and a
   reference of 8000. Zones 1 and 2 are empty, with references of 30000, and the lines are 0-1 (1, 1)
   and 1-2 (1, 1). Nothing flows, and zone 0 clears at 30000. With one empty zone it clears at 19000.
   This is NOTES.md's first open question.
3. **More chains are slow than README.md suggests.** It takes far more zones than a real market has.
   - The slow chain needs no flow and no range of prices. Give every zone [(5, -7)] and [(900, 5)],
     and a line (3, 0) to the next. 100 zones take 5 ms, 1,000 take 0.4 s and 10,000 take 86 s.
     Closed lines (0, 0) are about as slow. With lines (3, 1), or none, 20,000 zones take 0.1 s.
   - Empty zones between two long prices cost 1 ms each with day-ahead bids, and 20 ms with the
     largest prices and lots. So 5,000 bids at the two ends of a full chain of 1,000 zones take 1.2 s
     and 20 s, where README.md gives 20 ms for day-ahead bids that are dealt out.
4. **An importing project can't print a single book's outcome.** There,
   `"{crossing.clear([seller, buyer])}"` doesn't compile (`not-printable`), and nor does
   `clear_near`'s. An outcome of zones does. README.md listed printing "an outcome" as tested.

README.md's other slow case is as it says: 100,000 two-lot slopes, billions of ticks wide, took 19 s.

### What the claims allow
The claims for zones hold of *some* exact quantities, and not just those that README.md describes.
With [(10, -5)] in zone 0, [(10, 5)] in zone 1 and line 0-1 (9, 9), they'd allow trading nothing.
They'd also allow refusing every sound grid for lack of buyers. The program does neither, and trades
5 lots there.
