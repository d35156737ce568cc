// Rounds the exact quantities to whole lots, by the largest remainder on each side.
//
// Sellers' lots are negative, so rounding up means that they sell less. Counting the remainders in
// bins shows roughly where each side's cutoff is, and only those near it have to be put in order.

import sorted

import ./bounds { Bounds, one }
import ./mover { Mover }
import ./share { Quantity, Share }
import ./survey { Survey }

const bins = 256
const bin_size = one / bins

// Sides are numbered, so that choosing one takes no branch.
const buyers = 0
const sellers = 1

fn side_of(lots: Int) -> Int { Int(lots < 0) }

// What rounding the movers down has left.
type Remainders {
  // A lower bound on each mover's remainder, in the units of bounds. None is more than `slack` low.
  lows: List<u32>,
  slack: Int,
  // How many of each side's lower bounds are in each bin.
  counts: [[Int; bins]; 2],
  // The movers' whole lots, those of the movers that buy, and the sum of those movers' remainders.
  lots: Int,
  lots_bought: Int,
  rest_bought: Bounds,
}

// A side's remainders are rounded up if their lower bounds are above `high`, and not if they're
// below `low`. Those between are in doubt. `missing` lots haven't been given out yet.
type Cutoff { low: Int, high: Int, missing: Int, in_doubt: List<Remainder> = [] }
type Remainder { bid: Size, rest: Quantity }

// Fills in the movers' awards, and returns the lots traded. `awards` starts as the survey's levels.
pub fn award(survey: Survey, edit share: Share, edit awards: [Int]) -> Int {
  tested claim awards.sum() == (old awards).sum() - survey.level_excess

  remainders = round_down(survey, edit share, edit awards)

  // The volume is the exact one, rounded. So each side gets there by rounding up some of its
  // remainders, and never needs more lots than it has remainders.
  more_bought = share.rounded_sum(remainders.rest_bought, () => buyers_rests(survey, awards))
  less_sold = -survey.level_excess - remainders.lots - more_bought
  var cutoffs = [remainders.cutoff(buyers, more_bought), remainders.cutoff(sellers, less_sold)]

  for at, mover in survey.movers {
    lots = awards[mover.bid]
    low = remainders.lows[at]
    edit cutoff = cutoffs[side_of(lots)]
    rounded_up = Int(low > cutoff.high)
    awards[mover.bid] += rounded_up
    cutoff.missing -= rounded_up
    if (cutoff.low <= low) & (low <= cutoff.high) {
      cutoff.in_doubt.push(Remainder { bid: mover.bid, rest: share.quantity(mover).minus(lots) })
    }
  }

  for side, edit cutoff in cutoffs { cutoff.settle(side, edit share, edit awards) }
  survey.level_bought + remainders.lots_bought + more_bought
}

simd fn round_down(survey: Survey, edit share: Share, edit awards: [Int]) -> Remainders {
  var lows = List.filled(survey.movers.size, u32(0)), slack = 0, counts = [[0; bins]; 2]
  var total = 0, lots_bought = 0, rest_bought = i128(0), slack_bought = 0
  for at, mover in survey.movers {
    quantity = share.quantity(mover)
    lots = share.floor(quantity)
    low = u32(max(Int(quantity.bounds.low - i128(lots) * one), 0))
    spread = Int(quantity.bounds.high - quantity.bounds.low)
    side = side_of(lots)

    awards[mover.bid] += lots
    lows[at] = low
    slack = max(slack, spread)
    counts[side][low / bin_size] += 1
    total += lots
    lots_bought += max(lots, 0)
    rest_bought += low * Int(side == buyers)
    slack_bought += spread * Int(side == buyers)
  }

  Remainders {
    lows,
    slack,
    counts,
    lots: total,
    lots_bought,
    rest_bought: Bounds { low: rest_bought, high: rest_bought + slack_bought },
  }
}

// Returns the buyers' remainders, given the awards rounded down.
fn buyers_rests(survey: Survey, awards: [Int]) -> List<Mover> {
  survey.movers
    .filter(mover => side_of(awards[mover.bid]) == buyers)
    .map(mover => Mover(mover.bid, mover.line.minus(awards[mover.bid])))
}

// The smallest remainder that's rounded up is in the bin that this finds, or within the slack above
// it. So one whose bounds are wholly beyond those is no tie with it.
fn Remainders.cutoff(self, side: Int, missing: Int) -> Cutoff {
  var bin = bins - 1, count = @counts[side][bin]
  while count < missing {
    decreases bin

    bin -= 1
    count += @counts[side][bin]
  }

  Cutoff { low: bin * bin_size - @slack, high: (bin + 1) * bin_size + @slack, missing }
}

// Gives the lots that are still missing to the largest of the remainders in doubt.
fn Cutoff.settle(edit self, side: Int, edit share: Share, edit awards: [Int]) {
  if 0 < @missing < @in_doubt.size {
    sorted.select_nth(edit @in_doubt, @missing, (a, b) => {
      order = share.compare(a.rest, b.rest)

      // In a tie, the earlier bid trades more.
      if order != 0 { order > 0 } else if side == buyers { a.bid < b.bid } else { a.bid > b.bid }
    })
  }

  for remainder in @in_doubt[..@missing] { awards[remainder.bid] += 1 }
}
