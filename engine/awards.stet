// Rounds the exact quantities to whole lots, by the largest remainder on each side.
//
// Sellers' lots are negative, so rounding up means that they sell less. Counting the remainders in
// bins shows roughly where each side's cutoff is, and only those near it have to be put in order.

import hint
import sorted

import ./bounds { Bounds, fraction_bits, one }
import ./mover { Mover }
import ./share { Quantity, Share, rounding_slack }
import ./survey { Survey }

const bins = 256
const bin_size = one / bins

// Sides are numbered, so that choosing one takes no branch.
const buyers = 0
const sellers = 1

fn side_of(lots: Int) -> Int { Int(lots < 0) }

// What rounding the movers down has left.
type Remainders {
  // Each mover's side, and its remainder in the units of bounds. That's at most one unit too low,
  // and at most the share's slack too high.
  estimates: List<Estimate>,
  // How many of each side's estimates are in each bin.
  counts: [[Int; bins]; 2],
  // The movers' whole lots, those of the movers that buy, and the sum of those movers' estimates.
  lots: Int,
  lots_bought: Int,
  rest_bought: i128,
}

type Estimate { rest: u32, side: u8 where it < 2 }

// A side's remainders are rounded up if their estimates are above `high`, and not if they're
// below `low`. Those between are in doubt.
type Cutoff { low: Int, high: Int }
type Remainder { bid: Size, rest: Quantity }

// Fills in the movers' awards, and returns the lots traded. `awards` starts as the survey's levels.
pub fn award(survey: Survey, edit share: Share, edit awards: [Int]) -> Int {
  tested claim awards.sum() == (old awards).sum() - survey.level_excess

  movers = survey.movers
  remainders = round_down(movers, edit share, edit awards)

  // The volume is the exact one, rounded. So each side gets there by rounding up some of its
  // remainders, and never needs more lots than it has remainders.
  rest_bought = Bounds {
    low: remainders.rest_bought - share.slack - movers.size * rounding_slack,
    high: remainders.rest_bought + movers.size,
  }

  more_bought = share.rounded_sum(rest_bought, () => buyers_rests(survey, awards))
  less_sold = -survey.level_excess - remainders.lots - more_bought
  cutoffs = [
    remainders.cutoff(buyers, more_bought, share.slack),
    remainders.cutoff(sellers, less_sold, share.slack),
  ]

  var raised = 0, sellers_raised = 0, in_doubt = List<Size>()
  for at, Estimate { rest, side } in remainders.estimates {
    Cutoff { low, high } = cutoffs[side]
    is_raised = Int(rest > high)
    awards[movers[at].bid] += is_raised
    raised += is_raised
    sellers_raised += is_raised & side
    if (low <= rest) & (rest <= high) { in_doubt.push(at) }
  }

  missing = [more_bought - (raised - sellers_raised), less_sold - sellers_raised]
  for side in [buyers, sellers] {
    if missing[side] == 0 { continue }

    var doubts = List<Remainder>()
    for at in in_doubt {
      if remainders.estimates[at].side != side { continue }

      mover = movers[at]
      doubts.push(Remainder {
        bid: mover.bid,
        rest: share.quantity(mover).minus(awards[mover.bid]),
      })
    }

    raise_largest(doubts, missing[side], side, edit share, edit awards)
  }

  survey.level_bought + remainders.lots_bought + more_bought
}

simd fn round_down(movers: [Mover], edit share: Share, edit awards: [Int]) -> Remainders {
  var estimates = List.filled(movers.size, Estimate { rest: 0, side: 0 }), counts = [[0; bins]; 2]
  var total = 0, lots_bought = 0, rest_bought = i128(0)
  for at, mover in movers {
    most = share.most(mover)
    var lots = most >> fraction_bits, rest = most & (one - 1)
    if rest <= share.slack {
      hint.cold_path()

      // The quantity may be below these lots, and then its remainder is all but a whole lot.
      floor = share.floor(mover)
      if floor < lots { (lots, rest) = (floor, one - 1) }
    }

    side = side_of(lots)
    awards[mover.bid] += lots
    estimates[at] = Estimate { rest: u32(rest), side: u8(side) }
    counts[side][rest / bin_size] += 1
    total += lots
    lots_bought += max(lots, 0)
    rest_bought += if side == buyers { rest } else { 0 }
  }

  Remainders { estimates, counts, lots: total, lots_bought, rest_bought }
}

// Returns the buyers' remainders, given the awards rounded down.
fn buyers_rests(survey: Survey, awards: [Int]) -> List<Mover> {
  survey.movers
    .filter(mover => side_of(awards[mover.bid]) == buyers)
    .map(mover => Mover(mover.bid, mover.line.minus(awards[mover.bid])))
}

// The smallest remainder that's rounded up is in the bin that this finds, or within the slack below
// it. So one whose bounds are wholly beyond those is no tie with it.
fn Remainders.cutoff(self, side: Int, missing: Int, slack: Int) -> Cutoff {
  var bin = bins - 1, count = @counts[side][bin]
  while count < missing {
    decreases bin

    bin -= 1
    count += @counts[side][bin]
  }

  Cutoff { low: bin * bin_size - slack - 1, high: (bin + 1) * bin_size + slack }
}

// Adds a lot to the awards with the `count` largest of one side's remainders.
fn raise_largest(
  take remainders: List<Remainder>,
  count: Int,
  side: Int,
  edit share: Share,
  edit awards: [Int],
) {
  if 0 < count < remainders.size {
    sorted.select_nth(edit remainders, count, (a, b) => {
      order = share.compare(a.rest, b.rest)

      // In a tie, the earlier bid trades more.
      if order != 0 { order > 0 } else if side == buyers { a.bid < b.bid } else { a.bid > b.bid }
    })
  }

  for remainder in remainders[..count] { awards[remainder.bid] += 1 }
}
