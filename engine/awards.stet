// Rounds the exact quantities to whole lots, by the largest remainder on each side.
//
// Sellers' lots are negative, so rounding up means that they sell less. Counting the remainders in
// bins shows roughly where each side's cutoff is, and only those near it have to be put in order.

import sorted

import ./bounds { Bounds, fraction_bits, one }
import ./mover { Mover }
import ./share { Quantity, Share, rounding_slack }
import ./survey { Survey }

const bins = 256
const bin_size = one / bins

// Sides are numbered, so that choosing one takes no branch.
type Side = u8 where it < 2
const buyers: Side = 0
const sellers: Side = 1

fn side_of(lots: Int) -> Side { u8(lots < 0) }

// What rounding the movers down has left.
type Remainders {
  // Each mover's side, and its remainder in the units of bounds. That's at most one unit too low,
  // and at most the share's slack too high.
  estimates: List<Estimate>,
  // How many of each side's estimates are in each bin.
  counts: [[Int; bins]; 2],
  // The movers' whole lots, those of the movers that buy, and the sum of those movers' estimates.
  lots: Int,
  lots_bought: Int,
  rest_bought: i128,
}

type Estimate { rest: u32, side: Side }

// A side's remainders are rounded up if their estimates are above `high`, and not if they're
// below `low`. Those between are in doubt.
type Cutoff { low: Int, high: Int }
type Doubt { mover: Size, side: Side }
type Remainder { bid: Size, rest: Quantity }

// Fills in the movers' awards, and returns the lots traded. `awards` starts as the survey's levels.
pub fn award(survey: Survey, edit share: Share, edit awards: [Int]) -> Int {
  claim awards.sum() == (old awards).sum() - survey.level_excess

  movers = survey.movers
  remainders = round_down(movers, edit share, edit awards)

  // The volume is the exact one, rounded. So each side gets there by rounding up some of its
  // remainders, and never needs more lots than it has remainders.
  rest_bought = Bounds {
    low: remainders.rest_bought - share.slack - movers.size * rounding_slack,
    high: remainders.rest_bought + movers.size,
  }

  more_bought = rest_bought.nearest() else share.rounded_sum(buyers_rests(movers, awards))
  less_sold = -survey.level_excess - remainders.lots - more_bought
  cutoffs = [
    remainders.cutoff(buyers, more_bought, share.slack),
    remainders.cutoff(sellers, less_sold, share.slack),
  ]

  (raised, in_doubt) = raise_above(cutoffs, remainders.estimates, movers, edit awards)
  raise_largest(in_doubt, buyers, more_bought - raised[buyers], movers, edit share, edit awards)
  raise_largest(in_doubt, sellers, less_sold - raised[sellers], movers, edit share, edit awards)
  survey.level_bought + remainders.lots_bought + more_bought
}

simd fn round_down(movers: [Mover], edit share: Share, edit awards: [Int]) -> Remainders {
  claim awards.sum() == (old awards).sum() + result.lots

  var estimates = List.filled(movers.size, Estimate { rest: 0, side: 0 }), counts = [[0; bins]; 2]
  var total = 0, lots_bought = 0, rest_bought = i128(0)
  for at, mover in movers {
    most = share.most(mover)
    var lots = most >> fraction_bits, rest = most & (one - 1)
    if rest <= share.slack {
      // The quantity may be below these lots, and then its remainder is all but a whole lot.
      floor = share.floor(mover)
      if floor < lots { (lots, rest) = (floor, one - 1) }
    }

    side = side_of(lots)
    awards[mover.bid] += lots
    estimates[at] = Estimate { rest: u32(rest), side }
    counts[side][rest / bin_size] += 1
    total += lots
    lots_bought += max(lots, 0)
    rest_bought += if side == buyers { rest } else { 0 }
  }

  Remainders { estimates, counts, lots: total, lots_bought, rest_bought }
}

// Returns the buyers' remainders, given the awards rounded down.
fn buyers_rests(movers: [Mover], awards: [Int]) -> List<Mover> {
  movers
    .filter(mover => side_of(awards[mover.bid]) == buyers)
    .map(mover => Mover(mover.bid, mover.line.minus(awards[mover.bid])))
}

// The smallest remainder that's rounded up is in the bin that this finds, or within the slack below
// it. So one whose bounds are wholly beyond those is no tie with it.
fn Remainders.cutoff(self, side: Side, missing: Int, slack: Int) -> Cutoff {
  var bin = bins - 1, count = @counts[side][bin]
  while count < missing {
    decreases bin

    bin -= 1
    count += @counts[side][bin]
  }

  Cutoff { low: bin * bin_size - slack - 1, high: (bin + 1) * bin_size + slack }
}

// Adds a lot to the awards whose remainders are clearly above their side's cutoff. Returns how many
// those are on each side, and the movers that are in doubt.
fn raise_above(
  cutoffs: [Cutoff; 2],
  estimates: [Estimate],
  movers: [Mover],
  edit awards: [Int],
) -> ([Int; 2], List<Doubt>) {
  claim awards.sum() == (old awards).sum() + result.0[buyers] + result.0[sellers]

  var raised = 0, sellers_raised = 0, in_doubt = List<Doubt>()
  for at, Estimate { rest, side } in estimates {
    Cutoff { low, high } = cutoffs[side]
    is_raised = Int(rest > high)
    awards[movers[at].bid] += is_raised
    raised += is_raised
    sellers_raised += is_raised & side
    if (low <= rest) & (rest <= high) { in_doubt.push(Doubt { mover: at, side }) }
  }

  ([raised - sellers_raised, sellers_raised], in_doubt)
}

// Adds a lot to the awards with the `count` largest of one side's remainders that are in doubt.
fn raise_largest(
  in_doubt: [Doubt],
  side: Side,
  count: Int,
  movers: [Mover],
  edit share: Share,
  edit awards: [Int],
) {
  claim awards.sum() == (old awards).sum() + count

  if count == 0 { return }

  var remainders = in_doubt.filter(doubt => doubt.side == side).map(doubt => {
    mover = movers[doubt.mover]
    Remainder { bid: mover.bid, rest: share.quantity(mover).minus(awards[mover.bid]) }
  })

  if count < remainders.size {
    sorted.select_nth(edit remainders, count, (a, b) => {
      order = share.compare(a.rest, b.rest)

      // In a tie, the earlier bid trades more.
      if order != 0 { order > 0 } else if side == buyers { a.bid < b.bid } else { a.bid > b.bid }
    })
  }

  for remainder in remainders[..count] { awards[remainder.bid] += 1 }
}
