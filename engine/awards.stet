// Rounds the exact quantities to whole lots, by the largest remainder on each side.
//
// Sellers' lots are negative, so rounding up means that they sell less. Counting the remainders in
// bins shows roughly where each side's cutoff is, and only those near it have to be put in order.

part proofs/awards, proofs/cutoff, proofs/raise_to

import sorted

import ./bounds { Bounds, fraction_bits, one }
import ./grains { Ratio, is_within_a_lot, is_rounding_of, lot_at }
import ./mover { Mover, the_total_is_on_a_segment, total_at }
import ./share { Quantity, Share, rounding_slack }
import ./survey { Survey, movers_for, movers_make_the_difference }

const bins = 256
const bin_size = one / bins

// Sides are numbered, so that choosing one takes no branch.
type Side = u8 where it < 2
const buyers: Side = 0
const sellers: Side = 1

fn side_of(lots: Int) -> Side { u8(lots < 0) }

// What rounding the movers down has left.
type Remainders {
  // Each mover's side, and its remainder in the units of bounds. That's at most one unit too low,
  // and at most the share's slack too high.
  estimates: List<Estimate>,
  // How many of each side's estimates are in each bin.
  counts: [[Int; bins]; 2],
  // The movers' whole lots, those of the movers that buy, and the sum of those movers' estimates.
  lots: Int,
  lots_bought: Int,
  rest_bought: i128,
}

type Estimate { rest: u32, side: Side }

// A side's remainders are rounded up if their estimates are above `high`, and not if they're
// below `low`. Those between are in doubt.
type Cutoff { low: Int, high: Int }
type Doubt { mover: Size, side: Side }
type Remainder { bid: Size, rest: Quantity, mover: ProofOnly<Size> }

// Fills in the movers' awards, and returns the lots traded. `awards` starts as the survey's levels.
pub fn award(survey: Survey, edit share: Share, edit awards: [Int]) -> Int {
  spec exact = survey.share()
  proved require share.survey == survey, is_ready(survey.movers, awards)
  proved require survey.level_bought == bought(awards)

  claim awards.sum() == (old awards).sum() - survey.level_excess
  claim keeps_levels(survey.movers, old awards, awards)
  claim every mover in survey.movers { 0 <= extra(mover, exact, awards) <= 1 }
  claim every mover in survey.movers { extra(mover, exact, awards) <= rest_of(mover, exact) }
  claim is_fair(buyers, survey.movers, exact, awards)
    and is_fair(sellers, survey.movers, exact, awards)
  claim result == bought(awards)
  claim is_rounding_of(
    result,
    survey.level_bought * lot_at(exact) + exactly_bought(survey.movers, exact),
    lot_at(exact),
  )

  movers = survey.movers
  remainders = round_down(movers, edit share, edit awards)

  // The volume is the exact one, rounded. So each side gets there by rounding up some of its
  // remainders, and never needs more lots than it has remainders.
  rest_bought = Bounds {
    low: remainders.rest_bought - share.slack - movers.size * rounding_slack,
    high: remainders.rest_bought + movers.size,
  }

  spec floors = awards
  proof if rest_bought.nearest() is not none {
    bounds.a_trusted_rounding_is_right(rest_bought, rests_on(buyers, movers, exact), lot_at(exact))
  }

  more_bought =
    rest_bought.nearest() else share.rounded_sum(buyers_rests(movers, awards, proof_only(exact)))
  prove is_rounding_of(more_bought, rests_on(buyers, movers, exact), lot_at(exact))
  proof floors_and_rests_add_up(movers, exact, old awards, floors)
  less_sold = -survey.level_excess - remainders.lots - more_bought
  cutoffs = [
    remainders.cutoff(buyers, more_bought, share.slack),
    remainders.cutoff(sellers, less_sold, share.slack),
  ]

  (raised, in_doubt) = raise_above(cutoffs, remainders.estimates, movers, edit awards)
  raise_largest(in_doubt, buyers, more_bought - raised[buyers], movers, edit share, edit awards)
  raise_largest(in_doubt, sellers, less_sold - raised[sellers], movers, edit share, edit awards)
  proof {
    awards_add_up(movers, exact, old awards, floors)
    awards_add_up(movers, exact, old awards, awards)
    prove extras_on(buyers, movers, exact, floors) == 0
      and extras_on(sellers, movers, exact, floors) == 0
    prove extras_on(buyers, movers, exact, awards) == more_bought
    prove extras_on(sellers, movers, exact, awards) == less_sold
    the_rests_make_whole_lots(survey, more_bought + less_sold)
    the_largest_are_raised(
      buyers, movers, exact, awards, remainders.estimates, cutoffs, share.slack,
    )
    the_largest_are_raised(
      sellers, movers, exact, awards, remainders.estimates, cutoffs, share.slack,
    )
    no_whole_quantity_is_raised(buyers, movers, exact, awards)
    no_whole_quantity_is_raised(sellers, movers, exact, awards)
  }

  survey.level_bought + remainders.lots_bought + more_bought
}

// Takes awards that are rounded down, and raises each side's largest remainders until these lots
// are bought and sold. It's for a zone, whose two sides needn't be equal.
pub fn raise_to(
  lots_bought: Int,
  lots_sold: Int,
  survey: Survey,
  edit share: Share,
  edit awards: [Int],
) {
  spec exact = (old share).value()
  proved require are_floors(survey, exact, awards)
  proved require is_within_a_lot(lots_bought, bought_at(survey, exact), exact)
  proved require is_within_a_lot(lots_sold, sold_at(survey, exact), exact)

  claim share.is_like(old share) and are_rounded_at(survey, exact, awards)
  claim bought(awards) == lots_bought and awards.sum() == lots_bought - lots_sold

  spec floors = awards
  movers = survey.movers
  all = List.filled_by(movers.size, at => Doubt {
    mover: at,
    side: side_of(awards[movers[at].bid]),
  })

  prove every at, mover in movers {
    is_listed(all, at, buyers) == is_on(buyers, mover, exact)
      and is_listed(all, at, sellers) == is_on(sellers, mover, exact)
  } by {
    prove all[at].mover == at
  }

  more_bought = lots_bought - awards.sum(lots => max(lots, 0))
  less_sold = lots_bought - lots_sold - awards.sum() - more_bought
  raise_largest(all, buyers, more_bought, movers, edit share, edit awards)
  raise_largest(all, sellers, less_sold, movers, edit share, edit awards)
  proof near_totals_raise_no_whole_quantity(survey, exact, awards, lots_bought, lots_sold)
}

simd fn round_down(movers: [Mover], edit share: Share, edit awards: [Int]) -> Remainders {
  spec exact = (old share).value()
  proved require movers == share.survey.movers, is_ready(movers, awards)

  claim share.is_like(old share) and keeps_levels(movers, old awards, awards)
  claim every mover in movers { extra(mover, exact, awards) == 0 }
  claim awards.sum() == (old awards).sum() + result.lots
  claim bought(awards) == bought(old awards) + result.lots_bought
  claim are_estimates(result.estimates, movers, exact, share.slack)
  claim are_counts(result.counts, result.estimates)
  claim is_within(result.rest_bought, share.slack + movers.size * rounding_slack, movers, exact)

  var estimates = List.filled(movers.size, Estimate { rest: 0, side: 0 }), counts = [[0; bins]; 2]
  var total = 0, lots_bought = 0, rest_bought = i128(0)
  proof share.slack_covers_the_gaps()
  for at, mover in movers {
    invariant every k, each in movers {
      awards[each.bid] == if k < at { floor_of(each, exact) } else { 0 }
    }

    invariant estimates.size == movers.size and are_counts(counts, estimates[..at])
    invariant is_within(
      rest_bought,
      movers[..at].sum(each => (old share).gap(each)),
      movers[..at],
      exact,
    )

    (lots, rest) = split(mover, edit share)
    proof one_more_estimate(
      movers,
      at,
      exact,
      rest,
      share.gap(mover),
      rest_bought,
      movers[..at].sum(each => (old share).gap(each)),
    )
    side = side_of(lots)
    awards[mover.bid] += lots
    estimates[at] = Estimate { rest: u32(rest), side }
    counts[side][rest / bin_size] += 1
    total += lots
    lots_bought += max(lots, 0)
    rest_bought += if side == buyers { rest } else { 0 }
  }

  Remainders { estimates, counts, lots: total, lots_bought, rest_bought }
}

// Returns a mover's whole lots, rounded down, and an estimate of its remainder.
inline fn split(mover: Mover, edit share: Share) -> (Int, Int) {
  proved require 0 <= share.gap(mover) <= share.slack

  claim share.is_like(old share) and result.0 == floor_of(mover, share.value())
  claim 0 <= result.1 < one and 0 <= result.1 - units_of(mover, share.value()) <= share.gap(mover)

  most = share.most(mover)
  proof bounds_give_floor_and_units(mover, share.value(), most - share.gap(mover), most)
  var lots = most >> fraction_bits, rest = most & (one - 1)
  if rest <= share.slack {
    // The quantity may be below these lots, and then its remainder is all but a whole lot.
    floor = share.floor(mover)
    if floor < lots { (lots, rest) = (floor, one - 1) }
  }

  (lots, rest)
}

// Returns the buyers' remainders, given the awards rounded down.
fn buyers_rests(movers: [Mover], awards: [Int], exact: ProofOnly<Ratio>) -> List<Mover> {
  proved require every mover in movers {
    mover.bid < awards.size and extra(mover, exact, awards) == 0
  }

  claim total_at(result, exact) == rests_on(buyers, movers, exact)

  var rests = List<Mover>()
  for at, mover in movers {
    invariant total_at(rests, exact) == rests_on(buyers, movers[..at], exact)

    lots = awards[mover.bid]
    if side_of(lots) == sellers { continue }

    rest = mover.segment.minus(lots)
    proof mover.segment.minus_takes_off_lots(lots, rest, exact)
    rests.push(Mover(mover.bid, rest))
  }

  rests
}

// The smallest remainder that's rounded up is in the bin that this finds, or within the slack below
// it. So one whose bounds are wholly beyond those is no tie with it.
fn Remainders.cutoff(self, side: Side, missing: Int, slack: Int) -> Cutoff {
  proved require are_counts(@counts, @estimates), slack >= 0
  claim if missing >= 0 { is_cutoff(result, @estimates, side, missing, slack) }

  var bin = bins - 1, count = @counts[side][bin]
  while count < missing {
    invariant 0 <= bin < bins and count == count_from(bin * bin_size, @estimates, side)

    // The bins above this one don't have more than is missing.
    invariant count_from((bin + 1) * bin_size, @estimates, side) <= max(missing, 0)
    decreases bin

    bin -= 1
    proof one_more_bin(@estimates, side, bin)
    count += @counts[side][bin]
  }

  Cutoff { low: bin * bin_size - slack - 1, high: (bin + 1) * bin_size + slack }
}

// Adds a lot to the awards whose remainders are clearly above their side's cutoff. Returns how many
// those are on each side, and the movers that are in doubt.
fn raise_above(
  cutoffs: [Cutoff; 2],
  estimates: [Estimate],
  movers: [Mover],
  edit awards: [Int],
) -> ([Int; 2], List<Doubt>) {
  proved require are_apart(movers, awards.size), estimates.size == movers.size
  proved require every at, mover in movers { estimates[at].side == side_of(awards[mover.bid]) }

  claim keeps_levels(movers, old awards, awards)
  claim every at, mover in movers {
    awards[mover.bid] == (old awards)[mover.bid] + Int(is_above(cutoffs, estimates[at]))
  }

  claim awards.sum() == (old awards).sum() + result.0[buyers] + result.0[sellers]
  claim bought(awards) == bought(old awards) + result.0[buyers]
  claim are_doubts(result.1, cutoffs, estimates, estimates.size)

  var raised = 0, sellers_raised = 0, in_doubt = List<Doubt>()
  for at, Estimate { rest, side } in estimates {
    invariant every k, mover in movers {
      awards[mover.bid] == (old awards)[mover.bid] + Int(k < at and is_above(cutoffs, estimates[k]))
    }

    Cutoff { low, high } = cutoffs[side]
    is_raised = Int(rest > high)
    awards[movers[at].bid] += is_raised
    raised += is_raised
    sellers_raised += is_raised & side
    if (low <= rest) & (rest <= high) { in_doubt.push(Doubt { mover: at, side }) }
  }

  ([raised - sellers_raised, sellers_raised], in_doubt)
}

// Adds a lot to the awards with the `count` largest of one side's remainders that are in doubt.
fn raise_largest(
  in_doubt: [Doubt],
  side: Side,
  count: Int,
  movers: [Mover],
  edit share: Share,
  edit awards: [Int],
) {
  spec exact = (old share).value()
  proved require are_apart(movers, awards.size), is_in_order(in_doubt, movers.size)
  proved require every at, mover in movers {
    if is_listed(in_doubt, at, side) {
      extra(mover, exact, awards) == 0 and side_of(awards[mover.bid]) == side
    }
  }

  claim share.is_like(old share) and keeps_levels(movers, old awards, awards)
  claim every at, mover in movers {
    0 <= awards[mover.bid] - (old awards)[mover.bid] <= Int(is_listed(in_doubt, at, side))
  }

  claim every i, a in movers {
    every j, b in movers {
      if is_listed(in_doubt, i, side) and is_listed(in_doubt, j, side) {
        is_fair_to(side, a, b, exact, awards)
      }
    }
  }

  claim awards.sum() == (old awards).sum() + count
  claim bought(awards) == bought(old awards) + if side == buyers { count } else { 0 }

  if count == 0 { return }

  remainders = remainders_in_doubt(in_doubt, side, movers, share, awards)

  // This only proposes the last one to raise, since `select_nth` has no claim about its order.
  var order = List.filled_by(remainders.size, at => at)
  sorted.select_nth(
    edit order,
    count - 1,
    (a, b) => goes_first(remainders[a], remainders[b], side, edit share),
  )
  raised = raise_down_to(remainders[order[count - 1]], remainders, side, edit share, edit awards)
  if raised != count { panic("the selection finds the remainder of that rank") }
}

inline fn remainders_in_doubt(
  in_doubt: [Doubt],
  side: Side,
  movers: [Mover],
  share: Share,
  awards: [Int],
) -> List<Remainder> {
  proved require are_apart(movers, awards.size), is_in_order(in_doubt, movers.size)
  proved require every at, mover in movers {
    if is_listed(in_doubt, at, side) { extra(mover, share.value(), awards) == 0 }
  }

  claim are_remainders(result, in_doubt, side, movers, share.value())

  var remainders = List<Remainder>()
  remainders.reserve_exact(in_doubt.size)
  for at, doubt in in_doubt {
    invariant are_remainders(remainders, in_doubt[..at], side, movers, share.value())

    if doubt.side != side { continue }

    mover = movers[doubt.mover]
    rest = share.quantity(mover).minus(awards[mover.bid])
    prove is_listed(in_doubt, doubt.mover, side)
    proof mover.segment.minus_takes_off_lots(awards[mover.bid], rest.segment, share.value())
    prove rest.is_held(share.value())
    remainders.push(Remainder { bid: mover.bid, rest, mover: proof_only(doubt.mover) })
  }

  remainders
}

inline fn goes_first(a: Remainder, b: Remainder, side: Side, edit share: Share) -> Bool {
  spec exact = (old share).value()
  claim share.is_like(old share)
  claim if a.rest.is_held(exact) and b.rest.is_held(exact) {
    result == outranks(side, a.bid, a.rest.segment.at(exact), b.bid, b.rest.segment.at(exact))
  }

  order = share.compare(a.rest, b.rest)

  // In a tie, the earlier bid trades more.
  if order != 0 { order > 0 } else if side == buyers { a.bid < b.bid } else { a.bid > b.bid }
}

// Adds a lot for `last` and each remainder that goes before it, and returns how many those are.
inline fn raise_down_to(
  last: Remainder,
  remainders: [Remainder],
  side: Side,
  edit share: Share,
  edit awards: [Int],
) -> Int {
  spec exact = (old share).value()
  proved require have_different_bids(remainders), last.rest.is_held(exact)
  proved require every each in remainders {
    each.rest.is_held(exact) and each.bid < awards.size and side_of(awards[each.bid]) == side
  }

  claim share.is_like(old share) and changes_only(remainders, old awards, awards)
  claim every each in remainders {
    awards[each.bid] == (old awards)[each.bid] + Int(reaches(each, last, side, exact))
  }

  claim awards.sum() == (old awards).sum() + result
  claim bought(awards) == bought(old awards) + if side == buyers { result } else { 0 }

  var raised = 0
  for done, remainder in remainders {
    invariant every at, each in remainders {
      awards[each.bid]
        == (old awards)[each.bid] + Int(at < done and reaches(each, last, side, exact))
    }

    if goes_first(last, remainder, side, edit share) { continue }

    awards[remainder.bid] += 1
    raised += 1
  }

  raised
}
