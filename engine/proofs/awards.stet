// What the steps of the rounding claim, and why the claims follow from one another.

part of awards

pub spec fn bought(awards: [Int]) -> Int { awards.sum(lots => max(lots, 0)) }

pub spec fn exactly_bought(movers: [Mover], share: Ratio) -> Int {
  movers.sum(mover => max(mover.segment.at(share), 0))
}

// Whether each mover has an award of its own.
pub spec fn are_apart(movers: [Mover], bids: Int) -> Bool {
  every j, mover in movers {
    mover.bid < bids and every i in 0..j { movers[i].bid != mover.bid }
  }
}

pub spec fn is_ready(movers: [Mover], levels: [Int]) -> Bool {
  are_apart(movers, levels.size) and every mover in movers { levels[mover.bid] == 0 }
}

pub spec fn keeps_levels(movers: [Mover], before: [Int], after: [Int]) -> Bool {
  after.size == before.size and every bid, lots in after {
    lots == before[bid] or any mover in movers { mover.bid == bid }
  }
}

// A mover's exact quantity is these whole lots and this rest.
pub spec fn floor_of(mover: Mover, share: Ratio) -> Int {
  opaque

  claim if share.bottom > 0 {
    result * lot_at(share) <= mover.segment.at(share) < (result + 1) * lot_at(share)
  }

  mover.segment.at(share).floor_div(max(lot_at(share), 1))
}

pub spec fn rest_of(mover: Mover, share: Ratio) -> Int {
  mover.segment.at(share) - floor_of(mover, share) * lot_at(share)
}

// The rest in the units of bounds, rounded down.
spec fn units_of(mover: Mover, share: Ratio) -> Int {
  opaque

  claim if share.bottom > 0 {
    result * lot_at(share) <= rest_of(mover, share) * one < (result + 1) * lot_at(share)
  }

  (rest_of(mover, share) * one).floor_div(max(lot_at(share), 1))
}

spec fn is_on(side: Int, mover: Mover, share: Ratio) -> Bool {
  side == Int(floor_of(mover, share) < 0)
}

spec fn rests_on(side: Int, movers: [Mover], share: Ratio) -> Int {
  movers.sum(mover => if is_on(side, mover, share) { rest_of(mover, share) } else { 0 })
}

// The lots that a mover is awarded beyond its floor.
pub spec fn extra(mover: Mover, share: Ratio, awards: [Int]) -> Int {
  (awards.get(mover.bid) else 0) - floor_of(mover, share)
}

spec fn is_estimate(estimate: Estimate, mover: Mover, share: Ratio, slack: Int) -> Bool {
  is_on(estimate.side, mover, share) and 0 <= estimate.rest - units_of(mover, share) <= slack
}

spec fn are_estimates(estimates: [Estimate], movers: [Mover], share: Ratio, slack: Int) -> Bool {
  estimates.size == movers.size
    and every at, mover in movers { is_estimate(estimates[at], mover, share, slack) }
}

// Whether the sum of the buyers' estimates is at most `slack` too high, and a unit each too low.
spec fn is_within(sum: Int, slack: Int, movers: [Mover], share: Ratio) -> Bool {
  (sum - slack) * lot_at(share)
    <= rests_on(buyers, movers, share) * one
    <= (sum + movers.size) * lot_at(share)
}

spec fn is_above(cutoffs: [Cutoff; 2], estimate: Estimate) -> Bool {
  estimate.rest > cutoffs[estimate.side].high
}

spec fn is_in_doubt(cutoffs: [Cutoff; 2], estimate: Estimate) -> Bool {
  cutoffs[estimate.side].low <= estimate.rest <= cutoffs[estimate.side].high
}

spec fn is_listed(in_doubt: [Doubt], mover: Int, side: Int) -> Bool {
  any doubt in in_doubt { doubt.mover == mover and doubt.side == side }
}

spec fn is_in_order(in_doubt: [Doubt], count: Int) -> Bool {
  every j, doubt in in_doubt {
    doubt.mover < count and every i in 0..j { in_doubt[i].mover < doubt.mover }
  }
}

// Whether these are just the ones in doubt among the first `count` estimates.
spec fn are_doubts(
  in_doubt: [Doubt],
  cutoffs: [Cutoff; 2],
  estimates: [Estimate],
  count: Int,
) -> Bool {
  count <= estimates.size
    and is_in_order(in_doubt, count)
    and (every doubt in in_doubt {
      is_in_doubt(cutoffs, estimates[doubt.mover]) and doubt.side == estimates[doubt.mover].side
    })
    and every at in 0..count {
      if is_in_doubt(cutoffs, estimates[at]) { is_listed(in_doubt, at, estimates[at].side) }
    }
}

spec fn have_different_bids(remainders: [Remainder]) -> Bool {
  every j, remainder in remainders {
    every i in 0..j { remainders[i].bid != remainder.bid }
  }
}

spec fn is_remainder(remainder: Remainder, movers: [Mover], share: Ratio) -> Bool {
  mover = movers.get(remainder.mover) else return false
  remainder.bid == mover.bid
    and remainder.rest.is_held(share)
    and remainder.rest.segment.at(share) == rest_of(mover, share)
}

// Whether there's one for each of a side's movers that are in doubt.
spec fn are_remainders(
  remainders: [Remainder],
  in_doubt: [Doubt],
  side: Int,
  movers: [Mover],
  share: Ratio,
) -> Bool {
  have_different_bids(remainders)
    and (every each in remainders {
      is_remainder(each, movers, share) and is_listed(in_doubt, each.mover, side)
    })
    and every doubt in in_doubt {
      doubt.side != side or any each in remainders { each.mover == doubt.mover }
    }
}

spec fn changes_only(remainders: [Remainder], before: [Int], after: [Int]) -> Bool {
  after.size == before.size and every bid, lots in after {
    lots == before[bid] or any each in remainders { each.bid == bid }
  }
}

// Whether a bid with this rest is rounded up sooner than another on its side.
pub spec fn outranks(side: Int, bid: Int, rest: Int, other: Int, other_rest: Int) -> Bool {
  rest > other_rest or rest == other_rest and if side == buyers { bid < other } else { bid > other }
}

spec fn reaches(remainder: Remainder, last: Remainder, side: Int, share: Ratio) -> Bool {
  not outranks(
    side,
    last.bid,
    last.rest.segment.at(share),
    remainder.bid,
    remainder.rest.segment.at(share),
  )
}

// Whether `a` is only rounded up without `b` if it outranks it.
pub spec fn is_fair_to(side: Int, a: Mover, b: Mover, share: Ratio, awards: [Int]) -> Bool {
  extra(a, share, awards) <= extra(b, share, awards)
    or outranks(side, a.bid, rest_of(a, share), b.bid, rest_of(b, share))
}

proof fn bounds_give_floor_and_units(mover: Mover, share: Ratio, low: Int, high: Int) {
  require share.bottom > 0,
    low * lot_at(share) <= mover.segment.at(share) * one <= high * lot_at(share)

  units = floor_of(mover, share) * one + units_of(mover, share)
  claim low <= units <= high and 0 <= units_of(mover, share) < one
}

proof fn one_more_estimate(
  movers: [Mover],
  at: Int,
  share: Ratio,
  rest: Int,
  gap: Int,
  sum: Int,
  slack: Int,
) {
  require share.bottom > 0, 0 <= at < movers.size, is_within(sum, slack, movers[..at], share)
  require 0 <= rest - units_of(movers[at], share) <= gap

  added = if is_on(buyers, movers[at], share) { rest } else { 0 }
  claim is_within(sum + added, slack + gap, movers[..at + 1], share)

  scaling_keeps_order(rest - gap, units_of(movers[at], share), lot_at(share))
}

proof fn floors_and_rests_add_up(movers: [Mover], share: Ratio, levels: [Int], floors: [Int]) {
  require share.bottom > 0, is_ready(movers, levels), keeps_levels(movers, levels, floors)
  require every mover in movers { extra(mover, share, floors) == 0 }

  claim exactly_bought(movers, share)
    == (bought(floors) - bought(levels)) * lot_at(share) + rests_on(buyers, movers, share)

  // A project that imports the package needs this step, though this one doesn't.
  prove bought(floors) - bought(levels) == movers.sum(mover => max(floor_of(mover, share), 0)) by {
    prove extras_on(buyers, movers, share, floors) == 0
    awards_add_up(movers, share, levels, floors)
  }

  quantities_add_up(movers, share)
}

spec fn extras_on(side: Int, movers: [Mover], share: Ratio, awards: [Int]) -> Int {
  movers.sum(mover => if is_on(side, mover, share) { extra(mover, share, awards) } else { 0 })
}

proof fn awards_add_up(movers: [Mover], share: Ratio, levels: [Int], awards: [Int]) {
  require is_ready(movers, levels), keeps_levels(movers, levels, awards)
  require every mover in movers { 0 <= extra(mover, share, awards) <= 1 }

  (more_bought, less_sold) =
    (extras_on(buyers, movers, share, awards), extras_on(sellers, movers, share, awards))
  claim awards.sum()
    == levels.sum() + movers.sum(mover => floor_of(mover, share)) + more_bought + less_sold
  claim bought(awards)
    == bought(levels) + movers.sum(mover => max(floor_of(mover, share), 0)) + more_bought

  no_bid_has_two_movers(movers, levels.size)
  movers_make_the_difference(
    movers,
    levels,
    awards,
    mover => floor_of(mover, share) + extra(mover, share, awards),
  )
  movers_make_the_difference(
    movers,
    levels.map(lots => max(lots, 0)),
    awards.map(lots => max(lots, 0)),
    mover => max(floor_of(mover, share) + extra(mover, share, awards), 0),
  )
}

pub proof fn no_bid_has_two_movers(movers: [Mover], bids: Int) {
  require every mover in movers { mover.bid < bids }

  claim are_apart(movers, bids) == every bid in 0..bids { movers_for(movers, bid) <= 1 }

  if movers.last() is some(last) {
    rest = movers[..movers.size - 1]
    no_bid_has_two_movers(rest, bids)

    prove (movers_for(rest, last.bid) == 0) == every mover in rest { mover.bid != last.bid }
  }
}

proof fn quantities_add_up(movers: [Mover], share: Ratio) {
  require share.bottom > 0

  (rest_bought, rest_sold) = (rests_on(buyers, movers, share), rests_on(sellers, movers, share))
  claim total_at(movers, share)
    == movers.sum(mover => floor_of(mover, share)) * lot_at(share) + rest_bought + rest_sold
  claim exactly_bought(movers, share)
    == movers.sum(mover => max(floor_of(mover, share), 0)) * lot_at(share) + rest_bought

  if movers.last() is some(last) {
    quantities_add_up(movers[..movers.size - 1], share)
    scaling_keeps_order(floor_of(last, share), 0, lot_at(share))
  }
}
