// Why comparing estimates with a cutoff raises just the largest remainders.

part of awards

// Whether the movers on a side that are rounded up all outrank those that aren't.
pub spec fn is_fair(side: Int, movers: [Mover], share: Ratio, awards: [Int]) -> Bool {
  opaque

  every a in movers {
    every b in movers {
      if is_on(side, a, share) and is_on(side, b, share) { is_fair_to(side, a, b, share, awards) }
    }
  }
}

spec fn count_in(bin: Int, estimates: [Estimate], side: Int) -> Int {
  estimates.count(estimate => estimate.side == side and estimate.rest / bin_size == bin)
}

spec fn count_from(least: Int, estimates: [Estimate], side: Int) -> Int {
  estimates.count(estimate => estimate.side == side and estimate.rest >= least)
}

spec fn are_counts(counts: [[Int; bins]; 2], estimates: [Estimate]) -> Bool {
  every side in 0..2 {
    every bin in 0..bins { counts[side][bin] == count_in(bin, estimates, side) }
  }
}

// No more than `missing` estimates could tie with one that's above the cutoff, and at least that
// many are clear of any that's below it.
spec fn is_cutoff(
  cutoff: Cutoff,
  estimates: [Estimate],
  side: Int,
  missing: Int,
  slack: Int,
) -> Bool {
  cutoff.low <= cutoff.high
    and count_from(cutoff.high - slack, estimates, side) <= missing
    and count_from(cutoff.low + slack + 1, estimates, side) >= missing
}

proof fn one_more_bin(estimates: [Estimate], side: Int, bin: Int) {
  claim count_from(bin * bin_size, estimates, side)
    == count_from((bin + 1) * bin_size, estimates, side) + count_in(bin, estimates, side)
  claim count_from(one, estimates, side) == 0
}

// Whether a side's awards go by the cutoff, and by exact comparisons where that leaves a doubt.
spec fn follows_cutoff(
  side: Side,
  movers: [Mover],
  share: Ratio,
  awards: [Int],
  estimates: [Estimate],
  cutoffs: [Cutoff; 2],
  slack: Int,
) -> Bool {
  share.bottom > 0
    and are_estimates(estimates, movers, share, slack)
    and is_cutoff(cutoffs[side], estimates, side, extras_on(side, movers, share, awards), slack)
    and every i, a in movers {
      if not is_on(side, a, share) {
        true
      } else if not is_in_doubt(cutoffs, estimates[i]) {
        extra(a, share, awards) == Int(is_above(cutoffs, estimates[i]))
      } else {
        0 <= extra(a, share, awards) <= 1 and every j, b in movers {
          if is_on(side, b, share) and is_in_doubt(cutoffs, estimates[j]) {
            is_fair_to(side, a, b, share, awards)
          }
        }
      }
    }
}

proof fn the_largest_are_raised(
  side: Side,
  movers: [Mover],
  share: Ratio,
  awards: [Int],
  estimates: [Estimate],
  cutoffs: [Cutoff; 2],
  slack: Int,
) {
  require follows_cutoff(side, movers, share, awards, estimates, cutoffs, slack)

  claim is_fair(side, movers, share, awards)

  prove every i, a in movers {
    every j, b in movers {
      if is_on(side, a, share) and is_on(side, b, share) { is_fair_to(side, a, b, share, awards) }
    }
  } by {
    a_pair_is_treated_fairly(side, movers, share, awards, estimates, cutoffs, slack, i, j)
  }
}

// If `a` were raised and `b`, with as large a rest, weren't, then one of the cutoff's counts would
// be off.
proof fn a_pair_is_treated_fairly(
  side: Side,
  movers: [Mover],
  share: Ratio,
  awards: [Int],
  estimates: [Estimate],
  cutoffs: [Cutoff; 2],
  slack: Int,
  i: Int,
  j: Int,
) {
  require follows_cutoff(side, movers, share, awards, estimates, cutoffs, slack)
  require 0 <= i < movers.size, 0 <= j < movers.size

  (a, b) = (movers[i], movers[j])
  claim if is_on(side, a, share) and is_on(side, b, share) { is_fair_to(side, a, b, share, awards) }

  if not is_on(side, a, share)
      or not is_on(side, b, share)
      or is_fair_to(side, a, b, share, awards) {
    return
  }

  prove every other in movers {
    if rest_of(other, share) <= rest_of(b, share) { units_of(other, share) <= units_of(b, share) }
  }

  least = if is_above(cutoffs, estimates[i]) {
    cutoffs[side].high - slack
  } else {
    cutoffs[side].low + slack + 1
  }

  raised =
    movers.map(mover => if is_on(side, mover, share) { extra(mover, share, awards) } else { 0 })
  counted = estimates.map(estimate => Int(estimate.side == side and estimate.rest >= least))
  if is_above(cutoffs, estimates[i]) {
    a_gap_shows_in_the_sum(raised, counted, j)
  } else {
    a_gap_shows_in_the_sum(counted, raised, i)
  }
}

proof fn a_gap_shows_in_the_sum(lower: [Int], higher: [Int], at: Int) {
  require lower.size == higher.size,
    0 <= at < lower.size,
    every k, low in lower { low <= higher[k] }

  claim higher.sum() - lower.sum() >= higher[at] - lower[at]
}

// A rest of zero comes last, and a side doesn't have enough lots to give to get that far.
proof fn no_whole_quantity_is_raised(side: Int, movers: [Mover], share: Ratio, awards: [Int]) {
  require share.bottom > 0, is_fair(side, movers, share, awards)
  require every mover in movers { 0 <= extra(mover, share, awards) <= 1 }
  require (extras_on(side, movers, share, awards) - 1) * lot_at(share)
    < rests_on(side, movers, share)

  claim every mover in movers {
    if is_on(side, mover, share) { extra(mover, share, awards) <= rest_of(mover, share) }
  }

  rests = movers.map(mover => if is_on(side, mover, share) { rest_of(mover, share) } else { 0 })
  given = movers.map(
    mover => lot_at(share) * if is_on(side, mover, share) { extra(mover, share, awards) } else { 0 }
  )
  prove every at, mover in movers {
    if is_on(side, mover, share) { extra(mover, share, awards) <= rest_of(mover, share) }
  } by {
    a_gap_shows_in_the_sum(rests, given, at)
  }
}

proof fn the_rests_make_whole_lots(survey: Survey, lots: Int) {
  (movers, share) = (survey.movers, survey.share())

  require share.bottom > 0,
    survey.level_excess + movers.sum(mover => floor_of(mover, share)) + lots == 0

  claim rests_on(buyers, movers, share) + rests_on(sellers, movers, share) == lots * lot_at(share)

  quantities_add_up(movers, share)
  the_total_is_on_a_segment(movers, share)
}
