// Why any totals that are less than a lot from the exact ones can be met.

part of awards

// The exact lots that a survey's bids buy, and that they sell, at any share of the way.
pub spec fn bought_at(survey: Survey, share: Ratio) -> Int {
  bought(survey.levels) * lot_at(share) + exactly_bought(survey.movers, share)
}

pub spec fn sold_at(survey: Survey, share: Ratio) -> Int {
  bought_at(survey, share) - survey.levels.sum() * lot_at(share) - total_at(survey.movers, share)
}

pub spec fn are_floors(survey: Survey, share: Ratio, awards: [Int]) -> Bool {
  is_ready(survey.movers, survey.levels)
    and keeps_levels(survey.movers, survey.levels, awards)
    and every mover in survey.movers { extra(mover, share, awards) == 0 }
}

pub spec fn are_rounded_at(survey: Survey, share: Ratio, awards: [Int]) -> Bool {
  keeps_levels(survey.movers, survey.levels, awards)
    and is_fair(buyers, survey.movers, share, awards)
    and is_fair(sellers, survey.movers, share, awards)
    and every mover in survey.movers {
      0 <= extra(mover, share, awards) <= min(1, rest_of(mover, share))
    }
}

proof fn near_totals_raise_no_whole_quantity(
  survey: Survey,
  share: Ratio,
  awards: [Int],
  lots_bought: Int,
  lots_sold: Int,
) {
  movers = survey.movers

  require share.bottom > 0,
    is_ready(movers, survey.levels),
    keeps_levels(movers, survey.levels, awards)
  require is_fair(buyers, movers, share, awards), is_fair(sellers, movers, share, awards)
  require every mover in movers { 0 <= extra(mover, share, awards) <= 1 }
  require bought(awards) == lots_bought, awards.sum() == lots_bought - lots_sold
  require is_within_a_lot(lots_bought, bought_at(survey, share), share)
  require is_within_a_lot(lots_sold, sold_at(survey, share), share)

  claim are_rounded_at(survey, share, awards)

  awards_add_up(movers, share, survey.levels, awards)
  quantities_add_up(movers, share)
  no_whole_quantity_is_raised(buyers, movers, share, awards)
  no_whole_quantity_is_raised(sellers, movers, share, awards)
}
