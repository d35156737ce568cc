// Why what's proved of a survey's movers and levels is true of a zone's bids.

part of spot

pub spec fn Spot.is_at(self, survey: Survey, bids: [Bid]) -> Bool {
  survey.is_of(bids, 0) and survey.place.index == @place and @share.bottom > 0
}

proof fn a_survey_has_the_quantities(spot: Spot, survey: Survey, bids: [Bid]) {
  require spot.is_at(survey, bids)

  claim every mover in survey.movers {
    mover.bid < bids.size
      and survey.levels[mover.bid] == 0
      and mover.segment.at(spot.share) == spot.quantity(bids[mover.bid])
  }

  claim survey.levels.size == bids.size and every at, bid in bids {
    movers_for(survey.movers, at) == 1
      or movers_for(survey.movers, at) == 0
        and survey.levels[at] * lot_at(spot.share) == spot.quantity(bid)
  }
}

pub proof fn a_survey_has_the_totals(spot: Spot, survey: Survey, bids: [Bid]) {
  require spot.is_at(survey, bids)

  claim spot.bought(bids) == bought_at(survey, spot.share)
  claim spot.sold(bids) == sold_at(survey, spot.share)

  a_survey_has_the_quantities(spot, survey, bids)
  (share, movers) = (spot.share, survey.movers)
  buying = survey.levels.map(lots => max(lots, 0) * lot_at(share))
  prove buying.sum() == survey.levels.sum(lots => max(lots, 0)) * lot_at(share)
  movers_make_the_difference(
    movers,
    buying,
    bids.map(bid => max(spot.quantity(bid), 0)),
    mover => max(mover.segment.at(share), 0),
  )

  level = survey.levels.map(lots => lots * lot_at(share))
  movers_make_the_difference(
    movers,
    level,
    bids.map(bid => spot.quantity(bid)),
    mover => mover.segment.at(share),
  )
  prove spot.bought(bids) - spot.sold(bids) == bids.sum(bid => spot.quantity(bid))
}

pub proof fn rounding_the_movers_rounds_the_zone(
  spot: Spot,
  survey: Survey,
  bids: [Bid],
  bought: Int,
  sold: Int,
  awards: [Int],
) {
  require spot.is_at(survey, bids), are_rounded_at(survey, spot.share, awards)
  require bought == awards.sum(lots => max(lots, 0)), awards.sum() == bought - sold
  require is_within_a_lot(bought, spot.bought(bids), spot.share),
    is_within_a_lot(sold, spot.sold(bids), spot.share)

  claim spot.rounds_to(bids, bought, sold, awards)

  a_survey_has_the_quantities(spot, survey, bids)
  (share, movers) = (spot.share, survey.movers)
  prove every at in 0..bids.size {
    awards[at] * lot_at(share) == spot.quantity(bids[at]) or any mover in movers { mover.bid == at }
  }

  prove every a in movers {
    every b in movers { spot.is_in_turn(bids, awards, a.bid, b.bid) }
  } by {
    a_fair_pair_is_in_turn(spot, bids, awards, a, b)
  }
}

proof fn a_fair_pair_is_in_turn(spot: Spot, bids: [Bid], awards: [Int], a: Mover, b: Mover) {
  (share, side) = (spot.share, Int(floor_of(a, spot.share) < 0))

  require share.bottom > 0, awards.size == bids.size
  require a.bid < bids.size, a.segment.at(share) == spot.quantity(bids[a.bid])
  require b.bid < bids.size, b.segment.at(share) == spot.quantity(bids[b.bid])
  require 0 <= extra(a, share, awards) <= min(1, rest_of(a, share))
  require 0 <= extra(b, share, awards) <= 1
  require if side == Int(floor_of(b, share) < 0) { is_fair_to(side, a, b, share, awards) }

  claim spot.is_in_turn(bids, awards, a.bid, b.bid)
}
