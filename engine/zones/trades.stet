// One zone's bids at their area's crossing, and their awards.

part proofs/trades

import ../awards { are_floors, bought_at, extra, floor_of, keeps_levels, raise_to, sold_at }
import ../bid { Bid }
import ../grains { Ratio, is_within_a_lot, lot_at }
import ../long_segment { LongSegment }
import ../mover { Mover, total_at }
import ../place { Place }
import ../share { Share }
import ../survey { Survey }
import ./spot { Spot }

// `floors` has each bid's signed lots, rounded down. `buying` is the exact sum of the bids that
// buy, and `selling`, which is negative, of those that sell.
pub type Trades {
  survey: Survey,
  floors: List<Int>,
  pub readonly buying: LongSegment,
  pub readonly selling: LongSegment,
}

pub spec fn Trades.is_of(self, bids: [Bid], spot: Spot) -> Bool {
  opaque

  claim if result {
    @buying.is_at(spot.share, spot.bought(bids)) and @selling.is_at(spot.share, -spot.sold(bids))
  }

  spot.is_at(@survey, bids)
    and are_floors(@survey, spot.share, @floors)
    and @buying.is_at(spot.share, spot.bought(bids))
    and @selling.is_at(spot.share, -spot.sold(bids))
}

pub fn Trades.new(bids: [Bid], place: Place, edit share: Share) -> Trades {
  spec here = Spot { place: place.index, share: (old share).value() }
  claim share.is_like(old share) and result.is_of(bids, here)

  survey = Survey.of(bids, place)
  proof awards.no_bid_has_two_movers(survey.movers, bids.size)
  floors = round_down(survey, edit share)
  (buying, selling) = add_up_sides(survey, floors, proof_only(here.share))
  proof spot.a_survey_has_the_totals(here, survey, bids)
  Trades { survey, floors, buying, selling }
}

// A bid buys if its lots, rounded down, aren't negative.
fn add_up_sides(
  survey: Survey,
  floors: [Int],
  share: ProofOnly<Ratio>,
) -> (LongSegment, LongSegment) {
  proved require share.bottom > 0, are_floors(survey, share, floors)
  proved require survey.level_excess == survey.levels.sum()
  proved require survey.level_bought == awards.bought(survey.levels)

  claim result.0.is_at(share, bought_at(survey, share))
  claim result.1.is_at(share, -sold_at(survey, share))

  buyers = survey.movers.filter(mover => floors[mover.bid] >= 0)
  sellers = survey.movers.filter(mover => floors[mover.bid] < 0)
  proof the_floors_tell_the_sides(survey.movers, share, floors, buyers, sellers)
  level_selling = survey.level_excess - survey.level_bought
  (add_up(buyers, survey.level_bought, share), add_up(sellers, level_selling, share))
}

fn add_up(movers: [Mover], lots: Int, share: ProofOnly<Ratio>) -> LongSegment {
  claim result.is_at(share, lots * lot_at(share) + total_at(movers, share))

  proof mover.the_total_is_on_a_segment(movers, share)
  LongSegment.sum(movers, lots)
}

fn round_down(survey: Survey, edit share: Share) -> List<Int> {
  spec exact = (old share).value()
  proved require awards.is_ready(survey.movers, survey.levels)

  claim share.is_like(old share) and are_floors(survey, exact, result)

  var floors = copy survey.levels
  for at, mover in survey.movers {
    invariant every k, each in survey.movers {
      k >= at or floors[each.bid] == floor_of(each, exact)
    }

    floors[mover.bid] = share.floor(mover)
  }

  floors
}

// Returns awards with these totals.
pub fn Trades.awards(
  self,
  bought: Int,
  sold: Int,
  edit share: Share,
  bids: ProofOnly<List<Bid>>,
  here: ProofOnly<Spot>,
) -> List<Int> {
  proved require @is_of(bids, here), here.share == share.value()
  proved require is_within_a_lot(bought, here.bought(bids), here.share),
    is_within_a_lot(sold, here.sold(bids), here.share)

  claim share.is_like(old share) and here.rounds_to(bids, bought, sold, result)

  var lots = copy @floors
  proof spot.a_survey_has_the_totals(here, @survey, bids)
  raise_to(bought, sold, @survey, edit share, edit lots)
  proof spot.rounding_the_movers_rounds_the_zone(here, @survey, bids, bought, sold, lots)
  lots
}
