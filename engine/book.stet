// Clears a single book, as far as the choice of a price.

import ./auction { exact_lot, exact_volume }
import ./awards { award, no_bid_has_two_movers }
import ./bid { Bid }
import ./curve { has_a_buyer, has_a_seller }
import ./grains { is_rounding_of }
import ./place { highest }
import ./range { Range }
import ./search { ClearError }
import ./share { Share }

// The prices that balance, and the whole lots, which are the same at all of them.
pub data Cleared { range: Range, volume: Int, awards: List<Int> }

pub spec fn Cleared.has_the_lots_of(self, bids: [Bid]) -> Bool {
  @awards.sum() == 0
    and @volume == @awards.sum(lots => max(lots, 0))
    and is_rounding_of(@volume, exact_volume(bids), exact_lot(bids))
    and auction.are_within_a_lot(bids, @awards)
    and auction.favor_large_remainders(bids, @awards)
}

pub fn clear(bids: [Bid]) -> Cleared fails ClearError {
  claim succeeds == (has_a_buyer(bids) and has_a_seller(bids))
  claim (fails :no_buyers) == not has_a_buyer(bids)
  claim if succeeds {
    auction.is_the_range(result.range, bids) and result.has_the_lots_of(bids)
  }

  var found = search.find_crossing(bids)
  proof search.every_bid_is_level_in_the_range(found, bids, 0)
  spec survey = found.survey
  proof no_bid_has_two_movers(survey.movers, bids.size)
  var awards = found.survey.levels.take()
  var share = Share(found.survey)
  volume = award(found.survey, edit share, edit awards)
  proof {
    auction.a_survey_has_the_exact_volume(survey, bids)
    auction.rounding_the_movers_rounds_the_bids(survey, bids, awards)
    auction.there_is_one_last_place(0, bids, survey.place.index, highest)
  }

  Cleared { range: found.range(edit share), volume, awards }
}
