// One zone's bids at their area's crossing, and their awards.

import ../awards { raise_to }
import ../bid { Bid }
import ../long_line { LongLine }
import ../place { Place }
import ../share { Share }
import ../survey { Survey }

// `floors` has each bid's signed lots, rounded down.
pub type Trades { survey: Survey, floors: List<Int> }

pub fn Trades.new(bids: [Bid], place: Place, edit share: Share) -> Trades {
  survey = Survey.of(bids, place)
  var floors = copy survey.levels
  for mover in survey.movers { floors[mover.bid] = share.floor(mover) }
  Trades { survey, floors }
}

// Returns the exact sum of the bids that buy.
pub fn Trades.buying(self) -> LongLine {
  LongLine.sum(@survey.movers.filter(mover => @floors[mover.bid] >= 0), @survey.level_bought)
}

// Returns the exact sum of those that sell, which is negative.
pub fn Trades.selling(self) -> LongLine {
  level = @survey.level_excess - @survey.level_bought
  LongLine.sum(@survey.movers.filter(mover => @floors[mover.bid] < 0), level)
}

// Returns awards with these totals, each of which has to be less than a lot from the exact one.
pub fn Trades.awards(self, bought: Int, sold: Int, edit share: Share) -> List<Int> {
  var awards = copy @floors
  raise_to(bought, sold, @survey.movers, edit share, edit awards)
  awards
}
