// A zone's exact quantities, and what it means to round them. None of this is built.

part proofs/spot, proofs/range

import ../awards {
  are_rounded_at, bought_at, exactly_bought, extra, floor_of, is_fair_to, rest_of, sold_at,
}
import ../bid { Bid }
import ../curve { accepts, wanted }
import ../grains { Ratio, is_within_a_lot, lot_at }
import ../mover { Mover, total_at }
import ../place { phases }
import ../range { Range }
import ../search { Crossing }
import ../survey { Survey, movers_for, movers_make_the_difference }

// A share of the way from a place to the next. All of a zone's bids trade at one spot.
pub spec data Spot { place: Int, share: Ratio }

// A bid's signed quantity there, in the units of `lot_at`.
pub spec fn Spot.quantity(self, bid: Bid) -> Int {
  opaque

  wanted(bid.curve(), @place) * (@share.bottom - @share.top)
    + wanted(bid.curve(), @place + 1) * @share.top
}

pub spec fn Spot.bought(self, bids: [Bid]) -> Int { bids.sum(bid => max(@quantity(bid), 0)) }
pub spec fn Spot.sold(self, bids: [Bid]) -> Int { bids.sum(bid => max(-@quantity(bid), 0)) }

// Whether the bids sell this many lots more than they buy.
pub spec fn Spot.has_surplus(self, bids: [Bid], surplus: Ratio) -> Bool {
  opaque

  surplus.is_same_as(Ratio { top: @sold(bids) - @bought(bids), bottom: lot_at(@share) })
}

// Whether the bid accepts its quantity at this price.
pub spec fn Spot.suits(self, bid: Bid, price: Ratio) -> Bool {
  opaque

  accepts(bid.curve(), price, Ratio { top: @quantity(bid), bottom: @share.bottom })
}

// Whether the totals are those of the awards, each total and award is less than a lot from its
// exact value, and on each side it's the largest remainders that are rounded away from zero.
pub spec fn Spot.rounds_to(self, bids: [Bid], bought: Int, sold: Int, awards: [Int]) -> Bool {
  opaque

  claim if result { awards.size == bids.size and awards.sum() == bought - sold }

  awards.size == bids.size
    and bought == awards.sum(lots => max(lots, 0))
    and awards.sum() == bought - sold
    and is_within_a_lot(bought, @bought(bids), @share)
    and is_within_a_lot(sold, @sold(bids), @share)
    and (every at, bid in bids { is_within_a_lot(awards[at], @quantity(bid), @share) })
    and every up in 0..bids.size {
      every down in 0..bids.size { @is_in_turn(bids, awards, up, down) }
    }
}

// If two bids are on one side, and one is rounded up and the other down, the first had the larger
// remainder. If they tied, the earlier bid is the one that trades more.
spec fn Spot.is_in_turn(self, bids: [Bid], awards: [Int], up: Int, down: Int) -> Bool {
  require 0 <= up < bids.size, 0 <= down < bids.size, awards.size == bids.size

  gained = awards[up] * lot_at(@share) - @quantity(bids[up])
  lost = @quantity(bids[down]) - awards[down] * lot_at(@share)
  buys = @quantity(bids[up]) > 0
  if gained <= 0 or lost <= 0 or buys != (@quantity(bids[down]) > 0) { return true }

  remainder = lot_at(@share) - gained
  remainder > lost or remainder == lost and if buys { up < down } else { down < up }
}
