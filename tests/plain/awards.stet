// Rounds the exact quantities to whole lots, by the largest remainder on each side.

import sorted

import ./line { Line }
import ./share { Quantity, Share }

// The bids on one side: their lots rounded down, and the remainders of those that have one.
// Sellers' lots are negative, so rounding up means that they sell less.
type Side { is_buying: Bool, lots: Int = 0, remainders: List<Remainder> = [] }
type Remainder { bid: Size, rest: Quantity }

// Returns each line's award, and the lots traded. The lines have to add up to zero at `share`.
pub fn award(lines: [Line], share: Share) -> (List<Int>, Int) {
  claim result.0.size == lines.size and result.0.sum() == 0

  var awards = List<Int>()
  var buyers = Side { is_buying: true }, sellers = Side { is_buying: false }
  for bid, line in lines {
    (lots, left) = share.split(line)
    awards.push(lots)
    edit side = if lots >= 0 { buyers } else { sellers }
    side.lots += lots
    if left is some(rest) { side.remainders.push(Remainder { bid, rest }) }
  }

  // The volume is the exact one, rounded. So each side gets there by rounding up some of its
  // remainders, and never needs more lots than it has remainders.
  volume = buyers.lots + share.rounded_sum(buyers.remainders.map(remainder => remainder.rest))
  buyers.round_up_to(volume, share, edit awards)
  sellers.round_up_to(-volume, share, edit awards)
  (awards, volume)
}

// Adds a lot to the awards with the largest remainders, until the side's total is `target`.
fn Side.round_up_to(edit self, target: Int, share: Share, edit awards: [Int]) {
  claim awards.sum() == (old awards).sum() + target - old @lots

  missing = target - @lots
  is_buying = @is_buying
  if missing < @remainders.size {
    sorted.select_nth(edit @remainders, missing, (a, b) => {
      order = share.compare(a.rest, b.rest)

      // In a tie, the earlier bid trades more.
      if order != 0 { order > 0 } else if is_buying { a.bid < b.bid } else { a.bid > b.bid }
    })
  }

  for remainder in @remainders[..missing] { awards[remainder.bid] += 1 }
}
