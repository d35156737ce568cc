// Finds where demand meets supply.

import ./bid { Bid }
import ./fraction { Fraction }
import ./guess { Start }
import ./line { Line }
import ./pieces { Pieces }
import ./place { Place }
import ./survey { Survey }

// An auction has no price unless some bid would buy and some bid would sell.
pub type ClearError = no_buyers | no_sellers

pub ClearError is Shown {
  fn text(self) -> Text {
    match self {
      :no_buyers => "no bid buys at any price"
      :no_sellers => "no bid sells at any price"
    }
  }
}

// The exact price, and each bid's line. The lines add up to zero after `share` of the way, which
// is at least 0 and less than 1.
pub data Crossing { price: Fraction, lines: List<Line>, share: Fraction }

pub fn find_crossing(bids: [Bid]) -> Crossing fails ClearError {
  if not bids.any(bid => bid.ever_buys()) { fail :no_buyers }
  if not bids.any(bid => bid.ever_sells()) { fail :no_sellers }

  start = Start(bids)
  var pieces = Pieces(bids, start.price)
  guessed = guess.last_covered_place(edit pieces, start.stride)
  survey = last_place_with(0, guessed, edit pieces)
  place = survey.place
  var lines = survey.levels.map(lots => Line.level(i32(lots)))
  for mover in survey.movers { lines[mover.bid] = mover.line }

  excess = survey.exact()
  if excess.start.is_zero() {
    // A range of places may balance. No bid's quantity rises, so all of them are level across it.
    begin = Place { index: last_place_with(1, place, edit pieces).place.index + 1 }
    price = Fraction.of(Int(begin.price()) + place.price(), 2)
    return Crossing { price, lines, share: Fraction.of(0) }
  }

  share = Fraction(excess.start, excess.drop)
  price = if place.phase() is :selling {
    share.plus(place.price())
  } else {
    Fraction.of(place.price())
  }

  Crossing { price, lines, share }
}

// Surveys the last place where the sign of demand minus supply is at least `least_sign`. It tries
// `guessed` first, then goes twice as far each time, and bisects once it has gone past.
fn last_place_with(least_sign: Int, guessed: Place, edit pieces: Pieces) -> Survey {
  // Nobody sells at the first of these, and nobody buys at the last.
  var low = Place(i32.min_value(), :buying).index, high = Place(i32.max_value(), :selling).index
  var index = guessed.index, reach = 1
  loop {
    survey = Survey(edit pieces, Place { index })
    if survey.start_sign() < least_sign {
      high = index
    } else if survey.end_sign() >= least_sign {
      low = index + 1
    } else {
      return survey
    }

    next = (low + (high - low) / 2).clamp(index - reach, index + reach)
    reach = 2 * (next - index).abs()
    index = next
  }
}
