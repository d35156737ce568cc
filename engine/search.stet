// Finds where demand meets supply.
//
// It starts from a guess in floats, brackets the crossing with bounds on demand minus supply, and
// moves on if the guess was wrong. It turns to long integers only where those bounds allow a tie.

part proofs/search

import ./bid { Bid }
import ./curve { excess_at, has_a_buyer, has_a_seller, is_last_with, wanted }
import ./fraction { Fraction }
import ./grains { Ratio, lot }
import ./guess { Start }
import ./mover { exact_fall }
import ./pieces { Pieces }
import ./place { Place, highest, lowest, phases }
import ./range { Range }
import ./share { Share }
import ./survey { Survey }

// An auction has no price unless some bid would buy and some bid would sell.
pub type ClearError = no_buyers | no_sellers

pub ClearError is Shown {
  fn text(self) -> Text {
    match self {
      :no_buyers => "no bid buys at any price"
      :no_sellers => "no bid sells at any price"
    }
  }
}

// The survey of the last place where demand is at least supply. If they're equal there, a range of
// places may balance, and `first_balanced` is where that begins. Only with fixed lots can the range
// reach the lowest or the highest place.
pub data Crossing { survey: Survey, first_balanced: Place? }

pub spec fn Crossing.is_of(self, bids: [Bid], fixed: Int) -> Bool {
  (last, supplied) = (@survey.place.index, -fixed * lot())
  @survey.is_of(bids, fixed)
    and (is_last_with(supplied, bids, last) or last == highest and @survey.exact_excess() == 0)
    and match @first_balanced {
      some(first) => @survey.exact_excess() == 0
        and (is_last_with(supplied + 1, bids, first.index - 1)
          or first.index == lowest and excess_at(bids, lowest) == supplied)
      none => @survey.exact_excess() > 0
    }
}

// Whether it's a range of places, or else strictly between one place and the next.
pub spec fn Crossing.is_proper(self) -> Bool {
  match @first_balanced {
    some(first) => first.index <= @survey.place.index
    none =>
      @survey.place.index < highest and 0 < @survey.exact_excess() < exact_fall(@survey.movers)
  }
}

// Whether the bid has one quantity across any range that balances.
pub spec fn Crossing.is_level_for(self, bid: Bid) -> Bool {
  if @first_balanced is some(first) {
    wanted(bid.curve(), first.index) == wanted(bid.curve(), @survey.place.index)
  } else {
    true
  }
}

pub fn find_crossing(bids: [Bid]) -> Crossing fails ClearError {
  claim (fails :no_buyers) == not has_a_buyer(bids)
  claim succeeds == (has_a_buyer(bids) and has_a_seller(bids))
  claim if succeeds {
    result.is_of(bids, 0) and is_last_with(0, bids, result.survey.place.index)
  }

  claim if succeeds and result.first_balanced is some(first) {
    is_last_with(1, bids, first.index - 1)
  }

  if not bids.any(bid => bid.ever_buys()) { fail :no_buyers }
  if not bids.any(bid => bid.ever_sells()) { fail :no_sellers }

  proof curve.the_ends_bracket_the_crossing(bids)
  cross(bids, 0, starts_level: false, ends_level: false)
}

// Finds where the bids sell `fixed` lots more than they buy. Those lots are never cut, so the bids
// have to be able to meet them. There may be no bids, or only one side.
pub fn find_crossing_with(fixed: Int, bids: [Bid]) -> Crossing {
  claim result.is_proper() and result.is_of(bids, fixed)
  claim every bid in bids { result.is_level_for(bid) }

  most = fixed + bids.sum(bid => Int(bid.most_lots()))
  least = fixed + bids.sum(bid => Int(bid.least_lots()))
  if most < 0 or least > 0 { panic("the bids can meet the fixed lots") }

  proof the_ends_are_the_bids_ends(bids)
  found = cross(bids, fixed, starts_level: most == 0, ends_level: least == 0)
  proof every_bid_is_level_in_the_range(found, bids, fixed)
  found
}

// `starts_level` and `ends_level` say whether the lowest place balances, and the highest.
inline fn cross(bids: [Bid], fixed: Int, starts_level: Bool, ends_level: Bool) -> Crossing {
  spec most = excess_at(bids, lowest) + fixed * lot()
  spec least = excess_at(bids, highest) + fixed * lot()
  proved require least <= 0 <= most, starts_level == (most == 0), ends_level == (least == 0)

  claim result.is_of(bids, fixed)

  start = Start(bids)
  var pieces = Pieces(bids, start.price)
  survey = if ends_level {
    Survey(edit pieces, Place { index: highest }, fixed)
  } else {
    guessed = guess.last_covered_place(edit pieces, start.stride, fixed)
    last_place_with(0, guessed, edit pieces, fixed)
  }

  if survey.start_sign() > 0 { return Crossing { survey, first_balanced: none } }
  if starts_level {
    return Crossing { survey, first_balanced: Place { index: lowest } }
  }

  // No bid's quantity rises, so all of them are level across the range.
  last_short = last_place_with(1, Place(survey.place.price(), :buying), edit pieces, fixed).place
  Crossing { survey, first_balanced: Place { index: last_short.index + 1 } }
}

pub spec fn Crossing.has_share(self, share: Ratio) -> Bool {
  share.bottom > 0
    and if @first_balanced is none { share == @survey.share() } else { share.top == 0 }
}

// Returns how far the crossing is on the way from its place to the next.
pub fn Crossing.share(self) -> Share {
  proved require @is_proper()
  claim @has_share(result.value())

  if @first_balanced is none { Share(@survey) } else { Share.zero() }
}

// Whether the range is from the crossing's first price to its last.
pub spec fn Crossing.has_range(self, range: Range, share: Ratio) -> Bool {
  tick = @survey.place.price()
  if @first_balanced is some(first) { return range.spans(first.price(), tick) }

  exact = if @survey.place.phase() is :selling {
    share.plus(tick)
  } else {
    Ratio { top: tick, bottom: 1 }
  }

  range is :only(price) and price.value().is_same_as(exact)
}

// Returns the prices at which every bid accepts its quantity at the crossing.
pub fn Crossing.range(self, edit share: Share) -> Range {
  proved require @is_proper()
  claim share.is_like(old share) and @has_range(result, share.value())

  tick = @survey.place.price()
  match @first_balanced {
    some(first) => :between(Fraction.of(first.price()), Fraction.of(tick))

    // Only a crossing on a slope needs the exact share. One at a step has a whole price.
    none if @survey.place.phase() is :selling => :only(share.plus(tick))
    none => :only(Fraction.of(tick))
  }
}

// Rounds a price, with a half going away from zero.
pub fn nearest_tick(price: Fraction) -> i32 {
  i32(price.round(:half_up).to_int() else panic("the price is among the bids' prices"))
}

// Surveys the last place where the sign of demand minus supply is at least `least_sign`. It tries
// `guessed` first, then goes a tick and twice as far each time, and bisects once it has gone past.
fn last_place_with(least_sign: Int, guessed: Place, edit pieces: Pieces, fixed: Int = 0) -> Survey {
  spec bids = old pieces.bids
  spec least = least_sign - fixed * lot()
  proved require 0 <= least_sign <= 1, excess_at(bids, lowest) >= least > excess_at(bids, highest)

  claim pieces.bids == bids and result.is_of(bids, fixed)
  claim is_last_with(least, bids, result.place.index)

  var low = lowest, high = highest, index = guessed.index, reach = phases
  loop {
    invariant pieces.bids == bids and excess_at(bids, low) >= least > excess_at(bids, high)
    invariant lowest <= low <= index <= high <= highest and reach >= 1

    // Only the guess can be at `high` itself.
    decreases high - low + Int(index == high)

    survey = Survey(edit pieces, Place { index }, fixed)
    if survey.start_sign() < least_sign {
      high = index
    } else if survey.end_sign() >= least_sign {
      low = index + 1
    } else {
      return survey
    }

    next = (low + (high - low) / 2).clamp(index - reach, index + reach)
    reach = 2 * (next - index).abs()
    index = next
  }
}
