// Finds where demand meets supply.

import ./bid { Bid, Piece }
import ./bounds { Bounds }
import ./fraction { Fraction }
import ./line { Line }
import ./long_line { LongLine }
import ./place { Place }

// An auction has no price unless some bid would buy and some bid would sell.
pub type ClearError = no_buyers | no_sellers

pub ClearError is Shown {
  fn text(self) -> Text {
    match self {
      :no_buyers => "no bid buys at any price"
      :no_sellers => "no bid sells at any price"
    }
  }
}

// The exact price, and each bid's line. The lines add up to zero after `share` of the way, which
// is at least 0 and less than 1.
pub data Crossing { price: Fraction, lines: List<Line>, share: Fraction }

pub fn find_crossing(bids: [Bid]) -> Crossing fails ClearError {
  if not bids.any(bid => bid.ever_buys()) { fail :no_buyers }
  if not bids.any(bid => bid.ever_sells()) { fail :no_sellers }

  // Nobody sells at the first of these, and nobody buys at the last.
  var lowest = bids[0].first_price(), highest = bids[0].last_price()
  for bid in bids {
    lowest = min(lowest, bid.first_price())
    highest = max(highest, bid.last_price())
  }

  first = Place(lowest, :buying)
  last = Place(highest, :selling)

  var search = Search { bids, pieces: bids.map(bid => bid.piece_at(lowest)) }
  place = search.last_place_with(0, first, last)
  lines = search.lines_from(place)
  excess = LongLine.sum(lines)
  if excess.start.is_zero() {
    // A range of places may balance. No bid's quantity rises, so all of them are level across it.
    begin = Place { index: search.last_place_with(1, first, place).index + 1 }
    price = Fraction.of(Int(begin.price()) + place.price(), 2)
    return Crossing { price, lines, share: Fraction.of(0) }
  }

  share = Fraction(excess.start, excess.drop)
  price = if place.phase() is :selling {
    share.plus(place.price())
  } else {
    Fraction.of(place.price())
  }

  Crossing { price, lines, share }
}

// Each bid's piece is kept from one probe to the next. The probes close in, so after the first few
// most pieces still apply, and the bids' own memory isn't touched.
type Search { bids: [Bid], pieces: List<Piece> } where pieces.size == bids.size

// Returns the last place where the sign of demand minus supply is at least `least_sign`. That has
// to be so at `from`, and not at `to`.
fn Search.last_place_with(edit self, least_sign: Int, from: Place, to: Place) -> Place {
  var low = from, high = to
  while high.index - low.index > 1 {
    decreases high.index - low.index

    middle = Place { index: low.index + (high.index - low.index) / 2 }
    if @excess_sign(middle) >= least_sign { low = middle } else { high = middle }
  }

  low
}

// Returns the sign of demand minus supply.
fn Search.excess_sign(edit self, place: Place) -> Int {
  @move_to(place.price())
  var excess = Bounds.whole(0)
  for at, piece in @pieces {
    line = @bids[at].line_from(place, piece)
    excess = excess.plus(Bounds.ratio(line.start, line.width))
  }

  excess.sign() else LongLine.sum(@lines_from(place)).start.sign()
}

fn Search.lines_from(edit self, place: Place) -> List<Line> {
  @move_to(place.price())
  List.filled_by(@bids.size, at => @bids[at].line_from(place, @pieces[at]))
}

fn Search.move_to(edit self, price: i32) {
  for at, bid in @bids {
    if not @pieces[at].covers(price) { @pieces[at] = bid.piece_at(price) }
  }
}
