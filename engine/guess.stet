// Guesses where demand meets supply, in floats. No answer depends on the guess, since the search
// checks it with bounds and moves on from there if it's wrong. It only saves time.

import masks { bitmask_x64 }

import ./bid { Bid, Piece }
import ./pieces { Pieces, each_lane, lanes }
import ./place { Phase, Place, phases }

const most_samples = 63

// Aiming at the crossing can creep, as across a range that balances. So later probes just bisect.
const most_aimed_probes = 16

// This many F32s fill a vector.
const row = 8

// The middle of a sample of the bids' prices, and a fair first stride away from it.
pub data Start { price: i32, stride: Int }

pub fn Start.new(bids: [Bid]) -> Start {
  if bids.is_empty() { return Start { price: 0, stride: 1 } }

  count = min(bids.size, most_samples)
  prices = List.filled_by(count, at => bids[at * bids.size / count].middle_price()).sorted()
  spread = Int(prices[count * 3 / 4]) - prices[count / 4]

  // If many bids step at the middle price, starting just below it saves passing them twice.
  Start { price: i32(max(prices[count / 2] - Int(1), i32.min_value())), stride: 1 + spread / 2 }
}

// Demand minus supply just above a price, and how much it falls in a tick along the slopes there.
type Estimate { price: Int, excess: F64, fall: F64 }

// Returns what's probably the last place where demand and the `fixed` lots are at least supply.
pub fn last_covered_place(edit pieces: Pieces, first_stride: Int, fixed: Int = 0) -> Place {
  claim pieces.bids == old pieces.bids

  // The crossing is above `low`, and not above `high`. An end that hasn't been tried is infinite.
  var low = Estimate { price: Int(i32.min_value()) - 1, excess: F64.infinity(), fall: 0.0 }
  var high = Estimate { price: Int(i32.max_value()) + 1, excess: -F64.infinity(), fall: 0.0 }
  var here = estimate(pieces, fixed), stride = first_stride, probes = 0
  loop {
    invariant low.price < here.price < high.price
    decreases high.price - low.price

    gap_before = high.price - low.price
    is_low = here.excess >= 0.0
    if is_low { low = here } else { high = here }
    if low.excess < low.fall { return Place(i32(low.price), :selling) }

    gap = high.price - low.price
    if gap == 1 { break }

    var distance = gap / 2
    if probes < most_aimed_probes {
      if not (low.excess - high.excess).is_finite() {
        distance = min(here.reach() * 2 / 3, stride)
        stride *= 2
      } else if gap <= gap_before / 2 {
        share = here.excess.abs() / (low.excess - high.excess)
        distance = (F64(gap) * share).to_int_clamped(0, gap)
      }

      distance = min(distance, here.reach())
    }

    next = if is_low { here.price + distance } else { here.price - distance }
    here = here.moved(edit pieces, i32(next.clamp(low.price + 1, high.price - 1)))
    probes += 1
  }

  // The steps at one price take demand from above supply to below it.
  price = i32(min(high.price, i32.max_value()))
  pieces.move_to(price)
  Place(price, last_covered_phase(pieces, high.excess))
}

// Steps only add to the fall along the slopes, so the crossing is seldom more ticks away than this.
fn Estimate.reach(self) -> Int {
  if @fall > 0.0 { (@excess.abs() / @fall).to_int_clamped(1, 1 << 33) } else { 1 << 33 }
}

simd fn estimate(pieces: Pieces, fixed: Int) -> Estimate {
  var excess = [F32(0); row], fall = [F32(0); row]
  price = pieces.price
  for block in pieces.blocks {
    for first in 0..lanes by row {
      for k in 0..row {
        lane = first + k
        from = block.from_prices[lane]
        lots = F32(block.from_lots[lane])
        slope = (lots - F32(block.to_lots[lane])) / max(distance(from, block.to_prices[lane]), 1.0)
        excess[k] += lots - slope * distance(from, price)
        fall[k] += slope
      }
    }
  }

  Estimate {
    price,
    excess: excess.sum(sum => F64(sum)) + F64(fixed),
    fall: fall.sum(sum => F64(sum)),
  }
}

// The difference may not fit in an i32, but wraps to the right u32.
inline fn distance(from: i32, to: i32) -> F32 { F32(u32.wrap(to -% from)) }

// Moves the pieces to another price, and corrects the estimate for the ones that change.
simd fn Estimate.moved(self, edit pieces: Pieces, price: i32) -> Estimate {
  claim pieces.bids == old pieces.bids and result.price == price

  var excess = @excess - @fall * F64(price - @price), fall = @fall
  pieces.move_and_report(price, (before, after) => {
    (lots_before, fall_before) = extend(before, price)
    (lots_after, fall_after) = extend(after, price)
    excess += lots_after - lots_before
    fall += fall_after - fall_before
  })

  Estimate { price, excess, fall }
}

// Returns the lots on the piece's line at any price, and its fall in a tick.
inline fn extend(piece: Piece, price: i32) -> (F64, F64) {
  Piece { from, to } = piece
  fall = F64(Int(from.lots) - to.lots) / F64(max(Int(to.price) - from.price, 1))
  (F64(from.lots) - fall * F64(Int(price) - from.price), fall)
}

// Returns the phase from which the steps at the pieces' price take demand below supply. `excess` is
// what's left after all of them.
simd fn last_covered_phase(pieces: Pieces, excess: F64) -> Phase {
  var to_fall = [0; phases]
  price = pieces.price
  for number, block in pieces.blocks {
    each_lane(block.used & bitmask_x64(lane => block.from_prices[lane] == price), lane => {
      step = pieces.bids[number * lanes + lane].step(price, block.from_lots[lane])
      for phase, lots in step.lots() { to_fall[phase] += Int(lots) - step.least }
    })
  }

  Phase.all[to_fall[1..phases - 1].count(lots => excess + F64(lots) >= 0.0)]
}
