// A bid that's on a slope or a step, and so may not have a whole number of lots.

import ./bounds { Bounds, fraction_bits, one }
import ./grains { Ratio, lot, lot_over }
import ./line { Line, Width }

// `start` is the line's first quantity and `fall` is how far it falls, both in the units of bounds
// and rounded down.
pub type Mover {
  pub readonly bid: Size,
  pub readonly line: Line,
  pub readonly start: Int,
  pub readonly fall: u64,
}
  claim is_rounded_down(@start, @line.start, @line.width)
  claim is_rounded_down(@fall, @line.drop, @line.width)

// Whether `numerator / denominator` lots, in the units of bounds, round down to `units`.
pub spec fn is_rounded_down(units: Int, numerator: Int, denominator: Int) -> Bool {
  opaque

  units * denominator <= numerator * one < (units + 1) * denominator
}

// The sums of the movers' first quantities and of their falls, in grains.
pub spec fn exact_start(movers: [Mover]) -> Int { movers.sum(mover => mover.line.exact_start()) }
pub spec fn exact_fall(movers: [Mover]) -> Int { movers.sum(mover => mover.line.exact_fall()) }

pub spec fn total_at(movers: [Mover], share: Ratio) -> Int {
  movers.sum(mover => mover.line.at(share))
}

// The line has to start at a quantity that fits an i32, as every bid's does.
pub inline fn Mover.new(bid: Size, line: Line) -> Mover {
  claim result.bid == bid and result.line == line

  fall = if line.drop == 0 { 0 } else { (u64(line.drop) << fraction_bits) / line.width }
  Mover { bid, line, start: Int(Bounds.ratio(line.start, line.width).low), fall }
}

pub proof fn Mover.is_near_its_line(self) {
  claim is_rounded_down(@start, @line.exact_start(), lot())
  claim is_rounded_down(@fall, @line.exact_fall(), lot())
}

pub proof fn the_total_is_on_a_line(movers: [Mover], share: Ratio) {
  claim total_at(movers, share)
    == exact_start(movers) * share.bottom - exact_fall(movers) * share.top

  if movers.size > 0 { the_total_is_on_a_line(movers[..movers.size - 1], share) }
}
