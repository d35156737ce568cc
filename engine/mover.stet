// A bid that's on a slope or a step, and so may not have a whole number of lots.

import ./bounds { Bounds, fraction_bits, one }
import ./grains { Ratio, lot, lot_over }
import ./segment { Segment, Width }

// `start` is the segment's first quantity and `fall` is how far it falls, both in the units of
// bounds and rounded down.
pub type Mover {
  pub readonly bid: Size,
  pub readonly segment: Segment,
  pub readonly start: Int,
  pub readonly fall: u64,
}
  claim is_rounded_down(@start, @segment.start, @segment.width)
  claim is_rounded_down(@fall, @segment.drop, @segment.width)

// Whether `numerator / denominator` lots, in the units of bounds, round down to `units`.
pub spec fn is_rounded_down(units: Int, numerator: Int, denominator: Int) -> Bool {
  opaque

  units * denominator <= numerator * one < (units + 1) * denominator
}

// The sums of the movers' first quantities and of their falls, in grains.
pub spec fn exact_start(movers: [Mover]) -> Int { movers.sum(mover => mover.segment.exact_start()) }
pub spec fn exact_fall(movers: [Mover]) -> Int { movers.sum(mover => mover.segment.exact_fall()) }

pub spec fn total_at(movers: [Mover], share: Ratio) -> Int {
  movers.sum(mover => mover.segment.at(share))
}

// The segment has to start at a quantity that fits an i32, as every bid's does.
pub inline fn Mover.new(bid: Size, segment: Segment) -> Mover {
  claim result.bid == bid and result.segment == segment

  fall = if segment.drop == 0 { 0 } else { (u64(segment.drop) << fraction_bits) / segment.width }
  Mover { bid, segment, start: Int(Bounds.ratio(segment.start, segment.width).low), fall }
}

pub proof fn Mover.is_near_its_segment(self) {
  claim is_rounded_down(@start, @segment.exact_start(), lot())
  claim is_rounded_down(@fall, @segment.exact_fall(), lot())
}

pub proof fn the_total_is_on_a_segment(movers: [Mover], share: Ratio) {
  claim total_at(movers, share)
    == exact_start(movers) * share.bottom - exact_fall(movers) * share.top

  if movers.size > 0 { the_total_is_on_a_segment(movers[..movers.size - 1], share) }
}
