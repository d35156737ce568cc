// A quantity on the way from one place to the next, where it falls evenly.

import ./grains { Ratio, lot_at, lot_over }

pub type Width = u32 where it > 0

// After a share `t` of the way, from 0 to 1, the quantity is `(start - drop * t) / width` lots.
pub data Segment { start: Int, drop: u32, width: Width }

// The first quantity, and how far it falls, in grains.
pub spec fn Segment.exact_start(self) -> Int { @start * lot_over(@width) }
pub spec fn Segment.exact_fall(self) -> Int { @drop * lot_over(@width) }

// The quantity after a share of the way, in the units of `lot_at`.
pub spec fn Segment.at(self, share: Ratio) -> Int {
  opaque

  @exact_start() * share.bottom - @exact_fall() * share.top
}

pub fn Segment.step(from: i32, to: i32) -> Segment {
  require from >= to

  Segment { start: from, drop: u32(Int(from) - to), width: 1 }
}

pub fn Segment.minus(self, lots: Int) -> Segment {
  Segment { ..self, start: @start - lots * @width }
}

pub proof fn Segment.minus_takes_off_lots(self, lots: Int, less: Segment, share: Ratio) {
  require less.start == @start - lots * @width, less.drop == @drop, less.width == @width

  claim less.at(share) == @at(share) - lots * lot_at(share)
}
