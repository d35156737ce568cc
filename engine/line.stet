// A quantity on the way from one place to the next.

import ./grains { lot_over }

pub type Width = u32 where it > 0

// After a share `t` of the way, from 0 to 1, the quantity is `(start - drop * t) / width` lots.
pub data Line { start: Int, drop: u32, width: Width }

// The first quantity, and how far it falls, in grains.
pub spec fn Line.exact_start(self) -> Int { @start * lot_over(@width) }
pub spec fn Line.exact_fall(self) -> Int { @drop * lot_over(@width) }

pub fn Line.level(lots: i32) -> Line { Line { start: lots, drop: 0, width: 1 } }

pub fn Line.step(from: i32, to: i32) -> Line {
  require from >= to

  Line { start: from, drop: u32(Int(from) - to), width: 1 }
}

pub fn Line.minus(self, lots: Int) -> Line { Line { ..self, start: @start - lots * @width } }
