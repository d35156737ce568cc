// A bid that's on a slope or a step, and so may not have a whole number of lots.

import ./bounds { Bounds, fraction_bits }
import ./line { Line }

// `start` is the line's first quantity and `fall` is how far it falls, both in the units of bounds
// and rounded down.
pub data Mover { bid: Size, line: Line, start: Int, fall: u64 }

// The line has to start at a quantity that fits an i32, as every bid's does.
pub inline fn Mover.new(bid: Size, line: Line) -> Mover {
  fall = if line.drop == 0 { 0 } else { (u64(line.drop) << fraction_bits) / line.width }
  Mover { bid, line, start: Int(Bounds.ratio(line.start, line.width).low), fall }
}
