// A quantity on the way from one place to the next.

pub type Width = u32 where it > 0

// After a share `t` of the way, from 0 to 1, the quantity is `(start - drop * t) / width` lots.
pub data Line { start: Int, drop: u32, width: Width }

pub fn Line.level(lots: i32) -> Line { Line { start: lots, drop: 0, width: 1 } }

pub fn Line.step(from: i32, to: i32) -> Line {
  require from >= to

  Line { start: from, drop: u32(Int(from) - to), width: 1 }
}

pub fn Line.minus(self, lots: Int) -> Line { Line { ..self, start: @start - lots * @width } }
