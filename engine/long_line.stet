// Adds up lines exactly, in long integers.

import big { Integer }

import ./line { Line }

// After a share `t` of the way, the quantity is `(start - drop * t) / width` lots. The width is
// positive, and the parts may have a common factor.
pub data LongLine { start: Integer, drop: Integer, width: Integer }

// Returns the exact sum. Lines of the same width are added in 128 bits first, so each width is a
// factor of the denominator only once.
pub fn LongLine.sum(take lines: List<Line>) -> LongLine {
  lines.sort_by_int(line => line.width)
  var terms = List<LongLine>()
  for same_width in lines.chunks_by(line => line.width) {
    terms.push(LongLine {
      start: Integer.from_i128(same_width.sum(line => i128(line.start))),
      drop: Integer.from_i128(same_width.sum(line => i128(line.drop))),
      width: Integer.from_int(same_width[0].width),
    })
  }

  // Adding in pairs keeps the factors alike in size, which is when long multiplication is fastest.
  while terms.size > 1 {
    decreases terms.size

    var sums = List.filled_by(terms.size / 2, at => terms[2 * at].plus(terms[2 * at + 1]))
    if terms.size % 2 == 1 { sums.push(terms.remove(terms.size - 1)) }
    terms = sums
  }

  terms.pop() else LongLine {
    start: Integer.from_int(0),
    drop: Integer.from_int(0),
    width: Integer.from_int(1),
  }
}

fn LongLine.plus(self, other: LongLine) -> LongLine {
  LongLine {
    start: @start.mul(other.width).add(other.start.mul(@width)),
    drop: @drop.mul(other.width).add(other.drop.mul(@width)),
    width: @width.mul(other.width),
  }
}
