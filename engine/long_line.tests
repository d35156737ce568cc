import ./fraction { Fraction }

test "an empty sum is zero" {
  sum = LongLine.sum([])
  expect Fraction(sum.start, sum.width) == Fraction.of(0)
}

test "a sum equals its lines added one at a time" (lines: List<Line>) {
  var start = Integer.from_int(0), drop = Integer.from_int(0), width = Integer.from_int(1)
  for line in lines {
    start = start.mul_int(line.width).add(width.mul_int(line.start))
    drop = drop.mul_int(line.width).add(width.mul_int(line.drop))
    width = width.mul_int(line.width)
  }

  sum = LongLine.sum(lines)
  expect Fraction(sum.start, sum.width) == Fraction(start, width)
  expect Fraction(sum.drop, sum.width) == Fraction(drop, width)
}

test "a width that many lines share is only counted once" {
  sum = LongLine.sum(List.filled_by(900, at => Line { start: at, drop: 1, width: u32(5 + at % 3) }))
  expect sum.width.to_int() == 5 * 6 * 7
}

test "the small factors that widths share are only counted once" {
  widths: [Width] = [1, 8, 12, 61 * 61, 67, 2 * 67, 1 << 31]
  sum = LongLine.sum(widths.map(width => Line { start: 1, drop: 1, width }))
  expect sum.width.to_int() == (1 << 31) * 3 * 61 * 61 * 67
}
