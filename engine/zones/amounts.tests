fn segment(start: Int, drop: Int, width: Int) -> LongSegment {
  LongSegment {
    start: Integer.from_int(start),
    drop: Integer.from_int(drop),
    width: Integer.from_int(width),
  }
}

test "quantities are put over the least common width" {
  segments = [segment(1, 0, 4), segment(1, 5, 6), segment(-2, 0, 1), segment(0, 1, 4)]
  scale = Scale(segments, Fraction.of(2, 5))
  expect scale.per_lot.to_int() == 60
  expect segments.map(each => scale.measure(each))
    == [15, -10, -120, -6].map(value => Integer.from_int(value))
}
