test "a ratio is rounded outward, unless it's exact" {
  expect Bounds.ratio(1, 3) == Bounds { low: 1_431_655_765, high: 1_431_655_766 }
  expect Bounds.ratio(-1, 3) == Bounds { low: -1_431_655_766, high: -1_431_655_765 }
  expect Bounds.ratio(-12, 4) == Bounds.whole(-3)
}

test "bounds that touch zero give no sign" {
  expect Bounds { low: 1, high: 9 }.sign() == 1
  expect Bounds { low: -9, high: -1 }.sign() == -1
  expect Bounds { low: each(-1, 0), high: each(0, 1) }.sign() is none
}

test "three thirds can't be told from one" {
  third = Bounds.ratio(1, 3)
  expect third.plus(third).plus(third).minus(Bounds.whole(1)).sign() is none
  expect third.plus(third).minus(Bounds.whole(1)).sign() == -1
}

test "bounds that reach a half give no nearest lot" {
  lots = each(-2, 0, 7)
  half = i128(lots * one + one / 2)
  expect Bounds { low: half - 9, high: half - 1 }.nearest() == lots
  expect Bounds { low: half + 1, high: half + 9 }.nearest() == lots + 1
  expect Bounds { low: half - each(0, 1), high: half + each(0, 1) }.nearest() is none
}
