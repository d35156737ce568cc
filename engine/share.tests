import ./line { Width }

// Returns a share that's `nudge` parts in 10^40 from a third, which its digits can't show.
fn near_a_third(nudge: Int) -> Share {
  large = Integer.from_int(10).pow(40)
  Share(Fraction(large.add_int(3 * nudge), large.mul_int(3)))
}

test "the bounds hold the exact quantity" (start: Int, drop: u32, width: Width, a: u64, b: u64) {
  numerator = Integer.from_i128(min(a, b))
  denominator = Integer.from_i128(i128(max(a, b)) + 1)
  bounds = Share(Fraction(numerator, denominator)).quantity(Line { start, drop, width }).bounds

  exact = denominator.mul_int(start).sub(numerator.mul_int(drop)).mul_int(one)
  expect Integer.from_i128(bounds.low).mul(denominator).mul_int(width).compare(exact) <= 0
  expect Integer.from_i128(bounds.high).mul(denominator).mul_int(width).compare(exact) >= 0
}

test "a quantity that's a hair from a whole lot is rounded down correctly" {
  line = Line { start: 15, drop: 3, width: 7 }  // This is 2 at a third.
  expect near_a_third(-1).split(line) is (2, some(_))
  expect near_a_third(0).split(line) is (2, none)
  expect near_a_third(1).split(line) is (1, some(_))
}

test "quantities that are a hair apart are told apart" {
  nudge = each(-1, 0, 1)
  share = near_a_third(nudge)
  level = share.quantity(Line { start: 2, drop: 0, width: 3 })
  falling = share.quantity(Line { start: 5, drop: 5, width: 5 })
  expect share.compare(level, falling) == nudge
  expect share.compare(falling, level) == -nudge
}

test "a sum that's a hair from a half is rounded correctly" {
  (nudge, expected) = each((-1, 2), (0, 2), (1, 1))
  share = near_a_third(nudge)
  lines = [Line { start: 1, drop: 1, width: 1 }, Line { start: 5, drop: 0, width: 6 }]
  expect share.rounded_sum(lines.map(line => share.quantity(line))) == expected
}
