import big { Integer }

test "ranges that share one long end keep their own middles" {
  long = Integer.from_int(3).pow(2_000)
  prices = List.filled_by(9, tick => Fraction(long.mul_int(tick).add_int(1), long))
  var middles = Middles()
  for (low, high) in [(0, 8), (0, 4), (2, 8), (0, 8), (0, 4)] {
    expect middles.of(:between(prices[low], prices[high])) == prices[(low + high) / 2]
  }

  expect middles.known.size == 3
}
