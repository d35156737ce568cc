import ./books { clear }
import ./shorthand { Curve }

test "awards come from the exact price, and not the rounded one" {
  // These cross at 10/3, where 666.67 lots trade. At 3 the buyer would want 700.
  outcome = clear([[(0, 1000), (10, 0)], [(0, 0), (10, -2000)]])
  expect outcome.awards == [667, -667] and outcome.volume == 667
}

test "steps on both sides trade all that they can" {
  expect clear([[(50, 100)], [(50, -100)]]).awards == [100, -100]
  expect clear([[(50, 100)], [(50, -30)]]).awards == [30, -30]
  expect clear([[(50, 30)], [(50, -100)]]).awards == [30, -30]
}

test "a shortage at the cap is shared pro rata" {
  outcome = clear([[(4000, 600)], [(4000, 300)], [(90, 500)], [(0, 0), (100, -300)]])
  expect outcome.rounded_price == 4000 and outcome.awards == [200, 100, 0, -300]
}

test "the largest remainder gets the spare lot" {
  expect clear([[(5, 10)], [(5, 20)], [(1, -10)]]).awards == [3, 7, -10]
}

test "in a tie, the earlier bid trades more" {
  buyer: Curve = [(0, 1), (3, 0)]
  seller: Curve = [(0, 0), (3, -1)]
  expect clear([buyer, buyer, buyer, [(-9, -2)]]).awards == [1, 1, 0, -2]
  expect clear([seller, seller, seller, [(9, 2)]]).awards == [-1, -1, 0, 2]
}

test "half a lot trades, whichever bid comes first" {
  expect clear([[(0, 1), (2, 0)], [(0, 0), (2, -1)]]).awards == [1, -1]
  expect clear([[(0, 0), (2, -1)], [(0, 1), (2, 0)]]).awards == [-1, 1]
}

test "bids that don't meet trade nothing" {
  outcome = clear([[(10, 5)], [(30, -5)]])
  expect outcome.awards == [0, 0] and outcome.volume == 0
}

test "the volume may be more than any one bid can hold" {
  high = i32.max_value()
  outcome = clear([[(1, high)], [(1, high)], [(0, i32.min_value())], [(0, i32.min_value())]])
  expect outcome.volume == 2 * Int(high) and outcome.awards == [high, high, -high, -high]
}

test "a quantity that's a hair below a whole lot is told from it on the shallowest slopes" {
  outcome = clear([
    [(-2_147_483_643, 4), (2_147_483_645, -2)],
    [(-2_147_483_644, 3), (2_147_483_645, -1)],
    [(-2_147_483_648, 2), (2_147_483_647, 0)],
  ])

  expect outcome.awards == [-1, 0, 1] and outcome.volume == 1
}
