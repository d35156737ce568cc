// Zones that trade over lines, in cases that were worked out by hand.

import ../crossing { CouplingError, Line }

import ./books { clear_zones }
import ./shorthand { Curve, line }

fn expect_outcome(
  zones: [List<Curve>],
  lines: [Line],
  prices: [Str],
  flows: [Int],
  awards: [List<Int>],
) {
  outcome = clear_zones(zones, lines)
  expect outcome.zones.map(zone => "{zone.price}").join(" ") == prices.join(" ")
  expect outcome.flows == flows
  expect outcome.zones.map(zone => zone.awards) == awards
  for zone in outcome.zones {
    expect zone.bought == zone.awards.sum(lots => max(lots, 0))
    expect zone.sold == zone.awards.sum(lots => max(-lots, 0))
  }
}

const cheap_and_dear: List<List<Curve>> = [
  [[(0, 0), (100, -1000)], [(200, 200)]],
  [[(0, 0), (100, -500)], [(200, 400)]],
]

test "a line with room gives both zones one price" {
  expect_outcome(
    cheap_and_dear,
    [line(0, 1, 1000, 1000)],
    ["40", "40"],
    [200],
    [[-400, 200], [-200, 400]],
  )
}

test "a full line splits the price, whichever way it's written" {
  (full, flow) = each((line(0, 1, 100, 1000), 100), (line(1, 0, 1000, 100), -100))
  expect_outcome(cheap_and_dear, [full], ["30", "60"], [flow], [[-300, 200], [-300, 400]])
}

test "a closed direction is like no line" {
  awards: List<List<Int>> = [[-200, 200], [-400, 400]]
  expect_outcome(cheap_and_dear, [line(0, 1, 0, 1000)], ["20", "80"], [0], awards)
  expect_outcome(cheap_and_dear, [], ["20", "80"], [], awards)
}

test "steps are cut pro rata across an area, and a line may be held at one price" {
  zones: List<List<Curve>> = [[[(50, -60)]], [[(50, -20)], [(90, 40)]]]
  expect_outcome(zones, [line(0, 1, 100, 100)], ["50", "50"], [30], [[-30], [-10, 40]])
  expect_outcome(zones, [line(0, 1, 25, 25)], ["50", "50"], [25], [[-25], [-15, 40]])
}

test "two-way bids share their area's gap, in which held flows count" {
  battery: Curve = [(50, 100), (50, -100)]
  zones: List<List<Curve>> = [[battery, [(10, -30)]], [battery, [(90, 40)]]]
  expect_outcome(zones, [line(0, 1, 100, 100)], ["50", "50"], [35], [[-5, -30], [-5, 40]])
  expect_outcome(zones, [line(0, 1, 20, 20)], ["50", "50"], [20], [[10, -30], [-20, 40]])
}

test "an empty zone between full lines gets the middle of its neighbors' prices" {
  zones: List<List<Curve>> = [[[(0, 0), (10, -30)]], [], [[(50, 100)]]]
  lines = [line(0, 1, 10, 10), line(1, 2, 10, 10)]
  expect_outcome(zones, lines, ["10/3", "80/3", "50"], [10, 10], [[-10], [], [10]])
  expect clear_zones(zones, lines).zones.map(zone => zone.rounded_price) == [3, 27, 50]
}

test "of two lines that the pooled book overloads, only one may be held" {
  zones: List<List<Curve>> = [
    [[(10, -100)]],
    [[(90, 15)], [(30, -100)]],
    [[(90, 60)], [(70, -100)]],
  ]
  expect_outcome(
    zones,
    [line(0, 1, 50, 50), line(1, 2, 10, 10)],
    ["10", "10", "70"],
    [25, 10],
    [[-25], [15, 0], [60, -50]],
  )
}

test "three flows of two thirds are rounded to two lots" {
  seller: List<Curve> = [[(0, 0), (10, -1)]]
  lines = [line(1, 0, 5, 5), line(2, 0, 5, 5), line(3, 0, 5, 5)]
  expect_outcome(
    [[[(90, 2)]], seller, seller, seller],
    lines,
    ["20/3"; 4],
    [0, 1, 1],
    [[2], [0], [-1], [-1]],
  )
}

test "awards are rounded by zone, where the pooled book's would overload a line" {
  seller: Curve = [(50, -1)]
  zones: List<List<Curve>> = [[seller, seller], [seller, seller, [(90, 2)]]]
  expect_outcome(zones, [line(0, 1, 1, 1)], ["50", "50"], [1], [[-1, 0], [-1, 0, 2]])
}

const one_sided: List<List<Curve>> = [[[(10, -5)]], [[(90, 5)], [(20, -5)]]]

test "a caller can tell the refusals apart" {
  expect clear_zones([], []) fails CouplingError.no_zones
  expect clear_zones(one_sided, [line(0, 1, 0, 9)]) fails CouplingError.no_buyers(0)
  expect clear_zones(one_sided, [
    line(0, 1, 9, 9),
    line(1, 0, 9, 9),
  ]) fails CouplingError.closes_loop(1)
  expect clear_zones(one_sided, [line(0, 2, -1, 9)]) fails CouplingError.unknown_zone(0)
  expect clear_zones(one_sided, [line(0, 1, 9, -1)]) fails CouplingError.negative_limit(0)
}

test "a zone with one side trades over a line that's open one way" {
  expect_outcome(one_sided, [line(0, 1, 9, 0)], ["15", "15"], [5], [[-5], [5, 0]])
}

test "a line that's just full lets each end have its own middle" {
  zones: List<List<Curve>> = [[[(10, -5)], [(30, -5)]], [[(90, 5)]]]
  expect_outcome(zones, [line(0, 1, 5, 5)], ["20", "50"], [5], [[-5, 0], [5]])
  expect_outcome(zones, [line(0, 1, 6, 5)], ["20", "20"], [5], [[-5, 0], [5]])
}

test "a held flow isn't cut, even beside bids at the highest or lowest price" {
  (low, high) = (i32.min_value(), i32.max_value())
  scarce: List<List<Curve>> = [[[(0, -10)], [(high, 10)]], [[(high, 90)]]]
  expect_outcome(scarce, [line(0, 1, 4, 4)], ["{high}", "{high}"], [4], [[-10, 6], [4]])
  glut: List<List<Curve>> = [[[(0, 10)], [(low, -10)]], [[(low, -90)]]]
  expect_outcome(glut, [line(0, 1, 4, 4)], ["{low}", "{low}"], [-4], [[10, -6], [-4]])
}

test "a caller can print the whole outcome" {
  outcome = clear_zones(cheap_and_dear, [line(0, 1, 100, 1000)])
  expect "{outcome}".lines() == [
    "zone 0: price 30 (about 30), bought 200, sold 300, awards [-300, 200]",
    "zone 1: price 60 (about 60), bought 400, sold 300, awards [-300, 400]",
    "line 0: flow 100",
  ]
}

test "half a lot crosses as a whole one if the first zone buys it, and as none if it sells" {
  buyer: List<Curve> = [[(0, 1), (2, 0)]]
  seller: List<Curve> = [[(0, 0), (2, -1)]]
  expect_outcome([buyer, seller], [line(0, 1, 9, 9)], ["1", "1"], [-1], [[1], [-1]])
  expect_outcome([seller, buyer], [line(0, 1, 9, 9)], ["1", "1"], [0], [[0], [0]])
}

test "the largest line fills" {
  seller: Curve = [(0, i32.min_value())]
  buyer: Curve = [(1, i32.max_value())]
  expect_outcome(
    [[seller, seller], [buyer, buyer]],
    [line(0, 1, i32.max_value(), 0)],
    ["0", "1"],
    [2_147_483_647],
    [[-1_073_741_824, -1_073_741_823], [1_073_741_824, 1_073_741_823]],
  )
}

test "separate groups may have alternate numbers" {
  expect_outcome(
    [[[(10, -5)]], [[(70, 4)]], [[(90, 3)]], [[(20, -6)]]],
    [line(0, 2, 9, 9), line(1, 3, 9, 2)],
    ["10", "70", "10", "20"],
    [3, -2],
    [[-3], [2], [3], [-2]],
  )
}
