// Ranges that are settled by reference prices, in cases that were worked out by hand.

import ../crossing { CouplingError, Fraction, Line, ReferenceError }

import ./books { clear, clear_near, clear_zones, clear_zones_near }
import ./shorthand { Curve, line }

test "a thin book clears at its reference, or at the nearer end of its range" {
  book: List<Curve> = [[(-50_000, -10)], [(400_000, 10)]]
  expect clear(book).price == Fraction.of(175_000) and clear(book).awards == [-10, 10]

  (reference, price) = each((8_000, 8_000), (-60_000, -50_000), (2_147_483_647, 400_000))
  outcome = clear_near(book, i32(reference))
  expect outcome.price == Fraction.of(price) and outcome.rounded_price == price
  expect outcome.awards == [-10, 10] and outcome.volume == 10
}

test "a reference doesn't move the only price that balances" {
  outcome = clear_near([[(0, 1000), (10, 0)], [(0, 0), (10, -2000)]], 7)
  expect outcome.price == Fraction.of(10, 3) and outcome.rounded_price == 3
  expect outcome.awards == [667, -667]
}

test "a bid at the end of the range still gets nothing when the price moves there" {
  book: List<Curve> = [[(10, -5)], [(20, 5)], [(10, 3)]]
  outcomes = [clear(book), clear_near(book, 12), clear_near(book, 0)]
  for at, price in [15, 12, 10] {
    expect outcomes[at].price == Fraction.of(price) and outcomes[at].awards == [-5, 5, 0]
  }
}

test "any reference is inside the widest range" {
  (low, high) = (i32.min_value(), i32.max_value())
  reference = each(low, high)
  expect clear_near([[(low, -1)], [(high, 1)]], reference).price == Fraction.of(reference)
}

test "a book where nothing trades has a range too" {
  book: List<Curve> = [[(-8, 5)], [(-3, -5)]]
  expect "{clear(book)}" == "price -11/2 (about -6), volume 0, awards [0, 0]"
  expect "{clear_near(book, -4)}" == "price -4 (about -4), volume 0, awards [0, 0]"
  expect "{clear_near(book, 0)}" == "price -3 (about -3), volume 0, awards [0, 0]"
}

test "a bid of ten points has one price, with or without a reference" {
  book: List<Curve> = [
    [(0, 9), (10, 8), (20, 7), (30, 6), (40, 5), (50, 4), (60, 3), (70, 2), (80, 1), (90, 0)],
    [(0, 0), (100, -25)],
  ]
  for outcome in [clear(book), clear_near(book, 90)] {
    expect "{outcome}" == "price 180/7 (about 26), volume 6, awards [6, -6]"
  }
}

fn prices(zones: [List<Curve>], lines: [Line], references: [i32?]) -> Text {
  clear_zones_near(zones, lines, references).zones.map(zone => "{zone.price}").join(" ")
}

test "an empty zone between full lines gets its reference, up to its neighbors' prices" {
  zones: List<List<Curve>> = [[[(0, 0), (10, -30)]], [], [[(50, 100)]]]
  lines = [line(0, 1, 10, 10), line(1, 2, 10, 10)]
  cases: List<(List<i32?>, Text, List<i32>)> = [
    ([none, 40, none], "10/3 40 50", [3, 40, 50]),
    ([none, 0, none], "10/3 10/3 50", [3, 3, 50]),
    ([9, 40, 45], "10/3 40 50", [3, 40, 50]),
  ]
  for (references, exact, rounded) in cases {
    outcome = clear_zones_near(zones, lines, references)
    expect prices(zones, lines, references) == exact
    expect outcome.zones.map(zone => zone.rounded_price) == rounded and outcome.flows == [10, 10]
  }
}

const apart: List<List<Curve>> = [[[(10, -5)], [(30, 5)]], [[(10, -5)], [(30, 5)]]]

test "a zone with no reference keeps its middle" {
  expect prices(apart, [], [12, none]) == "12 20"
  expect prices(apart, [], [12]) == "12 20"
  expect prices(apart, [], [12, none, none]) == "12 20"
}

test "a reference for a zone that isn't there is refused" {
  expect clear_zones_near(apart, [], [none, none, 12]) fails ReferenceError { zone: 2 }
  expect clear_zones_near(apart, [], [1, 2, none, 4, 5]) fails ReferenceError { zone: 3 }
  expect "{ReferenceError { zone: 2 }}" == "there's a reference for zone 2, but no such zone"
}

test "every other refusal comes first" {
  references: List<i32?> = [1, 2, 3, 4]
  expect clear_zones_near([], [], references) fails CouplingError.no_zones
  expect clear_zones_near(apart, [line(0, 2, 5, 5)], references) fails CouplingError.unknown_zone(0)
  expect clear_zones_near(
    apart,
    [line(0, 1, -1, -1)],
    references,
  ) fails CouplingError.negative_limit(0)
  expect clear_zones_near(apart, [line(1, 1, 5, 5)], references) fails CouplingError.closes_loop(0)
  expect clear_zones_near([[[(10, 5)]], []], [], [none, 2, 3, 4]) fails CouplingError.no_sellers(0)
}

const seller_and_buyer: List<List<Curve>> = [[[(10, -5)]], [[(90, 5)]]]

test "the ends of a line that's just full each get their own reference" {
  lines = [line(0, 1, 5, 5)]
  plain = clear_zones(seller_and_buyer, lines)
  expect plain.zones.map(zone => "{zone.price}") == ["50", "50"] and plain.flows == [5]
  expect prices(seller_and_buyer, lines, [20, 70]) == "20 70"
  expect clear_zones_near(seller_and_buyer, lines, [20, 70]).flows == [5]
}

test "references never make lots flow toward a cheaper zone" {
  full = each(line(0, 1, 5, 5), line(1, 0, 5, 5))
  expect prices(seller_and_buyer, [full], [70, 20]) == "45 45"
  expect prices(seller_and_buyer, [full], [1_000, -1_000_000]) == "50 50"
}

test "a neighbor's reference moves a zone from its middle only as far as it must" {
  lines = [line(0, 1, 5, 5)]
  expect prices(seller_and_buyer, lines, [20, none]) == "20 50"
  expect prices(seller_and_buyer, lines, [70, none]) == "70 70"
  expect prices(seller_and_buyer, lines, [none, 20]) == "20 20"
}

test "zones with room between them share the median of their references" {
  zones = seller_and_buyer + [[]]
  lines = [line(0, 1, 9, 9), line(1, 2, 9, 9)]
  expect prices(zones, lines, [none, none, 12]) == "12 12 12"
  expect prices(zones, lines, [20, 71]) == "91/2 91/2 91/2"
  expect prices(zones, lines, [20, 85, 30]) == "30 30 30"
}

test "a line that's closed both ways ties no prices" {
  expect prices(apart, [line(0, 1, 0, 0)], [12, 28]) == "12 28"
  expect prices(apart, [line(0, 1, 0, 0)], [28, 12]) == "28 12"
}
