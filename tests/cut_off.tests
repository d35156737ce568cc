// Zones that are cut off from all buyers or all sellers, in cases that were worked out by hand.

import ../crossing { ClearError, CouplingError, Line, ReferenceError }

import ./books { clear_near, clear_zones, clear_zones_near }
import ./shorthand { Curve, line }

// Zone 0 trades five lots by itself, at any price from 10 to 20.
const market: List<Curve> = [[(10, -5)], [(20, 5)]]
const seller: List<Curve> = [[(0, -3)]]
const buyer: List<Curve> = [[(90, 3)]]

// Returns both prices, where zone 1 has this book and the only reference. It has to trade nothing.
fn prices(book: List<Curve>, lines: [Line], reference: i32) -> Text {
  outcome = clear_zones_near([market, book], lines, [none, reference])
  expect outcome.zones.map(zone => zone.awards) == [[-5, 5], List.filled(book.size, 0)]
  expect outcome.flows == List.filled(lines.size, 0)
  outcome.zones.map(zone => "{zone.price}").join(" ")
}

test "an empty zone that's cut off gets its reference" {
  expect prices([], [line(0, 1, 0, 0)], 30) == "15 30"
  expect prices([], [line(0, 1, 0, 9)], 30) == "15 30"
  expect prices([], [line(0, 1, 9, 0)], 12) == "15 12"
  expect prices([], [line(0, 1, 9, 0)], i32.min_value()) == "15 -2147483648"
  expect prices([], [line(0, 1, 0, 9)], i32.max_value()) == "15 2147483647"
}

test "an open direction still ties a cut-off zone's price to its neighbor's" {
  expect prices([], [line(0, 1, 9, 0)], 30) == "20 20"
  expect prices([], [line(0, 1, 0, 9)], 3) == "10 10"
}

test "a cut-off zone's own bid bounds its price on one side" {
  lines = List.filled(each(0, 1), line(0, 1, 0, 0))
  expect prices(seller, lines, 12) == "15 0"
  expect prices(seller, lines, -7) == "15 -7"
  expect prices(buyer, lines, 12) == "15 90"
  expect prices(buyer, lines, 100) == "15 100"
}

test "that bid may be at the lowest or the highest price" {
  expect prices([[(i32.min_value(), -3)]], [line(0, 1, 9, 0)], 12) == "15 -2147483648"
  expect prices([[(i32.max_value(), 3)]], [line(0, 1, 0, 9)], 12) == "15 2147483647"
}

test "a single book that lacks a side is refused, even with a reference" {
  expect clear_near(seller, 12) fails ClearError.no_buyers
  expect clear_near(buyer, 12) fails ClearError.no_sellers
}

test "a cut-off zone needs a reference of its own" {
  zones: List<List<Curve>> = [market, []]
  lines = [line(0, 1, 0, 0)]
  expect clear_zones(zones, lines) fails CouplingError.no_buyers(1)
  expect clear_zones_near(zones, lines, []) fails CouplingError.no_buyers(1)
  expect clear_zones_near(zones, lines, [12]) fails CouplingError.no_buyers(1)
  expect clear_zones_near(zones, lines, [none, none, 12]) fails CouplingError.no_buyers(1)
  expect clear_zones_near(zones, lines, [none, 12, 12]) fails ReferenceError { zone: 2 }
}

test "the first cut-off zone that has no reference is named" {
  expect clear_zones_near([market, [], buyer], [], [none, 12]) fails CouplingError.no_sellers(2)
}

test "a lone zone with no bids clears only with a reference" {
  expect "{clear_zones_near([[]], [], [-7])}"
    == "zone 0: price -7 (about -7), bought 0, sold 0, awards []"
  expect clear_zones([[]], []) fails CouplingError(error)
    and "{error}" == "zone 0 can reach no bid that buys"
}

test "where nobody buys, joined zones each need a reference, and meet between them" {
  zones: List<List<Curve>> = [seller, []]
  lines = [line(0, 1, 9, 9)]
  expect "{clear_zones_near(zones, lines, [-7, 12])}".lines() == [
    "zone 0: price -7/2 (about -4), bought 0, sold 0, awards [0]",
    "zone 1: price -7/2 (about -4), bought 0, sold 0, awards []",
    "line 0: flow 0",
  ]
  expect clear_zones_near(zones, lines, [-7]) fails CouplingError(error)
    and "{error}" == "zone 1 can reach no bid that buys"
}
