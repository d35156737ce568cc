import /tests/shorthand { bid, line }

// Gives each zone a limit order for each of its numbers of lots.
fn orders(zones: [List<i32>]) -> List<List<Bid>> {
  zones.map(sizes => sizes.map(lots => bid([(50, lots)])))
}

test "lines join the zones into trees, each from its lowest zone" {
  groups = join(orders([[1], [1, -1], [], [-1], []]), [
    line(4, 3, 9, 9),
    line(3, 0, 1, 2),
    line(3, 2, 9, 9),
  ])
  expect groups.map(group => group.zones) == [[0, 3, 4, 2], [1]]
  expect groups[0].branches.map(branch => branch.parent) == [0, 1, 1]
  expect groups[0].branches[0].way
    == Way { line: 1, sign: -1, from: 0, to: 3, limit: 2, back_limit: 1 }
}

test "no zones are refused, before any line is" {
  expect join([], [line(0, 1, 9, 9)]) fails :no_zones
}

test "the first line at fault is named, with its first fault, before any zone is" {
  zones = orders([[], [], []])
  expect join(zones, [
    line(0, 1, 9, 9),
    line(0, each(3, -1, Int.max_value()), -1, 9),
  ]) fails :unknown_zone(1)
  expect join(zones, [line(3, 3, 9, 9)]) fails :unknown_zone(0)
  expect join(zones, [line(1, 1, -1, 9), line(0, 3, 9, 9)]) fails :negative_limit(0)
  expect join(zones, [line(0, 1, 9, -1)]) fails :negative_limit(0)
  expect join(zones, [line(1, 1, 9, 9), line(0, 3, 9, 9)]) fails :closes_loop(0)
  expect join(zones, [line(0, 1, 0, 0), line(1, 0, 0, 0)]) fails :closes_loop(1)
  expect join(zones, [line(0, 1, 9, 9), line(2, 1, 9, 9), line(0, 2, 9, 9)]) fails :closes_loop(2)
}

test "the first zone that lacks a side is named, and a buyer is missed before a seller" {
  expect join(orders([[1, -1], [], [1]]), []) fails :no_buyers(1)
  expect join(orders([[1], [-1]]), []) fails :no_sellers(0)
  expect join(orders([[0, -1]]), []) fails :no_buyers(0)
}

test "bids are reached through any number of open directions, and no closed one" {
  // Zone 1 can only send through zones 3, 0 and 4 to zone 2.
  zones = orders([[], [-1], [1], [], []])
  lines: List<Line> = [line(1, 3, 1, 0), line(0, 3, 0, 1), line(0, 4, 1, 0), line(2, 4, 0, 1)]
  expect join(zones, lines).size == 1
  expect join(zones, lines[..3] + [line(2, 4, 1, 0)]) fails :no_buyers(0)
  expect join(zones, [line(1, 3, 0, 1)] + lines[1..]) fails :no_sellers(0)
}

test "each refusal prints as a sentence" {
  errors: List<CouplingError> = [
    :no_zones,
    :unknown_zone(1),
    :negative_limit(2),
    :closes_loop(3),
    :no_buyers(4),
    :no_sellers(5),
  ]
  expect errors.map(error => "{error}") == [
    "there are no zones",
    "line 1 names an unknown zone",
    "line 2 has a negative limit",
    "line 3 closes a loop",
    "zone 4 can reach no bid that buys",
    "no bid that sells can reach zone 5",
  ]
}
