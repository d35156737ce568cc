import /tests/shorthand { bid, line }

// Gives each zone a limit order for each of its numbers of lots.
fn orders(zones: [List<i32>]) -> List<List<Bid>> {
  zones.map(sizes => sizes.map(lots => bid([(50, lots)])))
}

// Makes both checks, as `clear_zones` does, and returns the groups.
fn check(zones: [List<Bid>], lines: [Line]) -> List<Tree> {
  check_lines(zones.size, lines)
  groups = tree.find_groups(zones.size, lines)
  check_zones(zones, groups, [])
  groups
}

test "an empty list of zones is refused, before any line is" {
  expect check([], [line(0, 1, 9, 9)]) fails :no_zones
}

test "the first line at fault is named, with its first fault, before any zone is" {
  zones = orders([[], [], []])
  expect check(zones, [
    line(0, 1, 9, 9),
    line(0, each(3, -1, Int.max_value()), -1, 9),
  ]) fails :unknown_zone(1)
  expect check(zones, [line(3, 3, 9, 9)]) fails :unknown_zone(0)
  expect check(zones, [line(1, 1, -1, 9), line(0, 3, 9, 9)]) fails :negative_limit(0)
  expect check(zones, [line(0, 1, 9, -1)]) fails :negative_limit(0)
  expect check(zones, [line(1, 1, 9, 9), line(0, 3, 9, 9)]) fails :closes_loop(0)
  expect check(zones, [line(0, 1, 0, 0), line(1, 0, 0, 0)]) fails :closes_loop(1)
  expect check(zones, [line(0, 1, 9, 9), line(2, 1, 9, 9), line(0, 2, 9, 9)]) fails :closes_loop(2)
}

test "the first zone that lacks a side is named, and a buyer is missed before a seller" {
  expect check(orders([[1, -1], [], [1]]), []) fails :no_buyers(1)
  expect check(orders([[1], [-1]]), []) fails :no_sellers(0)
  expect check(orders([[0, -1]]), []) fails :no_buyers(0)
}

test "bids are reached through any number of open directions, and no closed one" {
  // Zone 1 can only send through zones 3, 0 and 4 to zone 2.
  zones = orders([[], [-1], [1], [], []])
  lines: List<Line> = [line(1, 3, 1, 0), line(0, 3, 0, 1), line(0, 4, 1, 0), line(2, 4, 0, 1)]
  expect check(zones, lines).size == 1
  expect check(zones, lines[..3] + [line(2, 4, 1, 0)]) fails :no_buyers(0)
  expect check(zones, [line(1, 3, 0, 1)] + lines[1..]) fails :no_sellers(0)
}
