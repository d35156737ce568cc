import /tests/shorthand { bid, line }

// Takes each zone's limit orders as (price, lots), and the limits of lines that make a chain.
fn expect_areas(orders: [List<(i32, i32)>], limits: [i32], areas: [List<Size>], flows: [Int]) {
  zones = orders.map(zone => zone.map(order => bid([order])))
  lines = List.filled_by(limits.size, at => line(at, at + 1, limits[at], limits[at]))
  (found, held) = find_areas(zones, tree.find_groups(zones.size, lines), lines.size)
  expect found.map(area => area.zones).sorted() == areas
  expect held.flows == flows
}

test "a line is held once it's full, in either direction" {
  expect_areas([[(10, -60)], [(90, 40)]], [41], [[0, 1]], [0])
  expect_areas([[(10, -60)], [(90, 40)]], [40], [[0], [1]], [40])
  expect_areas([[(90, 40)], [(10, -60)]], [25], [[0], [1]], [-25])
}

test "a line that the pooled book overloads isn't held if holding another relieves it" {
  expect_areas(
    [[(10, -100)], [(90, 15), (30, -100)], [(90, 60), (70, -100)]],
    [50, 10],
    [[0, 1], [2]],
    [0, 10],
  )
}

test "a line that has room in the pooled book is held if holding another overloads it" {
  expect_areas([[(10, -100)], [(90, 60)], [(20, -100)]], [10, 30], [[0], [1], [2]], [10, -30])
}

test "a zone with no bids can be an area" {
  expect_areas([[(10, -30)], [], [(50, 100)]], [10, 10], [[0], [1], [2]], [10, 10])
}
