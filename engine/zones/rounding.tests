import /tests/shorthand { Curve, bids, line }
import ./congestion

fn apportion_tenths(total: Int, tenths: [Int]) -> List<Int> {
  apportion(total, tenths.map(part => Integer.from_int(part)), Integer.from_int(10))
}

test "the largest remainders are raised, and the earlier wins a tie" {
  expect apportion_tenths(0, [14, -37, 23]) == [2, -4, 2]
  expect apportion_tenths(0, [25, -25]) == [3, -3]
  expect apportion_tenths(2, [10, 3, 3]) == [1, 1, 0]
  expect apportion_tenths(1, [10, 3, 3]) == [1, 0, 0]
}

// Rounds zones whose lines all have room, and returns their awards and the flows.
fn round_all(books: [List<Curve>], ends: [(Int, Int)]) -> (List<List<Int>>, List<Int>) {
  zones = books.map(book => bids(book))
  lines = ends.map(((first, second)) => line(first, second, 99, 99))
  (areas, held) = congestion.find_areas(zones, tree.find_groups(zones.size, lines), lines.size)
  found = held.cross(areas[0], zones)
  var share = found.share(), flows = held.flows.map(lots => Flow.whole(lots))
  rounded = round_area(areas[0], zones, held.exports, found.survey.place, edit share, edit flows)
  (rounded.map(zone => zone.awards), flows.map(flow => flow.lots))
}

test "flows that would all round the same way are rounded to balance" {
  seller: Curve = [(0, 0), (10, -1)]
  expect round_all([[[(90, 2)]], [seller], [seller], [seller]], [(1, 0), (2, 0), (0, 3)])
    == ([[2], [0], [-1], [-1]], [0, 1, -1])
}

test "a zone keeps the flow that it's reached by, and its earlier bid wins a tie" {
  seller: Curve = [(50, -1)]
  expect round_all([[seller, [(90, 1)]], [], [seller, seller]], [(0, 1), (1, 2)])
    == ([[0, 1], [], [-1, 0]], [-1, -1])
}
