// Gives each area the middle of the prices that its bids and its lines allow.

import ../fraction { Fraction }
import ../search { Range }
import ./grid { Way }

// `ranges` has the prices at which each area's own bids accept their quantities, `area_of` has each
// zone's area, and `ways` is a tour of the lines. Flows between areas are exact.
//
// A range that's open at one end runs to the lowest or highest i32. The zone reaches a buyer and a
// seller, so the lines always bring a real bound to that end.
pub fn middle_prices(
  ranges: [Range],
  area_of: [Size],
  ways: [Way],
  flows: [Int],
) -> List<Fraction> {
  claim result.size == ranges.size and every at, range in ranges { range.holds(result[at].value()) }

  // Where there's room for more flow, the second area is no dearer than the first.
  open = ways
    .filter(way => area_of[way.from] != area_of[way.to] and flows[way.line] * way.sign < way.limit)
    .map(way => (area_of[way.from], area_of[way.to]))

  var allowed = copy ranges
  for (from, to) in open {
    if allowed[from].highest.is_below(allowed[to].highest) {
      allowed[to].highest = allowed[from].highest
    }
  }

  for (from, to) in reverse open {
    if allowed[from].lowest.is_below(allowed[to].lowest) {
      allowed[from].lowest = allowed[to].lowest
    }
  }

  prices = allowed.map(range => range.lowest.halfway_to(range.highest))
  for at, range in ranges {
    if prices[at].is_below(range.lowest) or range.highest.is_below(prices[at]) {
      panic("the lines leave each area a price that its bids accept")
    }
  }

  prices
}
