// Chooses each area's price, among those that its bids and its lines allow.

import ../fraction { Fraction }
import ../range { Range }
import ./compromise { Border, Wish, compromise }
import ./middles { Middles }
import ./tree { Tree, Way }

// `ranges` has the prices at which each area's own bids accept their quantities, and `area_of` has
// each zone's area. Flows between areas are exact. An area gets the middle of what's allowed,
// unless the zones' references move it.
//
// A range that's open at one end runs to the lowest or highest i32. If the zone reaches a buyer and
// a seller, the lines bring a real bound to that end. Otherwise it has a reference, and since no
// reference is beyond that end, the end never moves its price.
pub fn choose_prices(
  ranges: [Range],
  area_of: [Size],
  groups: [Tree],
  flows: [Int],
  references: [i32?],
) -> List<Fraction> {
  claim result.size == ranges.size and every at, range in ranges { range.holds(result[at].value()) }

  // Where there's room for more flow, the second area is no dearer than the first.
  open = tree.tour(groups)
    .filter(way => area_of[way.from] != area_of[way.to] and has_room(way, flows))
    .map(way => (area_of[way.from], area_of[way.to]))

  var allowed = copy ranges
  narrow(edit allowed, open)
  var middles = Middles()
  var prices = allowed.map(range => middles.of(range))

  wishes = find_wishes(references, area_of, allowed)
  if not wishes.is_empty() {
    for area, agreed in compromise(ranges.size, wishes, find_borders(groups, area_of, flows)) {
      if agreed is some(price) { allowed[area] = :only(price) }
    }

    // An area with no wish leaves its middle only as far as its lines make it.
    narrow(edit allowed, open)
    for area, range in take allowed { prices[area] = range.nearest_to(copy prices[area]) }
  }

  for at, range in ranges {
    if prices[at].is_below(range.lowest()) or range.highest().is_below(prices[at]) {
      panic("the lines leave each area a price that its bids accept")
    }
  }

  prices
}

fn has_room(way: Way, flows: [Int]) -> Bool { flows[way.line] * way.sign < way.limit }

// Leaves each area just the prices that the others can suit. `open` is in the order of a tour.
fn narrow(edit allowed: [Range], open: [(Size, Size)]) {
  for (from, to) in open {
    allowed.edit_two(from, to, (dear, cheap) => cheap.keep_at_most(dear.highest()))
  }

  for (from, to) in reverse open {
    allowed.edit_two(from, to, (dear, cheap) => dear.keep_at_least(cheap.lowest()))
  }
}

// A zone with a reference and a choice of prices wishes for the nearest that it's allowed. A
// compromise between such wishes is allowed too.
fn find_wishes(references: [i32?], area_of: [Size], allowed: [Range]) -> List<Wish> {
  var wishes = List<Wish>()
  for zone, reference in references {
    tick = reference else continue
    area = area_of[zone]
    if allowed[area].lowest() != allowed[area].highest() {
      wishes.push(Wish { area, price: (copy allowed[area]).price_for(tick) })
    }
  }

  wishes
}

// A line between areas is full at least one way. One that's closed both ways ties no prices.
fn find_borders(groups: [Tree], area_of: [Size], flows: [Int]) -> List<Border> {
  tree.outward(groups).filter_map(way => {
    (inner, outer) = (area_of[way.from], area_of[way.to])
    if inner == outer or way.limit == 0 and way.back_limit == 0 { return none }
    Border { inner, outer, outer_is_dearer: not has_room(way, flows) }
  })
}
