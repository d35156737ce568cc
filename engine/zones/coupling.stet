// Clears zones that are joined by lines: first the areas, then their lots, and last their prices.

import ../bid { Bid }
import ../fraction { Fraction }
import ../search { Range }
import ./congestion { find_areas }
import ./grid { CouplingError, Line }
import ./prices { middle_prices }
import ./rounding { Rounded, round_area }

pub data ZoneOutcome {
  // The exact price in ticks. If several are allowed, it's the middle of the lowest and the
  // highest.
  price: Fraction,
  // The nearest tick, with a half going away from zero.
  rounded_price: i32,
  // The lots that the zone's own bids buy and sell. Neither is negative.
  bought: Int,
  sold: Int,
  // Each bid's lots, in the order of the zone's bids: positive if it buys, and negative if it
  // sells.
  awards: List<Int>,
}

pub data CoupledOutcome {
  // In the order of the zones.
  zones: List<ZoneOutcome>,
  // Each line's lots, in the order of the lines: positive from its first zone to its second.
  flows: List<Int>,
}

pub fn couple(zones: [List<Bid>], lines: [Line]) -> CoupledOutcome fails CouplingError {
  groups = grid.join(zones, lines)
  (areas, held) = find_areas(zones, groups, lines.size)

  var flows = copy held.flows, ranges = List<Range>()
  var area_of = List<Size>.filled(zones.size, 0)
  var rounded = List.filled(zones.size, Rounded { bought: 0, sold: 0, awards: [] })
  for number, area in areas {
    found = held.cross(area, zones)
    var share = found.share()
    ranges.push(found.range(edit share))
    lots = round_area(area, zones, held.exports, found.survey.place, edit share, edit flows)
    for at, zone in area.zones { (area_of[zone], rounded[zone]) = (number, lots[at]) }
  }

  prices = middle_prices(ranges, area_of, grid.tour(groups), flows)
  outcomes = List.filled_by(zones.size, zone => {
    price = prices[area_of[zone]]
    Rounded { bought, sold, awards } = rounded[zone]
    ZoneOutcome { price, rounded_price: search.nearest_tick(price), bought, sold, awards }
  })

  CoupledOutcome { zones: outcomes, flows }
}
