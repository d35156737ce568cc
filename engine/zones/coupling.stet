// Clears zones that are joined by lines: first the areas, then their lots, and last their prices.

import ../bid { Bid }
import ../fraction { Fraction }
import ../range { Range }
import ../search
import ./amounts { Flow }
import ./audit
import ./borders { find_borders }
import ./congestion { Held, find_areas }
import ./faults { are_sound }
import ./grid { Line }
import ./outcome { CoupledOutcome, Exact, ZoneOutcome, is_at, is_balanced, respects_lines }
import ./prices { choose_prices }
import ./rounding { Rounded, round_area }
import ./spot { Spot }
import ./tree { Tree }

// `groups` has the zones that the lines join.
pub fn couple(
  zones: [List<Bid>],
  lines: [Line],
  groups: [Tree],
  references: [i32?],
) -> CoupledOutcome {
  proved require are_sound(lines, zones.size)

  claim is_balanced(result, lines) and respects_lines(result, zones, lines)
  claim any exact: Exact { exact.explains(result, zones, lines) }

  (areas, held) = find_areas(zones, groups, lines.size)
  var flows = held.flows.map(lots => Flow.whole(lots))
  (settled, ranges) = settle(areas, zones, held, edit flows)
  prices = price_areas(ranges, settled.map(zone => zone.area), groups, held, references)
  answer = CoupledOutcome {
    zones: price_zones(settled, ranges, prices, proof_only(zones)),
    flows: flows.map(flow => flow.lots),
  }

  check(answer, settled, flows, lines, proof_only(zones))
  answer
}

// Panics unless the answer keeps the rules for lines, both before and after rounding.
fn check(
  answer: CoupledOutcome,
  settled: [Settled],
  flows: [Flow],
  lines: [Line],
  zones: ProofOnly<List<List<Bid>>>,
) {
  proved require answer.zones.size == zones.size,
    settled.size == zones.size,
    are_sound(lines, zones.size)
  proved require answer.flows == flows.map(flow => flow.lots)
  proved require every at, zone in settled {
    is_at(answer.zones[at], zone.spot, zones[at])
      and zone.spot.has_surplus(zones[at], zone.lots.surplus.ratio())
  }

  claim is_balanced(answer, lines) and respects_lines(answer, zones, lines)
  claim any exact: Exact { exact.explains(answer, zones, lines) }

  audit.check_balance(lines, answer.flows, answer.zones.map(zone => zone.sold - zone.bought))
  audit.check_exact_balance(lines, flows, settled.map(zone => zone.lots.surplus))
  for at, line in lines {
    (first, second) = (answer.zones[line.first], answer.zones[line.second])
    audit.check_line(line, flows[at], first.price, second.price)
  }

  spec exact = Exact {
    spots: settled.map(zone => zone.spot),
    surpluses: settled.map(zone => zone.lots.surplus.ratio()),
    flows: flows.map(flow => flow.exact.ratio()),
  }

  prove exact.explains(answer, zones, lines)
}

// A zone whose area has been cleared.
type Settled { area: Size, lots: Rounded, spot: ProofOnly<Spot> }

spec fn Settled.is_of(self, bids: [Bid], ranges: [Range]) -> Bool {
  @lots.is_of(bids, @spot) and @area < ranges.size and @spot.suits_all_of(ranges[@area], bids)
}

// Clears and rounds every area. Returns each zone's lots, and each area's own range of prices.
fn settle(
  areas: [Tree],
  zones: [List<Bid>],
  held: Held,
  edit flows: [Flow],
) -> (List<Settled>, List<Range>) {
  claim result.0.size == zones.size
  claim every at, zone in result.0 { zone.is_of(zones[at], result.1) }

  var settled = List<Settled?>.filled(zones.size, none), ranges = List<Range>()
  for area in areas {
    invariant are_settled(settled, zones, ranges)

    found = held.cross(area, zones)
    var share = found.share()
    spec here = Spot { place: found.survey.place.index, share: share.value() }
    ranges.push(found.range(edit share))
    lots = round_area(area, zones, held.exports, found.survey.place, edit share, edit flows)
    for at, zone in area.zones {
      proof spot.a_spot_suits_its_range(here, found, ranges[ranges.size - 1], zones[zone])
      settled[zone] = Settled { area: ranges.size - 1, lots: lots[at], spot: proof_only(here) }
    }
  }

  (settled.map(zone => zone else panic("every zone is in an area")), ranges)
}

spec fn are_settled(settled: [Settled?], zones: [List<Bid>], ranges: [Range]) -> Bool {
  settled.size == zones.size and every at, entry in settled {
    if entry is some(zone) { zone.is_of(zones[at], ranges) }
  }
}

fn price_areas(
  ranges: [Range],
  area_of: [Size],
  groups: [Tree],
  held: Held,
  references: [i32?],
) -> List<Fraction> {
  claim result.size == ranges.size and every at, range in ranges { range.holds(result[at].value()) }

  prices = choose_prices(ranges, area_of, find_borders(groups, area_of, held.flows), references)
  audit.check_prices(ranges, prices)
  prices
}

fn price_zones(
  settled: [Settled],
  ranges: [Range],
  prices: [Fraction],
  zones: ProofOnly<List<List<Bid>>>,
) -> List<ZoneOutcome> {
  proved require settled.size == zones.size,
    every at, zone in settled { zone.is_of(zones[at], ranges) }
  proved require prices.size == ranges.size,
    every at, range in ranges { range.holds(prices[at].value()) }

  claim result.size == zones.size
  claim every at, zone in result { is_at(zone, settled[at].spot, zones[at]) }
  claim every at, zone in result { zone.awards == settled[at].lots.awards }

  var outcomes = List<ZoneOutcome>()
  for at, Settled { area, lots, .. } in settled {
    invariant outcomes.size == at
      and every k, zone in outcomes { is_at(zone, settled[k].spot, zones[k]) }

    (price, Rounded { bought, sold, awards, .. }) = (prices[area], lots)
    outcomes.push(ZoneOutcome {
      price,
      rounded_price: search.nearest_tick(price),
      bought,
      sold,
      awards,
    })
  }

  outcomes
}
