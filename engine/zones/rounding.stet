// Rounds an area's flows, totals and awards to whole lots.
//
// Rounding each flow to its nearest lot could leave a zone out of balance. So this works outward
// from the first zone, and each zone rounds its totals and its onward flows to fit the flow that it
// was reached by. That's less than a lot from their exact sum, so there's always a way.

import big { Integer }

import ../bid { Bid }
import ../place { Place }
import ../share { Share }
import ./amounts { Amounts }
import ./grid { Area, Branch }
import ./trades { Trades }

pub data Rounded { bought: Int, sold: Int, awards: List<Int> }

// Returns the lots of each of the area's zones, and fills in the flows on its lines.
pub fn round_area(
  area: Area,
  zones: [List<Bid>],
  exports: [Int],
  place: Place,
  edit share: Share,
  edit flows: [Int],
) -> List<Rounded> {
  trades = area.zones.map(zone => Trades(zones[zone], place, edit share))
  totals = Amounts(trades.flat_map(zone => [zone.buying(), zone.selling()]), share.plus(0))
  exact = exact_inflows(area, totals, exports)

  var onward = List.filled(area.zones.size, List<Size>())
  for at, branch in area.branches { onward[branch.parent].push(at + 1) }

  var rounded = List<Rounded>(), inflows = List.filled(area.zones.size, 0)
  for at, zone in area.zones {
    parts = totals.values[2 * at..2 * at + 2] + onward[at].map(next => exact[next])
    lots = apportion(inflows[at] - exports[zone], parts, totals.per_lot)
    for k, next in onward[at] { inflows[next] = lots[2 + k] }

    (bought, sold) = (lots[0], -lots[1])
    rounded.push(Rounded { bought, sold, awards: trades[at].awards(bought, sold, edit share) })
  }

  for at, Branch { way, .. } in area.branches { flows[way.line] = inflows[at + 1] * way.sign }
  rounded
}

// Returns the exact flow into each zone along its branch. `totals` has each zone's lots bought, and
// then its signed lots sold.
fn exact_inflows(area: Area, totals: Amounts, exports: [Int]) -> List<Integer> {
  Amounts { values, per_lot } = totals
  var inflows = List.filled_by(area.zones.size, at => {
    values[2 * at].add(values[2 * at + 1]).add(per_lot.mul_int(exports[area.zones[at]]))
  })

  for at, Branch { parent, way } in reverse area.branches {
    has_room = inflows[at + 1].compare(per_lot.mul_int(way.limit)) < 0
      and inflows[at + 1].compare(per_lot.mul_int(-Int(way.back_limit))) > 0
    if not has_room { panic("a line within an area has room both ways") }
    inflows[parent] = inflows[parent].add(inflows[at + 1])
  }

  if not inflows[0].is_zero() { panic("an area balances") }
  inflows
}

// Rounds signed parts down, and then raises those with the largest remainders until they add up to
// `total`. In a tie, the earlier part is raised.
fn apportion(total: Int, parts: [Integer], per_lot: Integer) -> List<Int> {
  divided = parts.map(part => part.div_rem_floor(per_lot) else panic("a lot isn't zero"))
  var lots = divided.map(part => part.quotient.to_int() else panic("a sum of lots fits an Int"))
  var order = List.filled_by(parts.size, at => at)
  order.sort_with((a, b) => divided[a].remainder.compare(divided[b].remainder) > 0)
  for at in order[..total - lots.sum()] { lots[at] += 1 }
  lots
}
