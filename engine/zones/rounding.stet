// Rounds an area's flows, totals and awards to whole lots.
//
// Rounding each flow to its nearest lot could leave a zone out of balance. So this works outward
// from the first zone, and each zone rounds its totals and its onward flows to fit the flow that it
// was reached by. That's less than a lot from their exact sum, so there's always a way.

import big { Integer }

import ../bid { Bid }
import ../long_line { LongLine }
import ../place { Place }
import ../share { Share }
import ./amounts { Amount, Amounts, Flow }
import ./grid { Area, Branch }
import ./spot { Spot }
import ./trades { Trades }

// A zone's whole lots. `surplus` is what it sells less what it buys, before rounding.
pub data Rounded { bought: Int, sold: Int, awards: List<Int>, surplus: Amount }

pub spec fn Rounded.is_of(self, bids: [Bid], spot: Spot) -> Bool {
  spot.rounds_to(bids, @bought, @sold, @awards) and spot.has_surplus(bids, @surplus.ratio())
}

// Returns the lots of each of the area's zones, and fills in the flows on its lines.
pub fn round_area(
  area: Area,
  zones: [List<Bid>],
  exports: [Int],
  place: Place,
  edit share: Share,
  edit flows: [Flow],
) -> List<Rounded> {
  spec here = Spot { place: place.index, share: (old share).value() }
  claim result.size == area.zones.size
  claim every at, zone in area.zones { zone < zones.size and result[at].is_of(zones[zone], here) }

  var trades = List<Trades>(), sums = List<LongLine>()
  for at, zone in area.zones {
    invariant share.is_like(old share) and trades.size == at and sums.size == 2 * at
    invariant every k in 0..at {
      area.zones[k] < zones.size
        and trades[k].is_of(zones[area.zones[k]], here)
        and sums[2 * k] == trades[k].buying
        and sums[2 * k + 1] == trades[k].selling
    }

    next = Trades(zones[zone], place, edit share)
    sums.push(next.buying)
    sums.push(next.selling)
    trades.push(next)
  }

  reduced = share.plus(0)
  totals = Amounts(sums, reduced)
  exact = exact_inflows(area, totals, exports)

  var onward = List.filled(area.zones.size, List<Size>())
  for at, branch in area.branches { onward[branch.parent].push(at + 1) }

  var rounded = List<Rounded>(), inflows = List.filled(area.zones.size, 0)
  for at, zone in area.zones {
    invariant share.is_like(old share) and rounded.size == at
    invariant every k in 0..at { rounded[k].is_of(zones[area.zones[k]], here) }

    parts = totals.values[2 * at..2 * at + 2] + onward[at].map(next => exact[next])
    lots = apportion(inflows[at] - exports[zone], parts, totals.per_lot)
    for k, next in onward[at] { inflows[next] = lots[2 + k] }

    (bought, sold) = (lots[0], -lots[1])
    proof {
      per_lot = totals.per_lot.value()
      amounts.a_value_rounds_like_its_quantity(
        sums[2 * at],
        here.share,
        reduced.value(),
        here.bought(zones[zone]),
        parts[0].value(),
        per_lot,
        bought,
      )
      amounts.a_value_rounds_like_its_quantity(
        sums[2 * at + 1],
        here.share,
        reduced.value(),
        -here.sold(zones[zone]),
        parts[1].value(),
        per_lot,
        -sold,
      )
    }

    awards = trades[at].awards(bought, sold, edit share, proof_only(zones[zone]), proof_only(here))
    surplus = Amount { value: parts[0].add(parts[1]).neg(), per_lot: totals.per_lot }
    rounded.push(Rounded { bought, sold, awards, surplus })
  }

  for at, Branch { way, .. } in area.branches {
    flow = Amount { value: exact[at + 1].mul_int(way.sign), per_lot: totals.per_lot }
    flows[way.line] = Flow { lots: inflows[at + 1] * way.sign, exact: flow }
  }

  rounded
}

// Returns the exact flow into each zone along its branch. `totals` has each zone's lots bought, and
// then its signed lots sold.
fn exact_inflows(area: Area, totals: Amounts, exports: [Int]) -> List<Integer> {
  Amounts { values, per_lot } = totals
  var inflows = List.filled_by(area.zones.size, at => {
    values[2 * at].add(values[2 * at + 1]).add(per_lot.mul_int(exports[area.zones[at]]))
  })

  for at, Branch { parent, .. } in reverse area.branches {
    inflows[parent] = inflows[parent].add(inflows[at + 1])
  }

  inflows
}

// Rounds signed parts down, and then raises those with the largest remainders until they add up to
// `total`. In a tie, the earlier part is raised.
fn apportion(total: Int, parts: [Integer], per_lot: Integer) -> List<Int> {
  require per_lot.sign() > 0

  claim result.size == parts.size
  claim every at, part in parts {
    -per_lot.value() < result[at] * per_lot.value() - part.value() < per_lot.value()
  }

  divided = parts.map(part => part.div_rem_floor(per_lot) else panic("a lot isn't zero"))
  floors = divided.map(part => part.quotient.to_int() else panic("a sum of lots fits an Int"))
  var order = List.filled_by(parts.size, at => at)
  order.sort_with((a, b) => divided[a].remainder.compare(divided[b].remainder) > 0)

  var lots = floors
  for at in order[..total - floors.sum()] {
    invariant lots.size == parts.size
    invariant every k, floor in floors {
      lots[k] == floor or lots[k] == floor + 1 and divided[k].remainder.value() > 0
    }

    if divided[at].remainder.is_zero() { panic("the total is less than a lot from the parts' sum") }
    lots[at] = floors[at] + 1
  }

  lots
}
