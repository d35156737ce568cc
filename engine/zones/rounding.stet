// Rounds an area's flows, totals and awards to whole lots.
//
// Rounding each flow to its nearest lot could leave a zone out of balance. So this works outward
// from the first zone, and each zone rounds its totals and its onward flows to fit the flow that it
// was reached by. That's less than a lot from their exact sum, so there's always a way.

import big { Integer }

import ../bid { Bid }
import ../grains { Ratio }
import ../place { Place }
import ../share { Share }
import ./amounts { Amount, Amounts, Flow, a_value_rounds_like_its_quantity, is_value_of }
import ./spot { Spot }
import ./trades { Trades }
import ./tree { Branch, Tree }

// A zone's whole lots. `surplus` is what it sells less what it buys, before rounding.
pub data Rounded { bought: Int, sold: Int, awards: List<Int>, surplus: Amount }

pub spec fn Rounded.is_of(self, bids: [Bid], spot: Spot) -> Bool {
  spot.rounds_to(bids, @bought, @sold, @awards) and spot.has_surplus(bids, @surplus.ratio())
}

// Returns the lots of each of the area's zones, and fills in the flows on its lines.
pub fn round_area(
  area: Tree,
  zones: [List<Bid>],
  exports: [Int],
  place: Place,
  edit share: Share,
  edit flows: [Flow],
) -> List<Rounded> {
  spec here = Spot { place: place.index, share: (old share).value() }
  claim result.size == area.zones.size
  claim every at, zone in area.zones { zone < zones.size and result[at].is_of(zones[zone], here) }

  var trades = List<Trades>()
  for at, zone in area.zones {
    invariant share.is_like(old share) and trades.size == at
    invariant every k in 0..at {
      area.zones[k] < zones.size and trades[k].is_of(zones[area.zones[k]], here)
    }

    trades.push(Trades(zones[zone], place, edit share))
  }

  totals = exact_totals(trades, edit share)
  exact = exact_inflows(area, totals, exports)

  var onward = List.filled(area.zones.size, List<Size>())
  for at, branch in area.branches { onward[branch.parent].push(at + 1) }

  var rounded = List<Rounded>(), inflows = List.filled(area.zones.size, 0)
  for at, zone in area.zones {
    invariant share.is_like(old share) and rounded.size == at
    invariant every k in 0..at { rounded[k].is_of(zones[area.zones[k]], here) }

    parts = totals.values[2 * at..2 * at + 2] + onward[at].map(next => exact[next])
    lots = apportion(inflows[at] - exports[zone], parts, totals.per_lot)
    for k, next in onward[at] { inflows[next] = lots[2 + k] }

    rounded.push(
      round_zone(
        trades[at],
        parts,
        totals.per_lot,
        lots,
        edit share,
        proof_only(zones[zone]),
        proof_only(here),
      )
    )
  }

  for at, Branch { way, .. } in area.branches {
    flow = Amount { value: exact[at + 1].mul_int(way.sign), per_lot: totals.per_lot }
    flows[way.line] = Flow { lots: inflows[at + 1] * way.sign, exact: flow }
  }

  rounded
}

// Returns two amounts for each zone: its lots bought, and then its signed lots sold.
fn exact_totals(trades: [Trades], edit share: Share) -> Amounts {
  claim share.is_like(old share) and result.values.size == 2 * trades.size
  claim every at, zone in trades {
    has_totals(
      zone,
      share.value(),
      result.values[2 * at],
      result.values[2 * at + 1],
      result.per_lot,
    )
  }

  sums = List.filled_by(2 * trades.size, at => if at % 2 == 0 {
    trades[at / 2].buying
  } else {
    trades[at / 2].selling
  })

  reduced = share.fraction()
  totals = Amounts(sums, reduced)

  // The share in lowest terms is the same share.
  prove every at, sum in sums {
    is_value_of(sum, share.value(), totals.values[at].value(), totals.per_lot.value())
  } by {
    amounts.the_same_share_gives_the_same_value(
      sum,
      reduced.value(),
      share.value(),
      totals.values[at].value(),
      totals.per_lot.value(),
    )
  }

  totals
}

spec fn has_totals(
  zone: Trades,
  share: Ratio,
  buying: Integer,
  selling: Integer,
  per_lot: Integer,
) -> Bool {
  is_value_of(zone.buying, share, buying.value(), per_lot.value())
    and is_value_of(zone.selling, share, selling.value(), per_lot.value())
}

// The first two `parts` are the zone's exact totals, and `lots` has the parts rounded.
fn round_zone(
  zone: Trades,
  parts: [Integer],
  per_lot: Integer,
  lots: [Int],
  edit share: Share,
  bids: ProofOnly<List<Bid>>,
  here: ProofOnly<Spot>,
) -> Rounded {
  proved require zone.is_of(bids, here),
    here.share == share.value(),
    are_within_a_lot(lots, parts, per_lot)
  proved require parts.size >= 2, has_totals(zone, here.share, parts[0], parts[1], per_lot)

  claim share.is_like(old share) and result.is_of(bids, here)

  proof {
    buying = Ratio { top: parts[0].value(), bottom: per_lot.value() }
    selling = Ratio { ..buying, top: parts[1].value() }
    a_value_rounds_like_its_quantity(zone.buying, here.share, here.bought(bids), buying, lots[0])
    a_value_rounds_like_its_quantity(zone.selling, here.share, -here.sold(bids), selling, lots[1])
  }

  (bought, sold) = (lots[0], -lots[1])
  surplus = Amount { value: parts[0].add(parts[1]).neg(), per_lot }
  Rounded { bought, sold, awards: zone.awards(bought, sold, edit share, bids, here), surplus }
}

// Returns the exact flow into each zone along its branch.
fn exact_inflows(area: Tree, totals: Amounts, exports: [Int]) -> List<Integer> {
  Amounts { values, per_lot } = totals
  var inflows = List.filled_by(area.zones.size, at => {
    values[2 * at].add(values[2 * at + 1]).add(per_lot.mul_int(exports[area.zones[at]]))
  })

  for at, Branch { parent, .. } in reverse area.branches {
    inflows[parent] = inflows[parent].add(inflows[at + 1])
  }

  inflows
}

// Rounds signed parts down, and then raises those with the largest remainders until they add up to
// `total`. In a tie, the earlier part is raised.
fn apportion(total: Int, parts: [Integer], per_lot: Integer) -> List<Int> {
  require per_lot.sign() > 0

  claim are_within_a_lot(result, parts, per_lot)

  divided = parts.map(part => part.div_rem_floor(per_lot) else panic("a lot isn't zero"))
  floors = divided.map(part => part.quotient.to_int() else panic("a sum of lots fits an Int"))
  var order = List.filled_by(parts.size, at => at)
  order.sort_with((a, b) => divided[a].remainder.compare(divided[b].remainder) > 0)

  var lots = floors
  for at in order[..total - floors.sum()] {
    if divided[at].remainder.is_zero() { panic("the total is less than a lot from the parts' sum") }
    lots[at] = floors[at] + 1
  }

  lots
}

spec fn are_within_a_lot(lots: [Int], parts: [Integer], per_lot: Integer) -> Bool {
  lots.size == parts.size and every at, part in parts {
    -per_lot.value() < lots[at] * per_lot.value() - part.value() < per_lot.value()
  }
}
