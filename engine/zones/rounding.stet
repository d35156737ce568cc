// Rounds an area's flows, totals and awards to whole lots.
//
// Rounding each flow to its nearest lot could leave a zone out of balance. So this works outward
// from the first zone, and each zone rounds its totals and its onward flows to fit the flow that it
// was reached by. That's less than a lot from their exact sum, so there's always a way.

import big { Integer }

import ../bid { Bid }
import ../grains { Ratio }
import ../place { Place }
import ../share { Share }
import ./amounts {
  Amount, Flow, Scale, a_value_rounds_like_its_quantity, the_same_share_gives_the_same_value,
}
import ./spot { Spot }
import ./trades { Trades }
import ./tree { Branch, Tree }

// A zone's whole lots. `surplus` is what it sells less what it buys, before rounding.
pub data Rounded { bought: Int, sold: Int, awards: List<Int>, surplus: Amount }

pub spec fn Rounded.is_of(self, bids: [Bid], spot: Spot) -> Bool {
  spot.rounds_to(bids, @bought, @sold, @awards) and spot.has_surplus(bids, @surplus.ratio())
}

// What a zone's bids buy, what they sell, which is negative, and what flows in along its branch.
// It's in Integers of the area's scale before rounding, and in whole lots after.
type Balance<Number> { buying: Number, selling: Number, inflow: Number }

// Returns the lots of each of the area's zones, and fills in the flows on its lines.
pub fn round_area(
  area: Tree,
  zones: [List<Bid>],
  exports: [Int],
  place: Place,
  edit share: Share,
  edit flows: [Flow],
) -> List<Rounded> {
  spec here = Spot { place: place.index, share: (old share).value() }
  claim result.size == area.zones.size
  claim every at, zone in area.zones { zone < zones.size and result[at].is_of(zones[zone], here) }

  trades = survey_zones(area, zones, place, edit share)
  fraction = share.fraction()
  scale = Scale(trades.flat_map(zone => [zone.buying, zone.selling]), fraction)

  // The scale and the spot have the same share, in different terms.
  proof grains.two_ratios_equal_a_third(scale.share(), here.share, fraction.value())

  exact = exact_balances(area, trades, scale, exports)
  whole = round_balances(area, exact, scale, exports)
  write_flows(area, exact, whole, scale, edit flows)

  var rounded = List<Rounded>()
  for at, zone in area.zones {
    invariant share.is_like(old share) and rounded.size == at

    rounded.push(
      award_zone(
        trades[at],
        exact[at],
        whole[at],
        scale,
        edit share,
        proof_only(zones[zone]),
        proof_only(here),
      )
    )
  }

  rounded
}

fn survey_zones(area: Tree, zones: [List<Bid>], place: Place, edit share: Share) -> List<Trades> {
  spec here = Spot { place: place.index, share: (old share).value() }
  claim share.is_like(old share) and result.size == area.zones.size
  claim every at, zone in area.zones { zone < zones.size and result[at].is_of(zones[zone], here) }

  var trades = List<Trades>()
  for zone in area.zones { trades.push(Trades(zones[zone], place, edit share)) }
  trades
}

fn exact_balances(
  area: Tree,
  trades: [Trades],
  scale: Scale,
  exports: [Int],
) -> List<Balance<Integer>> {
  claim result.size == trades.size
  claim every at, zone in trades { has_totals(zone, result[at], scale) }

  var balances = List<Balance<Integer>>()
  for at, zone in trades {
    invariant balances.size == at and every k in 0..at { has_totals(trades[k], balances[k], scale) }

    (buying, selling) = (scale.measure(zone.buying), scale.measure(zone.selling))
    inflow = buying.add(selling).add(scale.per_lot.mul_int(exports[area.zones[at]]))
    balances.push(Balance { buying, selling, inflow })
  }

  // A branch also carries what the zones beyond it need.
  for Branch { parent, child, .. } in reverse area.branches {
    balances[parent].inflow = balances[parent].inflow.add(balances[child].inflow)
  }

  balances
}

spec fn has_totals(zone: Trades, exact: Balance<Integer>, scale: Scale) -> Bool {
  scale.measures(zone.buying, exact.buying) and scale.measures(zone.selling, exact.selling)
}

fn round_balances(
  area: Tree,
  exact: [Balance<Integer>],
  scale: Scale,
  exports: [Int],
) -> List<Balance<Int>> {
  claim result.size == exact.size
  claim every at, zone in exact { rounds_totals(result[at], zone, scale) }

  children = area.children()
  var whole = List<Balance<Int>>(), inflows = List.filled(exact.size, 0)
  for at, zone in exact {
    invariant whole.size == at and every k in 0..at { rounds_totals(whole[k], exact[k], scale) }

    // The parts are in the order that breaks ties.
    parts = [zone.buying, zone.selling] + children[at].map(child => exact[child].inflow)
    lots = apportion(inflows[at] - exports[area.zones[at]], parts, scale.per_lot)
    [buying, selling, ..] = lots else panic("every part is rounded")
    onward = lots.last_items(children[at].size)

    whole.push(Balance { buying, selling, inflow: inflows[at] })
    for k, child in children[at] { inflows[child] = onward[k] }
  }

  whole
}

spec fn rounds_totals(whole: Balance<Int>, exact: Balance<Integer>, scale: Scale) -> Bool {
  rounds_part(whole.buying, exact.buying, scale.per_lot)
    and rounds_part(whole.selling, exact.selling, scale.per_lot)
}

fn write_flows(
  area: Tree,
  exact: [Balance<Integer>],
  whole: [Balance<Int>],
  scale: Scale,
  edit flows: [Flow],
) {
  for Branch { child, way, .. } in area.branches {
    flows[way.line] = Flow {
      lots: whole[child].inflow * way.sign,
      exact: Amount { value: exact[child].inflow.mul_int(way.sign), per_lot: scale.per_lot },
    }
  }
}

// Shares a zone's rounded totals among its bids.
fn award_zone(
  zone: Trades,
  exact: Balance<Integer>,
  whole: Balance<Int>,
  scale: Scale,
  edit share: Share,
  bids: ProofOnly<List<Bid>>,
  here: ProofOnly<Spot>,
) -> Rounded {
  proved require zone.is_of(bids, here), here.share == share.value()
  proved require scale.share().is_same_as(here.share)
  proved require has_totals(zone, exact, scale), rounds_totals(whole, exact, scale)

  claim share.is_like(old share) and result.is_of(bids, here)

  proof {
    buying = Ratio { top: exact.buying.value(), bottom: scale.per_lot.value() }
    selling = Ratio { ..buying, top: exact.selling.value() }

    // The scale's share is the spot's, so the exact totals are the bids' quantities there.
    the_same_share_gives_the_same_value(zone.buying, scale.share(), here.share, buying)
    the_same_share_gives_the_same_value(zone.selling, scale.share(), here.share, selling)
    a_value_rounds_like_its_quantity(
      zone.buying,
      here.share,
      here.bought(bids),
      buying,
      whole.buying,
    )
    a_value_rounds_like_its_quantity(
      zone.selling,
      here.share,
      -here.sold(bids),
      selling,
      whole.selling,
    )
  }

  (bought, sold) = (whole.buying, -whole.selling)
  surplus = Amount { value: exact.buying.add(exact.selling).neg(), per_lot: scale.per_lot }
  Rounded { bought, sold, awards: zone.awards(bought, sold, edit share, bids, here), surplus }
}

// Rounds signed parts down, and then raises those with the largest remainders until they add up to
// `total`. In a tie, the earlier part is raised.
fn apportion(total: Int, parts: [Integer], per_lot: Integer) -> List<Int> {
  require per_lot.sign() > 0

  claim result.size == parts.size
  claim every at, part in parts { rounds_part(result[at], part, per_lot) }

  divided = parts.map(part => part.div_rem_floor(per_lot) else panic("a lot isn't zero"))
  floors = divided.map(part => part.quotient.to_int() else panic("a sum of lots fits an Int"))
  var order = List.filled_by(parts.size, at => at)
  order.sort_with((a, b) => divided[a].remainder.compare(divided[b].remainder) > 0)

  var lots = floors
  for at in order[..total - floors.sum()] {
    if divided[at].remainder.is_zero() { panic("the total is less than a lot from the parts' sum") }
    lots[at] = floors[at] + 1
  }

  lots
}

// Whether `lots` is less than a lot from the part.
spec fn rounds_part(lots: Int, part: Integer, per_lot: Integer) -> Bool {
  -per_lot.value() < lots * per_lot.value() - part.value() < per_lot.value()
}
