// What clearing zones gives, and the words in which `clear_zones` claims that it's right.

import big

import ../bid { Bid }
import ../fraction { Fraction }
import ../grains { Ratio }
import ./audit { has_exact_exports, net_exports, suits_line }
import ./grid { Line }
import ./spot { Spot }

pub data ZoneOutcome {
  // The exact price in ticks. If several are allowed, it's the middle of the lowest and the
  // highest, unless a reference moves it.
  price: Fraction,
  // The nearest tick, with a half going away from zero.
  rounded_price: i32,
  // The lots that the zone's own bids buy and sell. Neither is negative.
  bought: Int,
  sold: Int,
  // Each bid's lots, in the order of the zone's bids: positive if it buys, and negative if it
  // sells.
  awards: List<Int>,
}

pub data CoupledOutcome {
  // In the order of the zones.
  zones: List<ZoneOutcome>,
  // Each line's lots, in the order of the lines: positive from its first zone to its second.
  flows: List<Int>,
}

// A project that imports the package can't print a record that holds a list, unless it's Shown.
pub ZoneOutcome is Shown {
  fn text(self) -> Text {
    "price {@price} (about {@rounded_price}), bought {@bought}, sold {@sold}, awards {@awards}"
  }
}

pub CoupledOutcome is Shown {
  fn text(self) -> Text {
    var rows = List<Text>()
    for at, zone in @zones { rows.push("zone {at}: {zone}") }
    for at, flow in @flows { rows.push("line {at}: flow {flow}") }
    rows.join("\n")
  }
}

// Whether the zone's price and lots are right for its bids' quantities at this spot.
pub spec fn is_at(zone: ZoneOutcome, spot: Spot, bids: [Bid]) -> Bool {
  opaque

  price = zone.price.value()
  (every bid in bids { spot.suits(bid, price) })
    and big.is_rounded_quotient(zone.rounded_price, price.top, price.bottom, :half_up)
    and spot.rounds_to(bids, zone.bought, zone.sold, zone.awards)
}

// An auction before rounding: each zone's spot and its lots sold less bought, and each line's flow.
pub spec data Exact { spots: List<Spot>, surpluses: List<Ratio>, flows: List<Ratio> }

// Whether these quantities and flows balance every zone, the outcome's prices are right for them,
// and its whole lots are those, rounded.
pub spec fn Exact.explains(
  self,
  outcome: CoupledOutcome,
  zones: [List<Bid>],
  lines: [Line],
) -> Bool {
  has_shape(outcome, zones, lines)
    and @spots.size == zones.size
    and @surpluses.size == zones.size
    and @flows.size == lines.size
    and (every at, bids in zones {
      is_at(outcome.zones[at], @spots[at], bids)
        and @spots[at].has_surplus(bids, @surpluses[at])
        and has_exact_exports(at, lines, @flows, @surpluses[at])
    })
    and every at, line in lines {
      suits_line(
        line,
        @flows[at],
        outcome.flows[at],
        price_at(outcome, line.first),
        price_at(outcome, line.second),
      )
    }
}

spec fn has_shape(outcome: CoupledOutcome, zones: [List<Bid>], lines: [Line]) -> Bool {
  outcome.zones.size == zones.size and outcome.flows.size == lines.size and every line in lines {
    0 <= line.first < zones.size and 0 <= line.second < zones.size
  }
}

spec fn price_at(outcome: CoupledOutcome, zone: Int) -> Ratio {
  require 0 <= zone < outcome.zones.size

  outcome.zones[zone].price.value()
}

// Whether each zone's lots bought plus exports equal its lots sold plus imports.
pub spec fn is_balanced(outcome: CoupledOutcome, lines: [Line]) -> Bool {
  outcome.flows.size == lines.size and every at, zone in outcome.zones {
    zone.bought + net_exports(at, lines, outcome.flows) == zone.sold
  }
}

// Whether no flow passes its limit, and prices differ only across a line that's full toward the
// dearer zone.
pub spec fn respects_lines(outcome: CoupledOutcome, zones: [List<Bid>], lines: [Line]) -> Bool {
  has_shape(outcome, zones, lines) and every at, line in lines {
    (flow, first, second) =
      (outcome.flows[at], price_at(outcome, line.first), price_at(outcome, line.second))
    -line.backward <= flow <= line.forward
      and (flow == line.forward or second.is_at_most(first))
      and (flow == -line.backward or first.is_at_most(second))
  }
}
