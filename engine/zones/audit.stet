// Checks an answer against the caller's own lines, so that the rules for lines hold whatever the
// walk through the grid did. No check here should ever fail.

import big { Integer }

import ../fraction { Fraction }
import ../grains { Ratio }
import ../range { Range }
import ./amounts { Amount, Flow }
import ./grid { Line }

// 1 if the line's flow leaves the zone, -1 if it enters, and otherwise 0.
spec fn direction(line: Line, zone: Int) -> Int {
  Int(line.first == zone) - Int(line.second == zone)
}

// A zone's exports less its imports.
pub spec fn net_exports(zone: Int, lines: [Line], flows: [Int]) -> Int {
  require lines.size <= flows.size

  range_list(0, lines.size).sum(at => direction(lines[at], zone) * flows[at])
}

// Whether a zone's exact exports less its imports are just `surplus`. Each of its flows is whole,
// or else has the same denominator.
pub spec fn has_exact_exports(zone: Int, lines: [Line], flows: [Ratio], surplus: Ratio) -> Bool {
  lines.size <= flows.size
    and (every at, line in lines {
      direction(line, zone) == 0 or flows[at].bottom == 1 or flows[at].bottom == surplus.bottom
    })
    and surplus.top == exports_over(surplus.bottom, zone, lines, flows)
}

spec fn exports_over(bottom: Int, zone: Int, lines: [Line], flows: [Ratio]) -> Int {
  require lines.size <= flows.size

  range_list(0, lines.size).sum(at => direction(lines[at], zone) * top_over(bottom, flows[at]))
}

spec fn top_over(bottom: Int, flow: Ratio) -> Int {
  opaque

  if flow.bottom == bottom { flow.top } else { flow.top * bottom }
}

// Whether the exact flow is within the line's limits and less than a lot from `lots`, and where it
// leaves room from one end to the other, that other is no dearer.
pub spec fn suits_line(line: Line, exact: Ratio, lots: Int, first: Ratio, second: Ratio) -> Bool {
  opaque

  exact.is_between(-line.backward, line.forward)
    and -exact.bottom < lots * exact.bottom - exact.top < exact.bottom
    and (exact.top == line.forward * exact.bottom or second.is_at_most(first))
    and (exact.top == -line.backward * exact.bottom or first.is_at_most(second))
}

// `ranges` has the prices that each area's own bids accept.
pub fn check_prices(ranges: [Range], prices: [Fraction]) {
  require prices.size == ranges.size

  claim every at, range in ranges { range.holds(prices[at].value()) }

  for at, range in ranges {
    if prices[at].is_below(range.lowest()) or range.highest().is_below(prices[at]) {
      panic("the lines leave each area a price that its bids accept")
    }
  }
}

// Takes the prices at the line's first and second zones.
pub fn check_line(line: Line, flow: Flow, first: Fraction, second: Fraction) {
  claim suits_line(line, flow.exact.ratio(), flow.lots, first.value(), second.value())
  claim -line.backward <= flow.lots <= line.forward
  claim flow.lots == line.forward or second.value().is_at_most(first.value())
  claim flow.lots == -line.backward or first.value().is_at_most(second.value())

  (to_most, to_least) = (flow.exact.compare(line.forward), flow.exact.compare(-Int(line.backward)))
  if to_most > 0 or to_least < 0 { panic("no flow passes its limit") }
  if flow.exact.compare(flow.lots - 1) <= 0 or flow.exact.compare(flow.lots + 1) >= 0 {
    panic("a flow is less than a lot from its exact value")
  }

  if to_most < 0 and first.is_below(second) or to_least > 0 and second.is_below(first) {
    panic("prices differ only across a line that's full toward the dearer zone")
  }
}

// `surpluses` has each zone's lots sold less its lots bought.
pub fn check_balance(lines: [Line], flows: [Int], surpluses: [Int]) {
  require flows.size == lines.size

  claim every zone, surplus in surpluses { surplus == net_exports(zone, lines, flows) }

  var exports = List.filled(surpluses.size, 0)
  for at, line in lines {
    invariant exports.size == surpluses.size
    invariant every zone, lots in exports { lots == net_exports(zone, lines[..at], flows) }

    exports[line.first] += flows[at]
    exports[line.second] -= flows[at]
  }

  if exports != surpluses { panic("every zone balances after rounding") }
}

pub fn check_exact_balance(lines: [Line], flows: [Flow], surpluses: [Amount]) {
  require flows.size == lines.size

  spec exact = flows.map(flow => flow.exact.ratio())
  claim every zone, surplus in surpluses { has_exact_exports(zone, lines, exact, surplus.ratio()) }

  var exports = List.filled(surpluses.size, Integer.from_int(0))
  for at, Line { first, second, .. } in lines {
    invariant exports.size == surpluses.size
    invariant every zone, surplus in surpluses {
      has_exact_exports(zone, lines[..at], exact, Ratio {
        ..surplus.ratio(),
        top: exports[zone].value(),
      })
    }

    exports[first] = exports[first].add(in_units_of(surpluses[first], flows[at].exact))
    exports[second] = exports[second].sub(in_units_of(surpluses[second], flows[at].exact))
  }

  for zone, surplus in surpluses {
    if exports[zone] != surplus.value { panic("every zone balances before rounding") }
  }
}

fn in_units_of(surplus: Amount, flow: Amount) -> Integer {
  claim flow.ratio().bottom == 1 or flow.ratio().bottom == surplus.ratio().bottom
  claim result.value() == top_over(surplus.ratio().bottom, flow.ratio())

  if flow.per_lot == surplus.per_lot { return flow.value }
  if flow.per_lot.to_int() != 1 { panic("a flow between areas is whole") }
  flow.value.mul(surplus.per_lot)
}
