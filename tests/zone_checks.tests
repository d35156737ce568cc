// Checks the package's answer for some zones and lines against the model's.

import ../crossing { CoupledOutcome, CouplingError, Line }

import ./books { clear_zones, clear_zones_near }
import ./model
import ./ratio { Ratio, total, whole }
import ./shorthand { Curve }
import ./zone_model { Exact }

pub fn expect_agreement(zones: [List<Curve>], lines: [Line], references: [i32?] = []) {
  expect_same_lots(zones, lines, references)
  refusal = zone_model.refusal(zones, lines, references)
  outcome = clear_zones_near(zones, lines, references) catch CouplingError(error) {
    expect refusal == error
    return
  }

  expect refusal is none

  solutions = zone_model.solutions(zones, lines)
  exact = solutions[0]
  expect solutions.all(other => other == exact)

  expect_lots(outcome, lines, exact)
  for at, price in zone_model.prices(zones, lines, exact, references) {
    zone = outcome.zones[at]
    expect Ratio { top: zone.price.numerator, bottom: zone.price.denominator } == price
    expect zone.rounded_price == price.round(:half_up)
    if zone_model.missing_side(at, zones, lines) is not none { expect_idle(at, outcome, lines) }
  }
}

fn is_within_a_lot(lots: Int, exact: Ratio) -> Bool {
  whole(lots).minus(exact).abs().is_below(whole(1))
}

fn expect_lots(outcome: CoupledOutcome, lines: [Line], exact: Exact) {
  var surplus = outcome.zones.map(zone => zone.sold - zone.bought)
  for at, line in lines {
    flow = outcome.flows[at]
    expect is_within_a_lot(flow, exact.flows[at]) and -line.backward <= flow <= line.forward
    surplus[line.first] -= flow
    surplus[line.second] += flow
  }

  expect surplus.all(lots => lots == 0)
  for at, zone in outcome.zones {
    expect is_within_a_lot(zone.bought, total(exact.quantities[at].map(model.bought)))
    expect is_within_a_lot(zone.sold, total(exact.quantities[at].map(model.sold)))
    expect zone.awards == model.awards_for(exact.quantities[at], zone.bought, zone.sold)
    expect_largest_raised(at, outcome, lines, exact)
  }
}

// This is README.md's rule for a zone's totals and onward flows.
fn expect_largest_raised(zone: Int, outcome: CoupledOutcome, lines: [Line], exact: Exact) {
  var errors: List<Ratio> = [
    whole(outcome.zones[zone].bought).minus(total(exact.quantities[zone].map(model.bought))),
    total(exact.quantities[zone].map(model.sold)).minus(whole(outcome.zones[zone].sold)),
  ]

  for at in zone_model.onward_lines(zone, lines) {
    sign = if lines[at].first == zone { 1 } else { -1 }
    errors.push(whole(outcome.flows[at]).minus(exact.flows[at]).times(whole(sign)))
  }

  for up, gained in errors {
    for down, lost in errors {
      if gained.sign() <= 0 or lost.sign() >= 0 { continue }

      lead = whole(1).minus(gained).plus(lost).sign()
      expect lead > 0 or lead == 0 and up < down
    }
  }
}

// `clear_zones` answers as `clear_zones_near` does with no reference, and references move no lot.
fn expect_same_lots(zones: [List<Curve>], lines: [Line], references: [i32?]) {
  blank = List<i32?>.filled(references.size, none)
  plain = clear_zones(zones, lines) catch CouplingError(error) {
    expect clear_zones_near(zones, lines, blank) fails CouplingError(same) and same == error
    return
  }

  expect clear_zones_near(zones, lines, blank) == plain
  outcome = clear_zones_near(zones, lines, references)
  expect outcome.flows == plain.flows
  expect outcome.zones.map(zone => (zone.bought, zone.sold, zone.awards))
    == plain.zones.map(zone => (zone.bought, zone.sold, zone.awards))
}

fn expect_idle(zone: Int, outcome: CoupledOutcome, lines: [Line]) {
  expect outcome.zones[zone].awards.all(lots => lots == 0)
  for at, line in lines {
    if line.first == zone or line.second == zone { expect outcome.flows[at] == 0 }
  }
}
