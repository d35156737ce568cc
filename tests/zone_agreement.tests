// Compares the package with the model on random zones and lines.

import random { Rng }
import ../crossing { CoupledOutcome, CouplingError, Line }

import ./books {
  Scale, clear, clear_near, clear_zones, clear_zones_near, draw, draw_book, draw_shallow_book,
  draw_stepped_book,
}
import ./model
import ./ratio { Ratio, total, whole }
import ./shorthand { Curve }
import ./zone_model { Exact }

// Deals a book out to zones, some of which may get no bids.
fn deal(edit rng: Rng, book: [Curve], count: Size) -> List<List<Curve>> {
  var zones = List.filled(count, List<Curve>())
  for curve in book { zones[rng.below(count)].push(curve) }
  zones
}

// Limits are about as large as the bids, so that some lines fill and some are just full.
fn draw_limit(edit rng: Rng, lots: Scale) -> i32 {
  if rng.below(8) == 0 { return 0 }

  i32(match lots {
    :tiny => 1 + rng.below(3)
    :modest => 1 + rng.below(60)
    :any_size => rng.below(1 << 31)
    :extreme => [1, 2, i32.max_value() - 1, i32.max_value()][rng.below(4)]
  })
}

// Draws a forest, with its zones and lines in any order.
fn draw_lines(edit rng: Rng, zones: Size, lots: Scale) -> List<Line> {
  var names = List.filled_by(zones, zone => zone), lines = List<Line>()
  rng.shuffle(edit names)
  for at in 1..zones {
    if rng.below(12) == 0 { continue }

    var ends = [names[at], names[if rng.below(2) == 0 { at - 1 } else { rng.below(at) }]]
    rng.shuffle(edit ends)
    (forward, backward) = (draw_limit(edit rng, lots), draw_limit(edit rng, lots))
    lines.push(Line { first: ends[0], second: ends[1], forward, backward })
  }

  rng.shuffle(edit lines)
  lines
}

fn is_near(lots: Int, exact: Ratio) -> Bool { whole(lots).minus(exact).abs().is_below(whole(1)) }

fn expect_lots(outcome: CoupledOutcome, lines: [Line], exact: Exact) {
  var surplus = outcome.zones.map(zone => zone.sold - zone.bought)
  for at, line in lines {
    flow = outcome.flows[at]
    expect is_near(flow, exact.flows[at]) and -line.backward <= flow <= line.forward
    surplus[line.first] -= flow
    surplus[line.second] += flow
  }

  expect surplus.all(lots => lots == 0)
  for at, zone in outcome.zones {
    expect is_near(zone.bought, total(exact.quantities[at].map(model.bought)))
    expect is_near(zone.sold, total(exact.quantities[at].map(model.sold)))
    expect zone.awards == model.awards_for(exact.quantities[at], zone.bought, zone.sold)
    expect_largest_raised(at, outcome, lines, exact)
  }
}

// This is README.md's rule for a zone's totals and onward flows.
fn expect_largest_raised(zone: Int, outcome: CoupledOutcome, lines: [Line], exact: Exact) {
  var errors: List<Ratio> = [
    whole(outcome.zones[zone].bought).minus(total(exact.quantities[zone].map(model.bought))),
    total(exact.quantities[zone].map(model.sold)).minus(whole(outcome.zones[zone].sold)),
  ]

  for at in zone_model.onward_lines(zone, lines) {
    sign = if lines[at].first == zone { 1 } else { -1 }
    errors.push(whole(outcome.flows[at]).minus(exact.flows[at]).times(whole(sign)))
  }

  for up, gained in errors {
    for down, lost in errors {
      if gained.sign() <= 0 or lost.sign() >= 0 { continue }

      lead = whole(1).minus(gained).plus(lost).sign()
      expect lead > 0 or lead == 0 and up < down
    }
  }
}

fn expect_agreement(zones: [List<Curve>], lines: [Line]) {
  refusal = zone_model.refusal(zones, lines, [])
  outcome = clear_zones(zones, lines) catch CouplingError(error) {
    expect refusal == error
    return
  }

  expect refusal is none

  // The rules leave just one set of quantities and flows.
  solutions = zone_model.solutions(zones, lines)
  exact = solutions[0]
  expect solutions.all(other => other == exact)

  expect_lots(outcome, lines, exact)
  for at, price in zone_model.prices(zones, lines, exact) {
    zone = outcome.zones[at]
    expect Ratio { top: zone.price.numerator, bottom: zone.price.denominator } == price
    expect zone.rounded_price == price.round(:half_up)
  }
}

test "random zones clear as the model says" (seed: Int, prices: Scale, lots: Scale) {
  var rng = random.new(seed)
  for count in [2, 3, 4] {
    book = draw_book(edit rng, 2 + rng.below(2 * count), prices, lots)
    expect_agreement(deal(edit rng, book, count), draw_lines(edit rng, count, lots))
  }
}

test "zones with many steps at one price clear as the model says" (
  seed: Int,
  prices: Scale,
  lots: Scale,
) {
  var rng = random.new(seed)
  for count in [2, 3, 4] {
    book = draw_stepped_book(edit rng, 2 + rng.below(2 * count), prices, lots)
    expect_agreement(deal(edit rng, book, count), draw_lines(edit rng, count, lots))
  }
}

test "six zones of limit orders clear as the model says" (seed: Int) {
  var rng = random.new(seed)
  book = draw_book(edit rng, 10, :tiny, :tiny).map(curve => copy curve[..1])
  expect_agreement(deal(edit rng, book, 6), draw_lines(edit rng, 6, :tiny))
}

// A part is only split at the middle of its range if it has four zones of five, or more.
test "six zones that split off one at a time clear as the model says" (seed: Int, prices: Scale) {
  var rng = random.new(seed)
  var zones = deal(edit rng, draw_book(edit rng, 3, prices, :tiny), 6)
  for at, order in draw_book(edit rng, 6, prices, :tiny) {
    zones[at].append([[(order[0].0, -30)], [(i32.max_value(), 2)]])
  }

  expect_agreement(zones, draw_lines(edit rng, 6, :tiny))
}

test "zones of the shallowest slopes clear as the model says" (seed: Int) {
  var rng = random.new(seed)
  book = draw_shallow_book(edit rng, 5)
  expect_agreement(deal(edit rng, book, 3), draw_lines(edit rng, 3, :tiny))
}

test "any lines are refused as the model says" (seed: Int) {
  var rng = random.new(seed)
  for count in [0, 1, 2, 3, 4].repeat(4) {
    zones = List.filled_by(count, _ => draw_book(edit rng, 1, :tiny, :tiny))
    lines = List.filled_by(rng.below(5), _ => Line {
      first: rng.below(count + 1) - Int(rng.below(9) == 0),
      second: rng.below(count + 1) - Int(rng.below(9) == 0),
      forward: i32(rng.below(9) - 1),
      backward: i32(rng.below(9) - 1),
    })

    expect_agreement(zones, lines)
  }
}

// Draws a dozen zones that each have a buyer and a seller.
fn draw_zones(edit rng: Rng, prices: Scale, lots: Scale) -> List<List<Curve>> {
  book = draw_stepped_book(edit rng, 40, prices, lots)
  var zones = deal(edit rng, book, 12)
  for edit zone in zones { zone.push([(0, 1), (1, -1)]) }
  zones
}

test "a zone with no lines gets a single book's answer" (seed: Int, prices: Scale, lots: Scale) {
  var rng = random.new(seed)
  zones = draw_zones(edit rng, prices, lots)
  for at, zone in clear_zones(zones, []).zones {
    alone = clear(zones[at])
    expect (zone.price, zone.rounded_price) == (alone.price, alone.rounded_price)
    expect (zone.bought, zone.sold, zone.awards) == (alone.volume, alone.volume, alone.awards)
  }
}

test "the order of the bids changes no price, flow or total" (
  seed: Int,
  prices: Scale,
  lots: Scale,
) {
  var rng = random.new(seed)
  var zones = draw_zones(edit rng, prices, lots)
  lines = draw_lines(edit rng, zones.size, lots)
  before = clear_zones(zones, lines)
  for edit book in zones { rng.shuffle(edit book) }
  after = clear_zones(zones, lines)

  expect after.flows == before.flows
  expect after.zones.map(zone => (zone.price, zone.bought, zone.sold))
    == before.zones.map(zone => (zone.price, zone.bought, zone.sold))
}

// Returns each zone's new number, the zones in their new order, and the lines, turned and shuffled.
fn renumber(
  edit rng: Rng,
  zones: [List<Curve>],
  lines: [Line],
) -> (List<Int>, List<List<Curve>>, List<Line>) {
  var moved_to = List<Int>.filled_by(zones.size, zone => zone), moved = copy zones
  rng.shuffle(edit moved_to)
  for at, book in zones { moved[moved_to[at]] = book }
  var turned = lines.map(line => Line {
    first: moved_to[line.second],
    second: moved_to[line.first],
    forward: line.backward,
    backward: line.forward,
  })

  rng.shuffle(edit turned)
  (moved_to, moved, turned)
}

test "the order of the zones and lines changes no price" (seed: Int, prices: Scale, lots: Scale) {
  var rng = random.new(seed)
  zones = draw_zones(edit rng, prices, lots)
  lines = draw_lines(edit rng, zones.size, lots)

  (moved_to, moved, turned) = renumber(edit rng, zones, lines)
  after = clear_zones(moved, turned)
  for at, zone in clear_zones(zones, lines).zones {
    expect after.zones[moved_to[at]].price == zone.price
  }
}

fn draw_references(edit rng: Rng, count: Size, prices: Scale) -> List<i32?> {
  List<i32?>.filled_by(count, _ => if rng.below(4) == 0 { none } else { draw(edit rng, prices) })
}

// Draws zones whose orders just fill most of the lines, so that they have ranges of prices and
// their references often clash. A few have a slope, which sets a price between ticks.
fn draw_thin_zones(edit rng: Rng, count: Size) -> (List<List<Curve>>, List<Line>) {
  var lines = draw_lines(edit rng, count, :tiny), exports = List.filled(count, 0)
  for edit line in lines {
    flow = if rng.below(2) == 0 { line.forward } else { -line.backward }
    exports[line.first] += flow
    exports[line.second] -= flow
    if rng.below(5) == 0 {
      (line.forward, line.backward) = (line.forward + 1, line.backward + 1)
    }
  }

  zones = List<List<Curve>>.filled_by(count, zone => {
    (bought, sold) = (i32(1 + max(-exports[zone], 0)), i32(1 + max(exports[zone], 0)))
    (low, high) = (i32(-30 - rng.below(60)), i32(30 + rng.below(60)))
    seller: Curve = if rng.below(8) == 0 { [(low, 0), (high, -sold - 2)] } else { [(low, -sold)] }
    [seller, [(high, bought)]]
  })

  (zones, lines)
}

fn expect_same_lots(zones: [List<Curve>], lines: [Line], references: [i32?]) {
  blank = List<i32?>.filled(references.size, none)
  plain = clear_zones(zones, lines) catch CouplingError(error) {
    expect clear_zones_near(zones, lines, blank) fails CouplingError(same) and same == error
    return
  }

  expect clear_zones_near(zones, lines, blank) == plain
  outcome = clear_zones_near(zones, lines, references)
  expect outcome.flows == plain.flows
  expect outcome.zones.map(zone => (zone.bought, zone.sold, zone.awards))
    == plain.zones.map(zone => (zone.bought, zone.sold, zone.awards))
}

fn expect_idle(zone: Int, outcome: CoupledOutcome, lines: [Line]) {
  expect outcome.zones[zone].awards.all(lots => lots == 0)
  for at, line in lines {
    if line.first == zone or line.second == zone { expect outcome.flows[at] == 0 }
  }
}

fn expect_nearest(zones: [List<Curve>], lines: [Line], references: [i32?]) {
  expect_same_lots(zones, lines, references)
  refusal = zone_model.refusal(zones, lines, references)
  outcome = clear_zones_near(zones, lines, references) catch CouplingError(error) {
    expect refusal == error
    return
  }

  expect refusal is none

  solutions = zone_model.solutions(zones, lines)
  exact = solutions[0]
  expect solutions.all(other => other == exact)

  expect_lots(outcome, lines, exact)
  for at, price in zone_model.prices_near(zones, lines, exact, references) {
    zone = outcome.zones[at]
    expect Ratio { top: zone.price.numerator, bottom: zone.price.denominator } == price
    expect zone.rounded_price == price.round(:half_up)
    if zone_model.missing_side(at, zones, lines) is not none { expect_idle(at, outcome, lines) }
  }
}

test "random zones with references clear as the model says" (
  seed: Int,
  prices: Scale,
  lots: Scale,
) {
  var rng = random.new(seed)
  for count in [2, 3, 4] {
    book = draw_book(edit rng, 2 + rng.below(2 * count), prices, lots)
    (zones, lines) = (deal(edit rng, book, count), draw_lines(edit rng, count, lots))
    expect_nearest(zones, lines, draw_references(edit rng, count, prices))
  }
}

test "thin zones whose references clash clear as the model says" (seed: Int) {
  var rng = random.new(seed)
  for count in [2, 3, 5] {
    (zones, lines) = draw_thin_zones(edit rng, count)
    prices: Scale = if rng.below(3) == 0 { :tiny } else { :modest }
    expect_nearest(zones, lines, draw_references(edit rng, count, prices))
  }
}

// Closes some directions of the lines, and takes some bids away.
fn cause_outages(edit rng: Rng, edit zones: [List<Curve>], edit lines: [Line]) {
  for edit book in zones { book.retain(_ => rng.below(4) > 0) }
  for edit line in lines {
    if rng.below(3) == 0 { line.forward = 0 }
    if rng.below(3) == 0 { line.backward = 0 }
  }
}

test "random zones after outages clear as the model says" (seed: Int, prices: Scale, lots: Scale) {
  var rng = random.new(seed)
  for count in [1, 2, 3, 4] {
    book = draw_book(edit rng, 2 + rng.below(2 * count), prices, lots)
    var zones = deal(edit rng, book, count), lines = draw_lines(edit rng, count, lots)
    cause_outages(edit rng, edit zones, edit lines)
    expect_nearest(zones, lines, draw_references(edit rng, count, prices))
  }
}

test "thin zones after outages clear as the model says" (seed: Int, prices: Scale) {
  var rng = random.new(seed)
  for count in [2, 3, 5] {
    var (zones, lines) = draw_thin_zones(edit rng, count)
    cause_outages(edit rng, edit zones, edit lines)
    expect_nearest(zones, lines, draw_references(edit rng, count, prices))
  }
}

test "a zone with no lines gets a single book's answer for its reference" (seed: Int) {
  var rng = random.new(seed)
  zones = List.filled_by(12, _ => draw_thin_zones(edit rng, 1).0[0])
  references = draw_references(edit rng, zones.size, :modest)
  for at, zone in clear_zones_near(zones, [], references).zones {
    alone = if references[at] is some(tick) {
      clear_near(zones[at], tick)
    } else {
      clear(zones[at])
    }

    expect (zone.price, zone.rounded_price) == (alone.price, alone.rounded_price)
  }
}

test "with references too, the order of the zones and lines changes no price" (seed: Int) {
  var rng = random.new(seed)
  (zones, lines) = draw_thin_zones(edit rng, 40)
  references = draw_references(edit rng, zones.size, :modest)

  (moved_to, moved, turned) = renumber(edit rng, zones, lines)
  var moved_references = copy references
  for at, reference in references { moved_references[moved_to[at]] = reference }
  after = clear_zones_near(moved, turned, moved_references)
  for at, zone in clear_zones_near(zones, lines, references).zones {
    expect after.zones[moved_to[at]].price == zone.price
  }
}
