// Compares the package with the model on random zones and lines.

import random
import ../crossing { Line }

import ./books {
  Scale, clear, clear_near, clear_zones, clear_zones_near, draw_book, draw_shallow_book,
  draw_stepped_book,
}
import ./zone_checks { expect_agreement }
import ./zone_draws {
  cause_outages, deal, draw_lines, draw_references, draw_thin_zones, draw_zones, renumber,
}

test "random zones clear as the model says" (seed: Int, prices: Scale, lots: Scale) {
  var rng = random.new(seed)
  for count in [2, 3, 4] {
    book = draw_book(edit rng, 2 + rng.below(2 * count), prices, lots)
    expect_agreement(deal(edit rng, book, count), draw_lines(edit rng, count, lots))
  }
}

test "zones with many steps at one price clear as the model says" (
  seed: Int,
  prices: Scale,
  lots: Scale,
) {
  var rng = random.new(seed)
  for count in [2, 3, 4] {
    book = draw_stepped_book(edit rng, 2 + rng.below(2 * count), prices, lots)
    expect_agreement(deal(edit rng, book, count), draw_lines(edit rng, count, lots))
  }
}

test "six zones of limit orders clear as the model says" (seed: Int) {
  var rng = random.new(seed)
  book = draw_book(edit rng, 10, :tiny, :tiny).map(curve => copy curve[..1])
  expect_agreement(deal(edit rng, book, 6), draw_lines(edit rng, 6, :tiny))
}

// A part is only split at the middle of its range if it has four zones of five, or more.
test "six zones that split off one at a time clear as the model says" (seed: Int, prices: Scale) {
  var rng = random.new(seed)
  var zones = deal(edit rng, draw_book(edit rng, 3, prices, :tiny), 6)
  for at, order in draw_book(edit rng, 6, prices, :tiny) {
    zones[at].append([[(order[0].0, -30)], [(i32.max_value(), 2)]])
  }

  expect_agreement(zones, draw_lines(edit rng, 6, :tiny))
}

test "zones of the shallowest slopes clear as the model says" (seed: Int) {
  var rng = random.new(seed)
  book = draw_shallow_book(edit rng, 5)
  expect_agreement(deal(edit rng, book, 3), draw_lines(edit rng, 3, :tiny))
}

test "any lines are refused as the model says" (seed: Int) {
  var rng = random.new(seed)
  for count in [0, 1, 2, 3, 4].repeat(4) {
    zones = List.filled_by(count, _ => draw_book(edit rng, 1, :tiny, :tiny))
    lines = List.filled_by(rng.below(5), _ => Line {
      first: rng.below(count + 1) - Int(rng.below(9) == 0),
      second: rng.below(count + 1) - Int(rng.below(9) == 0),
      forward: i32(rng.below(9) - 1),
      backward: i32(rng.below(9) - 1),
    })

    expect_agreement(zones, lines)
  }
}

test "a zone with no lines gets a single book's answer" (seed: Int, prices: Scale, lots: Scale) {
  var rng = random.new(seed)
  zones = draw_zones(edit rng, prices, lots)
  for at, zone in clear_zones(zones, []).zones {
    alone = clear(zones[at])
    expect (zone.price, zone.rounded_price) == (alone.price, alone.rounded_price)
    expect (zone.bought, zone.sold, zone.awards) == (alone.volume, alone.volume, alone.awards)
  }
}

test "the order of the bids changes no price, flow or total" (
  seed: Int,
  prices: Scale,
  lots: Scale,
) {
  var rng = random.new(seed)
  var zones = draw_zones(edit rng, prices, lots)
  lines = draw_lines(edit rng, zones.size, lots)
  before = clear_zones(zones, lines)
  for edit book in zones { rng.shuffle(edit book) }
  after = clear_zones(zones, lines)

  expect after.flows == before.flows
  expect after.zones.map(zone => (zone.price, zone.bought, zone.sold))
    == before.zones.map(zone => (zone.price, zone.bought, zone.sold))
}

test "the order of the zones and lines changes no price" (seed: Int, prices: Scale, lots: Scale) {
  var rng = random.new(seed)
  zones = draw_zones(edit rng, prices, lots)
  lines = draw_lines(edit rng, zones.size, lots)

  (moved_to, moved, turned) = renumber(edit rng, zones, lines)
  after = clear_zones(moved, turned)
  for at, zone in clear_zones(zones, lines).zones {
    expect after.zones[moved_to[at]].price == zone.price
  }
}

test "random zones with references clear as the model says" (
  seed: Int,
  prices: Scale,
  lots: Scale,
) {
  var rng = random.new(seed)
  for count in [2, 3, 4] {
    book = draw_book(edit rng, 2 + rng.below(2 * count), prices, lots)
    (zones, lines) = (deal(edit rng, book, count), draw_lines(edit rng, count, lots))
    expect_agreement(zones, lines, draw_references(edit rng, count, prices))
  }
}

test "thin zones whose references clash clear as the model says" (seed: Int) {
  var rng = random.new(seed)
  for count in [2, 3, 5] {
    (zones, lines) = draw_thin_zones(edit rng, count)
    prices: Scale = if rng.below(3) == 0 { :tiny } else { :modest }
    expect_agreement(zones, lines, draw_references(edit rng, count, prices))
  }
}

test "random zones after outages clear as the model says" (seed: Int, prices: Scale, lots: Scale) {
  var rng = random.new(seed)
  for count in [1, 2, 3, 4] {
    book = draw_book(edit rng, 2 + rng.below(2 * count), prices, lots)
    var zones = deal(edit rng, book, count), lines = draw_lines(edit rng, count, lots)
    cause_outages(edit rng, edit zones, edit lines)
    expect_agreement(zones, lines, draw_references(edit rng, count, prices))
  }
}

test "thin zones after outages clear as the model says" (seed: Int, prices: Scale) {
  var rng = random.new(seed)
  for count in [2, 3, 5] {
    var (zones, lines) = draw_thin_zones(edit rng, count)
    cause_outages(edit rng, edit zones, edit lines)
    expect_agreement(zones, lines, draw_references(edit rng, count, prices))
  }
}

test "a zone with no lines gets a single book's answer for its reference" (seed: Int) {
  var rng = random.new(seed)
  zones = List.filled_by(12, _ => draw_thin_zones(edit rng, 1).0[0])
  references = draw_references(edit rng, zones.size, :modest)
  for at, zone in clear_zones_near(zones, [], references).zones {
    alone = if references[at] is some(tick) {
      clear_near(zones[at], tick)
    } else {
      clear(zones[at])
    }

    expect (zone.price, zone.rounded_price) == (alone.price, alone.rounded_price)
  }
}

test "with references too, the order of the zones and lines changes no price" (seed: Int) {
  var rng = random.new(seed)
  (zones, lines) = draw_thin_zones(edit rng, 40)
  references = draw_references(edit rng, zones.size, :modest)

  (moved_to, moved, turned) = renumber(edit rng, zones, lines)
  var moved_references = copy references
  for at, reference in references { moved_references[moved_to[at]] = reference }
  after = clear_zones_near(moved, turned, moved_references)
  for at, zone in clear_zones_near(zones, lines, references).zones {
    expect after.zones[moved_to[at]].price == zone.price
  }
}
