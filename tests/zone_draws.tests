// Helpers for drawing zones, lines and references at random.

import random { Rng }
import ../crossing { Line }

import ./books { Scale, draw, draw_stepped_book }
import ./shorthand { Curve }

// Deals a book out to zones, some of which may get no bids.
pub fn deal(edit rng: Rng, book: [Curve], count: Size) -> List<List<Curve>> {
  var zones = List.filled(count, List<Curve>())
  for curve in book { zones[rng.below(count)].push(curve) }
  zones
}

// Limits are about as large as the bids, so that some lines fill and some are just full.
fn draw_limit(edit rng: Rng, lots: Scale) -> i32 {
  if rng.below(8) == 0 { return 0 }

  i32(match lots {
    :tiny => 1 + rng.below(3)
    :modest => 1 + rng.below(60)
    :any_size => rng.below(1 << 31)
    :extreme => [1, 2, i32.max_value() - 1, i32.max_value()][rng.below(4)]
  })
}

// Draws a forest, with its zones and lines in any order.
pub fn draw_lines(edit rng: Rng, zones: Size, lots: Scale) -> List<Line> {
  var names = List.filled_by(zones, zone => zone), lines = List<Line>()
  rng.shuffle(edit names)
  for at in 1..zones {
    if rng.below(12) == 0 { continue }

    var ends = [names[at], names[if rng.below(2) == 0 { at - 1 } else { rng.below(at) }]]
    rng.shuffle(edit ends)
    (forward, backward) = (draw_limit(edit rng, lots), draw_limit(edit rng, lots))
    lines.push(Line { first: ends[0], second: ends[1], forward, backward })
  }

  rng.shuffle(edit lines)
  lines
}

// Draws a dozen zones that each have a buyer and a seller.
pub fn draw_zones(edit rng: Rng, prices: Scale, lots: Scale) -> List<List<Curve>> {
  book = draw_stepped_book(edit rng, 40, prices, lots)
  var zones = deal(edit rng, book, 12)
  for edit zone in zones { zone.push([(0, 1), (1, -1)]) }
  zones
}

pub fn draw_references(edit rng: Rng, count: Size, prices: Scale) -> List<i32?> {
  List<i32?>.filled_by(count, _ => if rng.below(4) == 0 { none } else { draw(edit rng, prices) })
}

// Draws zones whose orders just fill most of the lines, so that they have ranges of prices and
// their references often clash. A few have a slope, which sets a price between ticks.
pub fn draw_thin_zones(edit rng: Rng, count: Size) -> (List<List<Curve>>, List<Line>) {
  var lines = draw_lines(edit rng, count, :tiny), exports = List.filled(count, 0)
  for edit line in lines {
    flow = if rng.below(2) == 0 { line.forward } else { -line.backward }
    exports[line.first] += flow
    exports[line.second] -= flow
    if rng.below(5) == 0 {
      (line.forward, line.backward) = (line.forward + 1, line.backward + 1)
    }
  }

  zones = List<List<Curve>>.filled_by(count, zone => {
    (bought, sold) = (i32(1 + max(-exports[zone], 0)), i32(1 + max(exports[zone], 0)))
    (low, high) = (i32(-30 - rng.below(60)), i32(30 + rng.below(60)))
    seller: Curve = if rng.below(8) == 0 { [(low, 0), (high, -sold - 2)] } else { [(low, -sold)] }
    [seller, [(high, bought)]]
  })

  (zones, lines)
}

// Closes some directions of the lines, and takes some bids away.
pub fn cause_outages(edit rng: Rng, edit zones: [List<Curve>], edit lines: [Line]) {
  for edit book in zones { book.retain(_ => rng.below(4) > 0) }
  for edit line in lines {
    if rng.below(3) == 0 { line.forward = 0 }
    if rng.below(3) == 0 { line.backward = 0 }
  }
}

// Returns each zone's new number, the zones in their new order, and the lines, turned and shuffled.
pub fn renumber(
  edit rng: Rng,
  zones: [List<Curve>],
  lines: [Line],
) -> (List<Int>, List<List<Curve>>, List<Line>) {
  var moved_to = List<Int>.filled_by(zones.size, zone => zone), moved = copy zones
  rng.shuffle(edit moved_to)
  for at, book in zones { moved[moved_to[at]] = book }
  var turned = lines.map(line => Line {
    first: moved_to[line.second],
    second: moved_to[line.first],
    forward: line.backward,
    backward: line.forward,
  })

  rng.shuffle(edit turned)
  (moved_to, moved, turned)
}
