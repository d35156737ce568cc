// Large grids of zones, for timing and for the scripts in test/.

import random { Rng }
import ../crossing { Bid, Line, Point }

import /tests/shorthand { bid }
import ./market

pub data Grid { zones: List<List<Bid>>, lines: List<Line> }

// Deals a book out to zones, two bids at a time, and joins each zone to a random earlier one.
pub fn deal(book: [List<Point>], count: Size, limit: i32) -> Grid {
  var rng = random.new(count), zones = List.filled(count, List<Bid>())
  for at, points in book { zones[at / 2 % count].push(Bid(points)) }
  lines = List.filled_by(count - 1, at => {
    Line { first: rng.below(at + 1), second: at + 1, forward: limit, backward: limit }
  })

  Grid { zones, lines }
}

// The bids that bench/replay.stet clears.
pub fn mixed_book(size: Size) -> List<List<Point>> {
  var rng = random.new(size)
  List.filled_by(size, _ => market.draw_bid(edit rng))
}

// A chain in which each zone is dearer than the last, and could supply all the others. Clearing it
// as one book only shows that the first line is held.
pub fn staircase(count: Size) -> Grid {
  zones = List<List<Bid>>.filled_by(count, zone => {
    seller = Bid([Point { price: i32(zone), lots: i32.min_value() }])
    buyer = Bid([Point { price: i32.max_value(), lots: 2 }])
    [seller, buyer]
  })

  Grid { zones, lines: chain(count) }
}

// A chain that just carries one lot from its first zone to its last, so any rising prices would do.
pub fn corridor(count: Size) -> Grid {
  between([bid([(i32.min_value(), -1)])], [bid([(i32.max_value(), 1)])], count, 1)
}

// One zone that just fills a line to each of the others, which may have any price from its own up.
pub fn star(count: Size) -> Grid {
  var zones = List<List<Bid>>.filled(count, [Bid([Point { price: i32.max_value(), lots: 1 }])])
  zones[0] = [Bid([Point { price: i32.min_value(), lots: i32(1 - count) }])]
  lines =
    List.filled_by(count - 1, at => Line { first: 0, second: at + 1, forward: 1, backward: 1 })
  Grid { zones, lines }
}

// A chain of equal zones that each supply themselves, so that no line carries anything.
pub fn idle_chain(count: Size, forward: i32, backward: i32) -> Grid {
  zones = List<List<Bid>>.filled(count, [bid([(5, -7)]), bid([(900, 5)])])
  Grid { zones, lines: chain(count, forward, backward) }
}

// A chain whose lines are all just full, from a seller at 10 to a buyer at 90.
pub fn full_chain(count: Size) -> Grid { between([bid([(10, -5)])], [bid([(90, 5)])], count, 5) }

// A full chain from 2,500 sellers to 2,500 buyers. Their slopes all have different widths, so the
// prices at its ends are long fractions, of about 400,001 and 999,603,749.
pub fn between_long_prices(count: Size) -> Grid {
  sellers = List.filled_by(2_500, at => bid([(0, 0), (i32(1_000_000_001 + at), -1_000)]))
  buyers = List.filled_by(2_500, at => bid([(0, 1_000), (i32(1_000_002_501 + at), 0)]))
  between(sellers, buyers, count, 1_000)
}

// Draws a chain, a comb or two arms, in which a few zones and lines repeat between two other zones.
// The numbers are so small that many lines are closed, idle or just full.
pub fn draw_pattern(edit rng: Rng, count: Size) -> Grid {
  period = 1 + rng.below(3)
  books = List.filled_by(period + 2, _ => List.filled_by(rng.below(3), _ => draw_curve(edit rng)))
  limits = List.filled_by(period, _ => (i32(rng.below(3)), i32(rng.below(3))))
  (rise, shape) = ([0, 0, 1, -1][rng.below(4)], rng.below(3))

  zones = List<List<Bid>>.filled_by(count, zone => {
    book =
      books[if zone == 0 { period } else if zone == count - 1 { period + 1 } else { zone % period }]
    book.map(curve => bid(curve.map(((price, lots)) => (i32(price + rise * zone), i32(lots)))))
  })

  lines = List.filled_by(count - 1, at => {
    (forward, backward) = limits[at % period]
    Line { first: [at, at - at % 2, max(at - 1, 0)][shape], second: at + 1, forward, backward }
  })

  Grid { zones, lines }
}

fn draw_curve(edit rng: Rng) -> List<(Int, Int)> {
  (price, lots) = (rng.below(4), rng.below(5) - 1)
  [(price, lots), (price + rng.below(3), lots - rng.below(5))]
}

// A chain with bids in just its first and last zones.
fn between(first: [Bid], last: [Bid], count: Size, limit: i32) -> Grid {
  var zones = List.filled(count, List<Bid>())
  zones[0].extend(first)
  zones[count - 1].extend(last)
  Grid { zones, lines: chain(count, limit, limit) }
}

fn chain(count: Size, forward: i32 = 1, backward: i32 = 1) -> List<Line> {
  List.filled_by(count - 1, at => Line { first: at, second: at + 1, forward, backward })
}
