// Clears thousands of bids across zones, and checks each answer against the rules for lines and
// against a single book.

import ../crossing { CoupledOutcome, Fraction }

import /bench/books { Shape }
import /bench/grids { Grid }
import /tests/wrong { Wrong }

const size = 5_000

// Returns the sign of `a - b`.
fn compare(a: Fraction, b: Fraction) -> Int {
  if a == b {
    0
  } else {
    a.numerator.mul(b.denominator).compare(b.numerator.mul(a.denominator))
  }
}

fn check_lines(name: Str, grid: Grid, outcome: CoupledOutcome) {
  var surplus = outcome.zones.map(zone => -zone.awards.sum())
  for at, line in grid.lines {
    flow = outcome.flows[at]
    surplus[line.first] -= flow
    surplus[line.second] += flow
    rise = compare(outcome.zones[line.second].price, outcome.zones[line.first].price)
    (least, most) = (-line.backward, line.forward)
    if flow < least or flow > most or rise > 0 and flow != most or rise < 0 and flow != least {
      fail Wrong { grid: name, what: "line {at} has the wrong flow" }
    }
  }

  if surplus.any(lots => lots != 0) { fail Wrong { grid: name, what: "a zone doesn't balance" } }
}

// Where no line is full, the zones have the pooled book's price, and round the same quantities.
fn check_pooled(name: Str, grid: Grid, outcome: CoupledOutcome) {
  pooled = crossing.clear(grid.zones.flat_map(bids => bids))
  if outcome.zones.any(zone => zone.price != pooled.price) {
    fail Wrong { grid: name, what: "the price isn't the pooled book's" }
  }

  for at, lots in outcome.zones.flat_map(zone => zone.awards) {
    if (lots - pooled.awards[at]).abs() > 1 {
      fail Wrong { grid: name, what: "award {at} is far from the pooled book's" }
    }
  }
}

fn check_deals(title: Str, book: books.Book, count: Size) {
  for limit in [0, 100, 20_000, i32.max_value()] {
    (name, grid) =
      ("{title}, in {count} zones with limits of {limit}", grids.deal(book, count, limit))
    outcome = crossing.clear_zones(grid.zones, grid.lines)
    check_lines(name, grid, outcome)
    if outcome.flows.all(flow => flow.abs() < limit) { check_pooled(name, grid, outcome) }
  }
}

fn check_near(name: Str, grid: Grid, reference: fn(Int) -> Int, price: fn(Int) -> Fraction) {
  references = List<i32?>.filled_by(grid.zones.size, zone => i32(reference(zone)))
  outcome = crossing.clear_zones_near(grid.zones, grid.lines, references)
  check_lines(name, grid, outcome)
  for at, zone in outcome.zones {
    if zone.price != price(at) { fail Wrong { grid: name, what: "price {at} is wrong" } }
  }
}

fn check_references() {
  // Rising references can all be met. Falling ones all clash, and meet at their median.
  corridor = grids.corridor(1_000)
  check_near("rising references", corridor, zone => zone, zone => Fraction.of(zone))
  check_near("falling references", corridor, zone => -zone, _ => Fraction.of(-999, 2))

  // The hub would be dearest of all. It can outweigh one of the others, but not two.
  check_near(
    "the star",
    grids.star(50_000),
    zone => if zone == 0 { 50_000 } else { zone },
    zone => if zone <= 1 { Fraction.of(3, 2) } else { Fraction.of(zone) },
  )
}

fn main() {
  check_references()
  check_deals("the replay's bids", grids.mixed_book(size), 8)
  for shape in Shape.all {
    book = books.draw(shape, size)
    for count in [8, 200] { check_deals(shape.name, book, count) }
  }

  // Each zone buys a lot from the one before it, at its own seller's price.
  chain = grids.staircase(50_000)
  outcome = crossing.clear_zones(chain.zones, chain.lines)
  check_lines("the chain", chain, outcome)
  for at, zone in outcome.zones {
    if zone.price != Fraction.of(at) {
      fail Wrong { grid: "the chain", what: "price {at} is wrong" }
    }
  }
}
