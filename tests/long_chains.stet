// Times long chains of zones, and fails if one is wrong or too slow. The limits are on processor
// time, so waiting on a busy machine doesn't count against them.

import random
import tasks
import ../crossing { CoupledOutcome, Fraction }

import /bench/grids { Grid }
import ./shorthand { bid }
import ./wrong { Wrong }

fn clear_within(limit: Duration, name: Str, grid: Grid, references: [i32?] = []) -> CoupledOutcome {
  start = Clock.monotonic()
  outcome = tasks.isolated(limits: tasks.Limits { cpu: :total(limit) }, () => {
    crossing.clear_zones_near(grid.zones, grid.lines, references)
  }) catch tasks.StopReport(report) {
    fail Wrong { grid: name, what: "{report}" }
  }

  Console.print("{name}: {Clock.monotonic() - start}")
  outcome
}

fn check(holds: Bool, name: Str, what: Str) {
  if not holds { fail Wrong { grid: name, what: "{what} are wrong" } }
}

fn check_idle_chains(count: Size, limit: Duration) {
  for (forward, backward) in [(3, 0), (0, 3), (0, 0)] {
    name = "{count} zones with idle lines ({forward}, {backward})"
    outcome = clear_within(limit, name, grids.idle_chain(count, i32(forward), i32(backward)))
    check(outcome.zones.all(zone => zone.price == Fraction.of(5)), name, "the prices")
    check(outcome.zones.all(zone => zone.awards == [-5, 5]), name, "the awards")
    check(outcome.flows.all(flow => flow == 0), name, "the flows")
  }
}

fn check_full_chain(count: Size, limit: Duration) {
  name = "{count} zones with lines that are just full"
  outcome = clear_within(limit, name, grids.full_chain(count))
  check(outcome.zones.all(zone => zone.price == Fraction.of(50)), name, "the prices")
  check(outcome.flows.all(flow => flow == 5), name, "the flows")
}

// Every zone has a reference, so that no pattern is refused. Time that grew with the square of the
// length would be several times the limit.
fn check_patterns(count: Size) {
  for seed in 0..60 {
    var rng = random.new(seed)
    grid = grids.draw_pattern(edit rng, count)
    references = List<i32?>.filled_by(count, _ => i32(rng.below(6)))
    _ = clear_within(5s, "{count} zones in pattern {seed}", grid, references)
  }
}

fn check_long_prices() {
  name = "1000 zones between long prices"
  outcome = clear_within(1s, name, grids.between_long_prices(1_000))
  (first, inner, last) = (outcome.zones[0], outcome.zones[1..999], outcome.zones[999])
  check(first.rounded_price == 400_001 and last.rounded_price == 999_603_749, name, "the ends")
  check(outcome.flows.all(flow => flow == 1_000), name, "the flows")

  (low, high) = (first.price, last.price)
  sum = low.numerator.mul(high.denominator).add(high.numerator.mul(low.denominator))
  middle = Fraction(sum, low.denominator.mul(high.denominator).mul_int(2))
  check(inner.all(zone => zone.price == middle), name, "the prices")
  check(inner.all(zone => zone.rounded_price == 500_001_875), name, "the rounded prices")
}

// What the zones between the long prices bid. None of it trades, but it narrows their ranges, so
// that each has a different one.
type Inner = nothing | idle_sellers | idle_buyers

// Which zones have references, and whether they're beyond the long prices or between them.
type Wishes = nobody | one | all_beyond | some_anywhere

fn check_long_ranges(count: Size, inner: Inner, wishes: Wishes) {
  var grid = grids.between_long_prices(count), rng = random.new(count)
  for zone in 1..count - 1 {
    match inner {
      :nothing => {}
      :idle_sellers => grid.zones[zone].push(bid([(i32(900_000_000 + zone), -1)]))
      :idle_buyers => grid.zones[zone].push(bid([(i32(1_000_000 + zone), 1)]))
    }
  }

  references = List<i32?>.filled_by(count, zone => match wishes {
    :one if zone == count / 2 => 700_000_000
    :all_beyond => if zone % 2 == 0 { i32.min_value() } else { i32.max_value() }
    :some_anywhere if rng.below(2) == 0 => i32(rng.below(3_000_000_000) - 1_000_000_000)
    else => none
  })

  _ = clear_within(2s, "{count} zones between long prices, {inner}, {wishes}", grid, references)
}

fn main() {
  for inner in Inner.all {
    for wishes in Wishes.all { check_long_ranges(1_000, inner, wishes) }
  }

  check_long_prices()
  check_patterns(10_000)
  for (count, limit) in [(10_000, 1s), (50_000, 5s)] {
    check_idle_chains(count, limit)
    check_full_chain(count, limit)
  }
}
