// Times `clear_zones`. It takes the numbers of zones and of bids, which are 8 and 5,000 by default.

import ../crossing

import ./books
import ./grids { Grid }

const runs = 5

fn report(title: Str, grid: Grid) {
  var times = List<Duration>(), full = 0
  for _ in 0..runs {
    start = Clock.monotonic()
    flows = crossing.clear_zones(grid.zones, grid.lines).flows
    times.push(Clock.monotonic() - start)
    full = List
      .filled_by(flows.size, at => flows[at].abs() == grid.lines[at].forward)
      .count(is_full => is_full)
  }

  Console.print("{title}: {times.sorted()[runs / 2]}, with {full} of {grid.lines.size} lines full")
}

fn main() -> u8 {
  (count, size) = match Env.args().map(arg => arg.to_int()) {
    [] => (8, 5_000)
    [some(zones), some(bids)] if zones >= 1 and bids >= 2 => (zones, bids)
    else => {
      Log.line("usage: zones [ZONES BIDS], with at least 1 zone and 2 bids")
      return 2
    }
  }

  (long, mixed) = (books.draw(:day_ahead, size), grids.mixed_book(size))
  for limit in [i32.max_value(), 20_000, 100] {
    report("64 points a bid, limits of {limit}", grids.deal(long, count, limit))
    report("the replay's bids, limits of {limit}", grids.deal(mixed, count, limit))
  }

  report("a chain of ever dearer zones", grids.staircase(count))
  0
}
