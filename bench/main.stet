// Times `clear` on each shape of book. It takes the number of bids, which is 5,000 by default.

import ../crossing { Bid }

import ./books { Shape }

const runs = 15

fn main() -> u8 {
  size = match Env.args() {
    [] => 5_000
    [count] if count.to_int() is some(n) and n >= 2 => n
    else => {
      Log.line("usage: bench [BIDS], with at least 2 bids")
      return 2
    }
  }

  for shape in Shape.all {
    bids = books.draw(shape, size).map(points => Bid(points))
    var times = List<Duration>(), bits = 0
    for _ in 0..runs {
      start = Clock.monotonic()
      bits = crossing.clear(bids).price.denominator.magnitude.bit_length()
      times.push(Clock.monotonic() - start)
    }

    Console.print("{shape.title}: {times.sorted()[runs / 2]}, for a {bits}-bit denominator")
  }

  0
}
