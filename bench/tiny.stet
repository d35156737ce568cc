// Times auctions of a few bids, where fixed costs matter most.

import random
import ../crossing { Bid }

import ./market

const books = 20_000

fn main() {
  var rng = random.new(1)
  for size in [2, 6, 50] {
    drawn = List.filled_by(books, _ => List.filled_by(size, _ => market.draw_bid(edit rng)))
    var volume = 0
    start = Clock.monotonic()
    for book in drawn {
      outcome = crossing.clear(book.map(points => Bid(points))) catch _ { continue }
      volume += outcome.volume
    }

    nanoseconds = (Clock.monotonic() - start).micros() * 1000 / books
    Console.print("{size} bids: {nanoseconds} ns an auction, for {volume} lots in {drawn.size}")
  }
}
