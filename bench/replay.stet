// Times a trader's replay of a month of hourly auctions. Drawing the bids isn't timed.

import random
import ../crossing { Bid, Outcome }

import ./market

const hours = 744
const bids_an_hour = 5_000

// Mixes every part of the outcome into a checksum, so that two builds can be compared.
fn read_outcome(outcome: Outcome, edit checksum: u64) {
  var sum = u64.wrap(outcome.rounded_price) +% u64.wrap(outcome.volume)
  for limb in outcome.price.numerator.magnitude.limbs { sum = sum *% 31 +% limb }
  for limb in outcome.price.denominator.magnitude.limbs { sum = sum *% 31 +% limb }
  for at, lots in outcome.awards { sum = sum +% u64.wrap(at + 1) *% u64.wrap(lots) }
  checksum = checksum *% 1_000_003 +% sum
}

fn main() {
  var rng = random.new(1), checksum: u64 = 0
  var total = 0s, making = 0s, point_count = 0, long_prices = 0, bits = 0
  for _ in 0..hours {
    book = List.filled_by(bids_an_hour, _ => market.draw_bid(edit rng))
    changed = rng.below(bids_an_hour)
    new_points = market.draw_bid(edit rng)

    start = Clock.monotonic()
    var bids = book.map(points => Bid(points))
    making += Clock.monotonic() - start
    read_outcome(crossing.clear(bids), edit checksum)

    bids[changed] = Bid(new_points)
    outcome = crossing.clear(bids)
    read_outcome(outcome, edit checksum)
    bids.clear()  // Freeing the bids is part of the time.
    total += Clock.monotonic() - start

    // This keeps the points alive until here, so that freeing them isn't timed.
    point_count += book.sum(points => points.size) + new_points.size
    length = outcome.price.denominator.magnitude.bit_length()
    long_prices += Int(length > 64)
    bits = max(bits, length)
  }

  Console.print("checksum {checksum.hex(16)}, from {point_count} points")
  Console.print("{long_prices} of {hours} prices have long denominators, of up to {bits} bits")
  Log.line("{total.ms()} ms, of which {making.ms()} ms made the bids")
}
