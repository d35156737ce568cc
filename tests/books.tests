// Helpers for clearing a book that's written as lists of (price, lots), and for drawing one at
// random.

import random { Rng }
import ../crossing { CoupledOutcome, Line, Outcome }

import ./shorthand { Curve, bids }

pub fn clear(book: [Curve]) -> Outcome { crossing.clear(bids(book)) }

pub fn clear_near(book: [Curve], reference: i32) -> Outcome {
  crossing.clear_near(bids(book), reference)
}

pub fn clear_zones(zones: [List<Curve>], lines: [Line]) -> CoupledOutcome {
  crossing.clear_zones(zones.map(book => bids(book)), lines)
}

pub fn clear_zones_near(zones: [List<Curve>], lines: [Line], references: [i32?]) -> CoupledOutcome {
  crossing.clear_zones_near(zones.map(book => bids(book)), lines, references)
}

// Tiny numbers make ties, steps and shared corners common. Huge ones make the bounds too coarse.
pub type Scale = tiny | modest | any_size | extreme

pub fn draw(edit rng: Rng, scale: Scale) -> i32 {
  low = Int(i32.min_value())
  high = Int(i32.max_value())
  i32(match scale {
    :tiny => rng.below(9) - 4
    :modest => rng.below(201) - 100
    :any_size => low + rng.below(1 << 32)
    :extreme => [low, low + 1, -1, 0, 1, high - 1, high][rng.below(7)]
  })
}

// Draws buyers, sellers, bids that do both, and repeats of an earlier bid.
pub fn draw_book(edit rng: Rng, size: Size, prices: Scale, lots: Scale) -> List<Curve> {
  var book = List<Curve>()
  for _ in 0..size {
    if rng.below(5) == 0 and rng.choice(book) is some(earlier) {
      book.push(earlier)
      continue
    }

    count = 1 + rng.below(5)
    rising = List.filled_by(count, _ => draw(edit rng, prices)).sorted()
    falling = List.filled_by(count, _ => draw(edit rng, lots)).sorted().reversed()
    book.push(List.filled_by(count, at => (rising[at], falling[at])))
  }

  book
}

// Adds steps at one price to a drawn book. Many go through zero, and the book often clears there.
pub fn draw_stepped_book(edit rng: Rng, size: Size, prices: Scale, lots: Scale) -> List<Curve> {
  others = rng.below(size)
  var book = draw_book(edit rng, others, prices, lots)
  price = draw(edit rng, prices)
  for _ in others..size {
    count = 1 + rng.below(3)
    book.push(List.filled_by(count, _ => (price, draw(edit rng, lots))).sorted().reversed())
  }

  rng.shuffle(edit book)
  book
}

// Draws slopes of a few lots across almost every price. In a tick they fall by about as much as the
// bounds round off, and they cross near 0, where each is a hair from a whole number of half lots.
pub fn draw_shallow_book(edit rng: Rng, size: Size) -> List<Curve> {
  var half_lots = List.filled_by(size - 1, _ => rng.below(3) - 1)
  half_lots.push(-half_lots.sum())
  half_lots.map(halves => {
    first = halves.floor_div(2) + 1 + rng.below(3)
    [
      (i32.min_value() + i32(rng.below(6)), i32(first)),
      (i32.max_value() - i32(rng.below(6)), i32(halves - first)),
    ]
  })
}
