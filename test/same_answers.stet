// Compares the package with the plain engine, on books of up to thousands of bids. It takes the
// number of rounds, for a longer search than the gate's.

import random

import /bench/books { Shape }
import /bench/market
import /tests/plain/comparing { agrees }
import /tests/plain/odd_books

data Differs { book: Text, round: Int }

fn main() {
  for shape in Shape.all {
    if not agrees(books.draw(shape, 5_000)) { fail Differs { book: shape.name, round: 0 } }
  }

  for round in 0..(Env.args().first()?.to_int() else 100) {
    var rng = random.new(round)
    if not agrees(List.filled_by(5_000, _ => market.draw_bid(edit rng))) {
      fail Differs { book: "day-ahead", round }
    }

    for most in [3, 10, 30, 100, 300, 3_000] {
      for _ in 0..1 + 300 / most {
        size = 1 + rng.below(most)
        if not agrees(odd_books.draw(edit rng, size)) { fail Differs { book: "odd", round } }
      }
    }
  }
}
