// Draws books that real markets seldom have, to reach the package's ties, limits and fallbacks.

import random { Rng }
import /crossing { Point }

// The numbers of a book are `step` times one of `choices` numbers around zero. Few choices make
// ties and shared corners, and large steps make wide slopes and common factors.
type Grid { choices: Int, step: Int }

fn draw_grid(edit rng: Rng) -> Grid {
  choices = [3, 9, 40, 1_000, 30_000, 1 << 20, 1 << 32][rng.below(7)]
  widest = min((1 << 32) / choices, i32.max_value())
  Grid { choices, step: min([1, 1, 1, 100, 257 * 263, widest][rng.below(6)], widest) }
}

fn Grid.draw(self, edit rng: Rng) -> i32 { i32((rng.below(@choices) - @choices / 2) * @step) }

// Some bids repeat an earlier one, and a few are on grids of their own, so that they may outweigh
// the rest.
pub fn draw(edit rng: Rng, size: Size) -> List<List<Point>> {
  prices = draw_grid(edit rng)
  lots = draw_grid(edit rng)
  most_points = [1, 2, 4, 12, 80][rng.below(5)]
  repeats = [0, 0, 20, 90][rng.below(4)]

  var book = List<List<Point>>()
  for _ in 0..size {
    if rng.below(100) < repeats and rng.choice(book) is some(earlier) {
      book.push(earlier)
    } else if rng.below(2 * size) == 0 {
      own_prices = draw_grid(edit rng)
      own_lots = draw_grid(edit rng)
      book.push(draw_bid(edit rng, most_points, own_prices, own_lots))
    } else {
      book.push(draw_bid(edit rng, most_points, prices, lots))
    }
  }

  book
}

fn draw_bid(edit rng: Rng, most_points: Int, prices: Grid, lots: Grid) -> List<Point> {
  count = 1 + rng.below(most_points)
  rising = List.filled_by(count, _ => prices.draw(edit rng)).sorted()
  falling = List.filled_by(count, _ => lots.draw(edit rng)).sorted().reversed()
  List.filled_by(count, at => Point { price: rising[at], lots: falling[at] })
}
