// Clears books of thousands of bids, and checks each answer against the bids' own points.

import big { Integer }
import random
import ../crossing { Bid, Fraction, Outcome, Point }

import /bench/books { Book, Shape }

const size = 5_000

data Wrong { shape: Shape, what: Text }

// At a price p on one of its pieces, a bid wants `(level - slope * p) / width` lots.
data Piece { level: i128, slope: Int, width: Int }

// The price mustn't be on a step.
fn piece_at(points: [Point], price: Fraction) -> Piece {
  tick = price.round(:floor).to_int() else panic("the price is out of range")
  next = points.find_where(point => point.price > tick)
    else return Piece { level: min(points[points.size - 1].lots, 0), slope: 0, width: 1 }
  if next == 0 {
    return Piece { level: max(points[0].lots, 0), slope: 0, width: 1 }
  }

  (from, to) = (points[next - 1], points[next])
  Piece {
    level: i128(from.lots) * to.price - i128(to.lots) * from.price,
    slope: Int(from.lots) - to.lots,
    width: Int(to.price) - from.price,
  }
}

fn check_slopes(shape: Shape, book: Book, outcome: Outcome) {
  top = outcome.price.numerator
  bottom = outcome.price.denominator
  var level = Integer.from_int(0), slope = Integer.from_int(0), width = Integer.from_int(1)
  for at, points in book {
    piece = piece_at(points, outcome.price)
    miss = bottom.mul(Integer.from_i128(piece.level - i128(outcome.awards[at]) * piece.width))
      .sub(top.mul_int(piece.slope))
    if miss.abs().compare(bottom.mul_int(piece.width)) >= 0 {
      fail Wrong { shape, what: "award {at} is off by a lot or more" }
    }

    level = level.mul_int(piece.width).add(width.mul(Integer.from_i128(piece.level)))
    slope = slope.mul_int(piece.width).add(width.mul_int(piece.slope))
    width = width.mul_int(piece.width)
  }

  if level.mul(bottom) != slope.mul(top) { fail Wrong { shape, what: "the price doesn't balance" } }
}

// Steps of 97 lots share what as many steps of 70 offer on the other side.
fn check_steps(shape: Shape, outcome: Outcome) {
  if outcome.price != Fraction.of(5_000) or outcome.awards.any(lots => lots.abs() != 70) {
    fail Wrong { shape, what: "the steps aren't shared equally" }
  }
}

fn main() {
  var rng = random.new(1)
  for shape in Shape.all {
    book = books.draw(shape, size)
    var bids = book.map(points => Bid(points))
    outcome = crossing.clear(bids)
    if shape is :equal_steps | :two_way_steps {
      check_steps(shape, outcome)
    } else {
      check_slopes(shape, book, outcome)
    }

    bought = outcome.awards.sum(lots => max(lots, 0))
    if outcome.awards.sum() != 0 or bought != outcome.volume {
      fail Wrong { shape, what: "the lots don't balance" }
    }

    rng.shuffle(edit bids)
    if crossing.clear(bids).price != outcome.price {
      fail Wrong { shape, what: "the order changed the price" }
    }
  }
}
