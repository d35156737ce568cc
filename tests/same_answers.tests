// Compares the package with the plain engine. test/same_answers.stet does so at full size.

import random
import ../crossing { Point }

import /bench/market
import ./plain/comparing { agrees }
import ./plain/odd_books

test "day-ahead books clear as in the plain engine" (seed: Int, size: u8) {
  var rng = random.new(seed)
  expect agrees(List.filled_by(size, _ => market.draw_bid(edit rng)))
}

test "odd books clear as in the plain engine" (seed: Int, size: u8) {
  var rng = random.new(seed)
  expect agrees(odd_books.draw(edit rng, size))
}

test "any points are accepted or refused as in the plain engine" (points: List<Point>) {
  expect agrees([points])
}

test "a point that's out of line is named as in the plain engine, wherever it is" {
  size = each(1..=20)
  var points = List.filled_by(size, at => Point { price: i32(2 * at), lots: i32(9 - 2 * at) })
  edit moved = points[each(0..size)]
  moved.price += each(-3, -2, 0, 3)
  moved.lots += each(-3, 0, 2, 3)
  expect agrees([points])
}
