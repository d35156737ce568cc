// Facts about curves, and about their sums.

part of curve

pub proof fn all_pairs_are_in_line(points: [Point]) {
  require is_in_line(points)

  claim every j in 0..points.size {
    every i in 0..j {
      points[i].price <= points[j].price and points[i].lots >= points[j].lots
    }
  }
}

pub proof fn a_piece_lasts(points: [Point], price: Int, other: Int) {
  require is_in_line(points)

  piece = piece_above(points, price)
  claim if piece.from.price <= other < piece.to.price { piece_above(points, other) == piece }

  all_pairs_are_in_line(points)
}

pub proof fn without_a_step_it_follows_its_piece(points: [Point], place: Place) {
  require is_in_line(points), not steps_at(points, place)

  piece = piece_above(points, place.price())
  claim wanted(points, place.index) == along(piece, place.price())
  claim wanted(points, place.index + 1)
    == along(piece, place.price() + Int(place.phase() is :selling))

  a_piece_lasts(points, place.price(), place.price() - 1)
}

pub proof fn a_step_joins_two_pieces(points: [Point], price: i32) {
  require is_in_line(points), piece_above(points, price).from.price == price

  claim most_at(points, price) == piece_above(points, price - 1).to.lots * lot()
  claim least_at(points, price) == piece_above(points, price).from.lots * lot()

  all_pairs_are_in_line(points)
  a_piece_joins_its_ends(piece_above(points, price))
  a_piece_joins_its_ends(piece_above(points, price - 1))
}

proof fn a_piece_joins_its_ends(piece: Piece) {
  claim if piece.from.price < piece.to.price {
    along(piece, piece.from.price) == piece.from.lots * lot()
      and along(piece, piece.to.price) == piece.to.lots * lot()
  }
}

proof fn a_quantity_does_not_rise_in_one_place(points: [Point], place: Place) {
  require is_in_line(points)

  claim wanted(points, place.index) >= wanted(points, place.index + 1)

  all_pairs_are_in_line(points)
  (before, after) = (piece_above(points, place.price() - 1), piece_above(points, place.price()))
  if steps_at(points, place) {
    a_step_joins_two_pieces(points, place.price())
    prove before.to.lots >= after.from.lots
  } else {
    without_a_step_it_follows_its_piece(points, place)
    prove along(after, place.price()) >= along(after, place.price() + 1)
  }
}

pub proof fn a_quantity_never_rises(points: [Point], low: Int, high: Int) {
  require is_in_line(points), lowest <= low <= high <= highest + 1
  decreases high - low

  claim wanted(points, low) >= wanted(points, high)

  if low < high {
    a_quantity_does_not_rise_in_one_place(points, Place { index: low })
    a_quantity_never_rises(points, low + 1, high)
  }
}

// Where the excess is level, so is every bid.
pub proof fn the_excess_never_rises(bids: [Bid], low: Int, high: Int) {
  require lowest <= low <= highest + 1, lowest <= high <= highest + 1

  claim if low <= high { excess_at(bids, low) >= excess_at(bids, high) }
  claim if low <= high and excess_at(bids, low) == excess_at(bids, high) {
    every bid in bids { wanted(bid.curve(), low) == wanted(bid.curve(), high) }
  }

  if low <= high and bids.last() is some(last) {
    the_excess_never_rises(bids[..bids.size - 1], low, high)
    a_quantity_never_rises(last.curve(), low, high)
  }
}

// Nobody sells at the lowest place, and nobody buys at the highest.
pub proof fn the_ends_bracket_the_crossing(bids: [Bid]) {
  claim excess_at(bids, lowest) >= Int(has_a_buyer(bids))
  claim excess_at(bids, highest) <= -Int(has_a_seller(bids))

  if bids.last() is some(last) {
    the_ends_bracket_the_crossing(bids[..bids.size - 1])
    points = last.curve()
    all_pairs_are_in_line(points)
    prove wanted(points, lowest) == max(points[0].lots, 0) * lot()
    prove wanted(points, highest) == min(points[points.size - 1].lots, 0) * lot()
  }
}
