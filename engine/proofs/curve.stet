// Facts about curves, and about their sums.

part of curve

pub proof fn all_pairs_are_in_line(points: [Point]) {
  require is_in_line(points)

  claim every j in 0..points.size {
    every i in 0..j {
      points[i].price <= points[j].price and points[i].lots >= points[j].lots
    }
  }
}

pub proof fn a_piece_lasts(points: [Point], price: Int, other: Int) {
  require is_in_line(points)

  piece = piece_above(points, price)
  claim if piece.from.price <= other < piece.to.price { piece_above(points, other) == piece }
}

pub proof fn without_a_step_it_follows_its_piece(points: [Point], place: Place) {
  require is_in_line(points), not steps_at(points, place)

  piece = piece_above(points, place.price())
  claim wanted(points, place.index) == along(piece, place.price())
  claim wanted(points, place.index + 1)
    == along(piece, place.price() + Int(place.phase() is :selling))
}

pub proof fn a_step_joins_two_pieces(points: [Point], price: i32) {
  require is_in_line(points), piece_above(points, price).from.price == price

  claim most_at(points, price) == piece_above(points, price - 1).to.lots * lot()
  claim least_at(points, price) == piece_above(points, price).from.lots * lot()
}

proof fn a_quantity_does_not_rise_in_one_place(points: [Point], place: Place) {
  require is_in_line(points)

  claim wanted(points, place.index) >= wanted(points, place.index + 1)

  all_pairs_are_in_line(points)
  if steps_at(points, place) { a_step_joins_two_pieces(points, place.price()) }
}

pub proof fn a_quantity_never_rises(points: [Point], low: Int, high: Int) {
  require is_in_line(points), lowest <= low <= high <= highest + 1
  decreases high - low

  claim wanted(points, low) >= wanted(points, high)

  if low < high {
    a_quantity_does_not_rise_in_one_place(points, Place { index: low })
    a_quantity_never_rises(points, low + 1, high)
  }
}

// Where the excess is level, so is every bid.
pub proof fn the_excess_never_rises(bids: [Bid], low: Int, high: Int) {
  require lowest <= low <= highest + 1, lowest <= high <= highest + 1

  claim if low <= high { excess_at(bids, low) >= excess_at(bids, high) }
  claim if low <= high and excess_at(bids, low) == excess_at(bids, high) {
    every bid in bids { wanted(bid.curve(), low) == wanted(bid.curve(), high) }
  }

  if low <= high and bids.last() is some(last) {
    the_excess_never_rises(bids[..bids.size - 1], low, high)
    a_quantity_never_rises(last.curve(), low, high)
  }
}

// Nobody sells at the lowest place, and nobody buys at the highest.
pub proof fn the_ends_bracket_the_crossing(bids: [Bid]) {
  claim excess_at(bids, lowest) >= Int(has_a_buyer(bids))
  claim excess_at(bids, highest) <= -Int(has_a_seller(bids))

  if bids.last() is some(last) {
    the_ends_bracket_the_crossing(bids[..bids.size - 1])
    points = last.curve()
    all_pairs_are_in_line(points)
    prove wanted(points, lowest) == max(points[0].lots, 0) * lot()
    prove wanted(points, highest) == min(points[points.size - 1].lots, 0) * lot()
  }
}

pub proof fn it_accepts_no_trade_beyond_its_ends(points: [Point], price: Ratio, quantity: Ratio) {
  require points.size > 0, is_in_line(points), accepts(points, price, quantity)

  claim quantity.top <= 0 or price.top <= points[points.size - 1].price * price.bottom
  claim quantity.top >= 0 or price.top >= points[0].price * price.bottom

  all_pairs_are_in_line(points)
  (tick, first, last) =
    (price.top.floor_div(price.bottom), points[0].price, points[points.size - 1].price)
  prove if tick >= last {
    least_at(points, tick) <= 0 and most_at(points, tick + 1) == least_at(points, tick)
  }
}

proof fn a_place_is_within_its_step(points: [Point], place: Int) {
  require is_in_line(points), lowest <= place <= highest

  price = place.floor_div(phases)
  claim least_at(points, price) <= wanted(points, place) <= most_at(points, price)

  a_quantity_never_rises(points, place_of(price, :buying), place)
  a_quantity_never_rises(points, place, place_of(price, :selling))
}

pub proof fn it_accepts_all_of_a_level_range(
  points: [Point],
  first: Int,
  last: Int,
  price: Ratio,
  scale: Int,
) {
  require is_in_line(points), lowest <= first <= last <= highest, scale > 0
  require wanted(points, first) == wanted(points, last)
  require price.is_between(first.floor_div(phases), last.floor_div(phases))

  claim accepts(points, price, Ratio { top: wanted(points, last) * scale, bottom: scale })

  tick = price.top.floor_div(price.bottom)
  near = min(place_of(tick, :selling), last)
  a_quantity_never_rises(points, first, near)
  a_quantity_never_rises(points, near, last)
  a_place_is_within_its_step(points, near)
  if price.top.floor_mod(price.bottom) > 0 {
    a_quantity_never_rises(points, first, near + 1)
    a_quantity_never_rises(points, near + 1, last)
  }
}

pub proof fn it_accepts_the_way_to_the_next_place(points: [Point], place: Int, share: Ratio) {
  require is_in_line(points), lowest <= place < highest, 0 < share.top < share.bottom

  tick = place.floor_div(phases)
  price = if place.floor_mod(phases) == phases - 1 {
    share.plus(tick)
  } else {
    Ratio { top: tick, bottom: 1 }
  }

  (here, next) = (wanted(points, place), wanted(points, place + 1))
  quantity = here * (share.bottom - share.top) + next * share.top
  claim accepts(points, price, Ratio { top: quantity, bottom: share.bottom })

  if place.floor_mod(phases) == phases - 1 {
    prove price.top.floor_div(price.bottom) == tick
      and price.top.floor_mod(price.bottom) == share.top
  } else {
    a_place_is_within_its_step(points, place)
  }
}

pub proof fn it_accepts_the_same_price(points: [Point], a: Ratio, b: Ratio, quantity: Ratio) {
  require a.is_same_as(b), accepts(points, a, quantity)

  claim accepts(points, b, quantity)

  tick = a.top.floor_div(a.bottom)
  grains.the_same_ratio_compares_alike(a, b, tick)
  grains.the_same_ratio_compares_alike(a, b, tick + 1)
  prove b.top.floor_div(b.bottom) == tick
  (past, other_past) = (a.top.floor_mod(a.bottom), b.top.floor_mod(b.bottom))
  prove past * b.bottom == other_past * a.bottom and (past == 0) == (other_past == 0)
}

// Whether demand minus supply can be `total` grains at a price, going by the places around it.
pub spec fn may_add_up_to(bids: [Bid], price: Ratio, total: Ratio) -> Bool {
  if price.bottom <= 0 { return false }

  (tick, past) = (price.top.floor_div(price.bottom), price.top.floor_mod(price.bottom))
  least = excess_at(bids, place_of(tick, :selling))
  if past == 0 {
    return least * total.bottom
      <= total.top
      <= excess_at(bids, place_of(tick, :buying)) * total.bottom
  }

  between = least * (price.bottom - past) + excess_at(bids, place_of(tick + 1, :buying)) * past
  total.top * price.bottom == between * total.bottom
}

proof fn accepted_quantities_add_up(bids: [Bid], price: Ratio, quantities: [Int], scale: Int) {
  require all_accept(bids, price, quantities, scale), price.bottom > 0

  claim may_add_up_to(bids, price, Ratio { top: quantities.sum(), bottom: scale })

  if bids.last() is some(last) {
    accepted_quantities_add_up(bids[..bids.size - 1], price, quantities[..bids.size - 1], scale)
    (points, tick) = (last.curve(), price.top.floor_div(price.bottom))
    prove accepts(points, price, Ratio { top: quantities[bids.size - 1], bottom: scale })
    prove wanted(points, place_of(tick, :buying)) == most_at(points, tick)
    prove wanted(points, place_of(tick, :selling)) == least_at(points, tick)
    prove wanted(points, place_of(tick + 1, :buying)) == most_at(points, tick + 1)
  }
}

pub spec fn may_balance(bids: [Bid], price: Ratio) -> Bool {
  may_add_up_to(bids, price, Ratio { top: 0, bottom: 1 })
}

pub proof fn a_balance_shows_in_the_excess(
  bids: [Bid],
  price: Ratio,
  quantities: [Int],
  scale: Int,
) {
  require bids.size > 0, all_accept(bids, price, quantities, scale), quantities.sum() == 0

  claim may_balance(bids, price)

  accepted_quantities_add_up(bids, price, quantities, scale)
}

pub proof fn the_excess_is_level_beyond_the_ends(bids: [Bid], place: Int) {
  claim if place < lowest { excess_at(bids, place) == excess_at(bids, lowest) }
  claim if place > highest { excess_at(bids, place) == excess_at(bids, highest) }

  if bids.last() is some(last) {
    the_excess_is_level_beyond_the_ends(bids[..bids.size - 1], place)
    points = last.curve()

    // No point has a price beyond either end.
    prove if place < lowest {
      wanted(points, place) == wanted(points, lowest)
    } else if place > highest {
      wanted(points, place) == wanted(points, highest)
    }
  }
}
