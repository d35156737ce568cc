// Why what's proved of a survey's movers and levels is true of the book's bids.

part of auction

pub proof fn there_is_one_last_place(least: Int, bids: [Bid], place: Int, from: Int) {
  require is_last_with(least, bids, place), place <= from <= highest
  decreases from - place

  claim last_with(least, bids, from) == place

  if place < from {
    curve.the_excess_never_rises(bids, place + 1, from)
    there_is_one_last_place(least, bids, place, from - 1)
  }
}

spec fn is_at_the_crossing(survey: Survey, bids: [Bid]) -> Bool {
  survey.is_of(bids, 0) and is_last_with(0, bids, survey.place.index)
}

proof fn a_survey_has_the_exact_quantities(survey: Survey, bids: [Bid]) {
  require is_at_the_crossing(survey, bids)

  (share, movers) = (survey.share(), survey.movers)
  claim crossing_share(bids) == share
  claim every mover in movers {
    mover.bid < bids.size and mover.segment.at(share) == exact_quantity(bids, bids[mover.bid])
  }

  claim survey.levels.size == bids.size and every at, bid in bids {
    movers_for(movers, at) == 1
      or movers_for(movers, at) == 0
        and survey.levels[at] * lot_at(share) == exact_quantity(bids, bid)
  }

  there_is_one_last_place(0, bids, survey.place.index, highest)
}

pub proof fn a_survey_has_the_exact_volume(survey: Survey, bids: [Bid]) {
  require is_at_the_crossing(survey, bids)

  share = survey.share()
  claim exact_lot(bids) == lot_at(share)
  claim exact_volume(bids)
    == survey.level_bought * lot_at(share) + exactly_bought(survey.movers, share)

  a_survey_has_the_exact_quantities(survey, bids)
  level = survey.levels.map(lots => max(lots, 0) * lot_at(share))
  exact = bids.map(bid => max(exact_quantity(bids, bid), 0))
  prove level.sum() == survey.level_bought * lot_at(share)
  movers_make_the_difference(survey.movers, level, exact, mover => max(mover.segment.at(share), 0))
}

spec fn are_rounded(survey: Survey, awards: [Int]) -> Bool {
  (share, movers) = (survey.share(), survey.movers)
  keeps_levels(movers, survey.levels, awards)
    and is_fair(0, movers, share, awards)
    and is_fair(1, movers, share, awards)
    and every mover in movers {
      0 <= extra(mover, share, awards) <= min(1, rest_of(mover, share))
    }
}

pub proof fn rounding_the_movers_rounds_the_bids(survey: Survey, bids: [Bid], awards: [Int]) {
  require is_at_the_crossing(survey, bids), are_rounded(survey, awards)

  claim are_within_a_lot(bids, awards) and favor_large_remainders(bids, awards)

  a_survey_has_the_exact_quantities(survey, bids)
  (share, movers) = (survey.share(), survey.movers)
  prove every at in 0..bids.size {
    error_of(bids, awards, at) == 0 or any mover in movers { mover.bid == at }
  }

  prove every mover in movers {
    error_of(bids, awards, mover.bid)
      == extra(mover, share, awards) * lot_at(share) - rest_of(mover, share)
  }

  prove every a in movers {
    every b in movers { is_in_turn(bids, awards, a.bid, b.bid) }
  } by {
    a_fair_pair_is_in_turn(bids, awards, share, a, b)
  }
}

proof fn a_fair_pair_is_in_turn(bids: [Bid], awards: [Int], share: Ratio, a: Mover, b: Mover) {
  side = Int(floor_of(a, share) < 0)

  require share == crossing_share(bids), share.bottom > 0, awards.size == bids.size
  require a.bid < bids.size, a.segment.at(share) == exact_quantity(bids, bids[a.bid])
  require b.bid < bids.size, b.segment.at(share) == exact_quantity(bids, bids[b.bid])
  require 0 <= extra(a, share, awards) <= min(1, rest_of(a, share))
  require 0 <= extra(b, share, awards) <= 1
  require if side == Int(floor_of(b, share) < 0) { is_fair_to(side, a, b, share, awards) }

  claim is_in_turn(bids, awards, a.bid, b.bid)

  prove error_of(bids, awards, a.bid) == extra(a, share, awards) * lot_at(share) - rest_of(a, share)
}

proof fn there_is_a_last_place(least: Int, bids: [Bid], from: Int) {
  require lowest <= from <= highest, excess_at(bids, lowest) >= least > excess_at(bids, from)
  decreases from - lowest

  claim is_last_with(least, bids, last_with(least, bids, from))

  if excess_at(bids, from - 1) < least { there_is_a_last_place(least, bids, from - 1) }
}

proof fn there_is_a_crossing(bids: [Bid]) {
  require has_a_buyer(bids), has_a_seller(bids)

  claim is_last_with(0, bids, crossing_place(bids))
    and is_last_with(1, bids, last_with(1, bids, highest))

  curve.the_ends_bracket_the_crossing(bids)
  there_is_a_last_place(0, bids, highest)
}

pub proof fn the_quantities_cancel(bids: [Bid]) {
  claim bids.sum(bid => exact_quantity(bids, bid)) == 0

  some_quantities_add_up(bids, bids)
}

proof fn some_quantities_add_up(bids: [Bid], part: [Bid]) {
  (place, share) = (crossing_place(bids), crossing_share(bids))
  claim part.sum(bid => exact_quantity(bids, bid))
    == excess_at(part, place) * (share.bottom - share.top) + excess_at(part, place + 1) * share.top

  if part.size > 0 { some_quantities_add_up(bids, part[..part.size - 1]) }
}

pub proof fn a_bid_accepts_its_quantity(bids: [Bid], bid: Bid) {
  require has_a_buyer(bids), has_a_seller(bids), bids.has(bid)

  claim accepts(bid.curve(), exact_price(bids), exact_grains(bids, bid))

  there_is_a_crossing(bids)
  (place, share) = (crossing_place(bids), crossing_share(bids))
  if share.top == 0 {
    first = last_with(1, bids, highest) + 1
    curve.the_excess_never_rises(bids, place, first - 1)
    curve.the_excess_never_rises(bids, first, place)
    curve.it_accepts_all_of_a_level_range(
      bid.curve(),
      first,
      place,
      exact_price(bids),
      share.bottom,
    )
  } else {
    curve.it_accepts_the_way_to_the_next_place(bid.curve(), place, share)
  }
}

proof fn the_last_place_divides_them_all(least: Int, bids: [Bid], last: Int, place: Int) {
  require is_last_with(least, bids, last)

  claim (excess_at(bids, place) >= least) == (place <= last)

  curve.the_excess_is_level_beyond_the_ends(bids, place)
  within = min(max(place, lowest), highest)
  curve.the_excess_never_rises(bids, within, last)
  curve.the_excess_never_rises(bids, last + 1, within)
}

proof fn the_excess_changes_sign_once(bids: [Bid], place: Int) {
  require has_a_buyer(bids), has_a_seller(bids)

  claim (excess_at(bids, place) >= 0) == (place <= crossing_place(bids))
  claim (excess_at(bids, place) > 0) == (place <= last_with(1, bids, highest))

  there_is_a_crossing(bids)
  the_last_place_divides_them_all(0, bids, crossing_place(bids), place)

  // Grains are whole, so an excess above zero is at least one.
  the_last_place_divides_them_all(1, bids, last_with(1, bids, highest), place)
}

spec fn is_in_a_level_range(bids: [Bid], price: Ratio) -> Bool {
  (first, last) = (last_with(1, bids, highest) + 1, crossing_place(bids))
  crossing_share(bids).top == 0
    and price.is_between(first.floor_div(phases), last.floor_div(phases))
}

proof fn only_a_range_has_other_prices(bids: [Bid], price: Ratio) {
  require has_a_buyer(bids), has_a_seller(bids), curve.may_balance(bids, price)

  claim price.is_same_as(exact_price(bids)) or is_in_a_level_range(bids, price)

  (tick, past) = (price.top.floor_div(price.bottom), price.top.floor_mod(price.bottom))
  if past == 0 {
    a_balance_at_a_tick(bids, price, tick)
  } else {
    a_balance_between_ticks(bids, price, tick, past)
  }
}

proof fn a_balance_at_a_tick(bids: [Bid], price: Ratio, tick: Int) {
  require has_a_buyer(bids), has_a_seller(bids), price.bottom > 0, price.top == tick * price.bottom
  require excess_at(bids, place_of(tick, :selling)) <= 0 <= excess_at(bids, place_of(tick, :buying))

  claim price.is_same_as(exact_price(bids)) or is_in_a_level_range(bids, price)

  place = crossing_place(bids)
  the_excess_changes_sign_once(bids, place_of(tick, :buying))
  the_excess_changes_sign_once(bids, place_of(tick, :selling))
  the_excess_changes_sign_once(bids, place)
}

proof fn a_balance_between_ticks(bids: [Bid], price: Ratio, tick: Int, past: Int) {
  (before, after) =
    (excess_at(bids, place_of(tick, :selling)), excess_at(bids, place_of(tick + 1, :buying)))

  require has_a_buyer(bids), has_a_seller(bids)
  require 0 < past < price.bottom, price.top == tick * price.bottom + past
  require before * (price.bottom - past) + after * past == 0

  claim price.is_same_as(exact_price(bids)) or is_in_a_level_range(bids, price)

  the_excess_changes_sign_once(bids, place_of(tick, :selling))
  the_excess_changes_sign_once(bids, place_of(tick + 1, :buying))
  the_excess_changes_sign_once(bids, crossing_place(bids))

  // The excess is straight across the tick, so it's zero all the way or else changes sign once.
  prove (before > 0) == (after < 0) and (before < 0) == (after > 0)

  // The first is a range that balances, and the second is the crossing itself.
  if before == 0 {
    prove is_in_a_level_range(bids, price)
  } else {
    prove exact_price(bids) == Ratio { top: before, bottom: before - after }.plus(tick)
  }
}

pub proof fn a_bid_accepts_the_opposite_price(bids: [Bid], bid: Bid, other: Ratio) {
  require has_a_buyer(bids), has_a_seller(bids), bids.has(bid)
  require curve.may_balance(bids, other), not other.is_same_as(exact_price(bids))

  opposite = other.mirrored_in(exact_price(bids))
  claim accepts(bid.curve(), opposite, exact_grains(bids, bid))

  there_is_a_crossing(bids)
  only_a_range_has_other_prices(bids, other)
  (first, place) = (last_with(1, bids, highest) + 1, crossing_place(bids))
  curve.the_excess_never_rises(bids, first, place)
  curve.it_accepts_all_of_a_level_range(
    bid.curve(),
    first,
    place,
    opposite,
    crossing_share(bids).bottom,
  )
}

pub proof fn a_quantity_is_on_the_crossings_side(bids: [Bid], bid: Bid, other: Int) {
  require has_a_buyer(bids), has_a_seller(bids), lowest <= other <= highest

  (place, share, quantity) = (crossing_place(bids), crossing_share(bids), exact_quantity(bids, bid))
  there = wanted(bid.curve(), other) * share.bottom
  claim if place < other { quantity >= there } else { quantity <= there }

  there_is_a_crossing(bids)
  curve.a_quantity_never_rises(bid.curve(), place, place + 1)
  if place < other {
    curve.a_quantity_never_rises(bid.curve(), place + 1, other)
  } else {
    curve.a_quantity_never_rises(bid.curve(), other, place)
  }
}

pub proof fn a_quantity_is_within_its_step(bids: [Bid], bid: Bid, price: i32) {
  require clears_at(bids, price), bids.has(bid)

  claim unbought(bids, bid, price) >= 0 and unsold(bids, bid, price) >= 0

  a_bid_accepts_its_quantity(bids, bid)
  Ratio { top, bottom } = exact_price(bids)
  prove top.floor_div(bottom) == price and top.floor_mod(bottom) == 0
}

// Whether the bid's step, which runs from the place `from` to the next, is divided at the crossing.
spec fn is_cut_from(from: Int, bids: [Bid], bid: Bid, price: Int) -> Bool {
  (place, share) = (crossing_place(bids), crossing_share(bids))
  size = most_at(bid.curve(), price) - least_at(bid.curve(), price)
  passed = if place < from { 0 } else if place == from { share.top } else { share.bottom }
  unbought(bids, bid, price) == size * passed
    and unsold(bids, bid, price) == size * (share.bottom - passed)
}

pub proof fn a_step_is_cut_by_the_share(bids: [Bid], bid: Bid, price: i32) {
  require clears_at(bids, price), bids.has(bid)

  claim if most_at(bid.curve(), price) <= 0 {
    is_cut_from(place_of(price, :buying), bids, bid, price)
  }

  claim if least_at(bid.curve(), price) >= 0 {
    is_cut_from(place_of(price, :two_way_selling), bids, bid, price)
  }

  a_quantity_is_within_its_step(bids, bid, price)
  a_quantity_is_on_the_crossings_side(bids, bid, place_of(price, :buying))
  a_quantity_is_on_the_crossings_side(bids, bid, place_of(price, :two_way_selling))
  a_quantity_is_on_the_crossings_side(bids, bid, place_of(price, :selling))
}

pub proof fn the_order_does_not_matter(bids: [Bid], shuffled: [Bid]) {
  require is_permutation(bids, shuffled), has_a_buyer(bids), has_a_seller(bids)

  claim exact_price(bids) == exact_price(shuffled) and exact_volume(bids) == exact_volume(shuffled)
  claim exact_lot(bids) == exact_lot(shuffled) and exact_lot(bids) > 0

  there_is_a_crossing(bids)
  the_last_place_is_the_same(0, bids, shuffled, crossing_place(bids))
  the_last_place_is_the_same(1, bids, shuffled, last_with(1, bids, highest))
  prove every bid in shuffled { exact_quantity(bids, bid) == exact_quantity(shuffled, bid) }
}

proof fn the_last_place_is_the_same(least: Int, bids: [Bid], shuffled: [Bid], place: Int) {
  require is_permutation(bids, shuffled), is_last_with(least, bids, place)

  claim excess_at(bids, place) == excess_at(shuffled, place)
  claim excess_at(bids, place + 1) == excess_at(shuffled, place + 1)
  claim last_with(least, shuffled, highest) == place

  there_is_one_last_place(least, shuffled, place, highest)
}
