// Finds the exact price at which sloped bids balance, and each bid's award in whole lots.

pub module

import big

import ./engine/auction { exact_lot, exact_price, exact_volume, price_for_reference }
import ./engine/bid
import ./engine/book { Cleared }
import ./engine/curve { has_a_buyer, has_a_seller }
import ./engine/fraction
import ./engine/grains { is_rounding_of }
import ./engine/search
import ./engine/zones/coupling
import ./engine/zones/faults {
  are_known, are_sound, is_fair_to_its_zone, is_first_unknown, names_its_fault,
}
import ./engine/zones/grid
import ./engine/zones/outcome { Exact, is_balanced, respects_lines }
import ./engine/zones/refusals
import ./engine/zones/tree

pub type Point = bid.Point
pub type Bid = bid.Bid
pub type BidError = bid.BidError
pub type ClearError = search.ClearError
pub type Fraction = fraction.Fraction
pub type Line = grid.Line
pub type CouplingError = grid.CouplingError
pub type ReferenceError = grid.ReferenceError
pub type CoupledOutcome = outcome.CoupledOutcome
pub type ZoneOutcome = outcome.ZoneOutcome

// What `Fraction.value` gives. Only claims can use it.
pub type Ratio = grains.Ratio

pub data Outcome {
  // Where demand equals supply, in ticks. If a range of prices balances, this is its middle, or the
  // nearest of them to a reference.
  price: Fraction,
  // The nearest tick, with a half going away from zero. For another rule, use `price.round`.
  rounded_price: i32,
  // The lots bought, which are also the lots sold. It's the exact volume, with a half rounded up.
  volume: Int,
  // Each bid's lots, in the order of the bids: positive if it buys, and negative if it sells. Each
  // is the bid's quantity at the exact price, rounded up or down.
  awards: List<Int>,
}

pub Outcome is Shown {
  fn text(self) -> Text {
    "price {@price} (about {@rounded_price}), volume {@volume}, awards {@awards}"
  }
}

// Runs the auction.
pub fn clear(bids: [Bid]) -> Outcome fails ClearError {
  claim terminates

  // A book is refused just if no bid ever buys, or else if none ever sells.
  claim succeeds == (has_a_buyer(bids) and has_a_seller(bids))
  claim (fails :no_buyers) == not has_a_buyer(bids)

  // The price is exact, and the rounded price is the nearest tick to it.
  claim if succeeds { result.price.value().is_same_as(exact_price(bids)) }
  claim if succeeds {
    price = result.price.value()
    big.is_rounded_quotient(result.rounded_price, price.top, price.bottom, :half_up)
  }

  // Every bid has an award, and lots bought equal lots sold.
  claim if succeeds { result.awards.size == bids.size and result.awards.sum() == 0 }

  // The volume is those lots, and the nearest whole number to the exact volume.
  claim if succeeds { result.volume == result.awards.sum(lots => max(lots, 0)) }
  claim if succeeds {
    is_rounding_of(result.volume, exact_volume(bids), exact_lot(bids))
  }

  // Each award is less than a lot from its exact quantity, and the largest remainders go up.
  claim if succeeds { auction.are_within_a_lot(bids, result.awards) }
  claim if succeeds { auction.favor_large_remainders(bids, result.awards) }

  Cleared { range, volume, awards } = book.clear(bids)
  outcome_at(range.middle(), volume, awards)
}

// Runs the auction, and settles a range of prices by the one that's nearest to `reference`.
pub fn clear_near(bids: [Bid], reference: i32) -> Outcome fails ClearError {
  claim terminates

  // A book is refused just as it is by `clear`. proved.stet shows that its lots are the same too.
  claim succeeds == (has_a_buyer(bids) and has_a_seller(bids))
  claim (fails :no_buyers) == not has_a_buyer(bids)

  // The price is exact, and the rounded price is the nearest tick to it.
  claim if succeeds {
    result.price.value().is_same_as(price_for_reference(bids, reference))
  }

  claim if succeeds {
    price = result.price.value()
    big.is_rounded_quotient(result.rounded_price, price.top, price.bottom, :half_up)
  }

  Cleared { range, volume, awards } = book.clear(bids)
  outcome_at(range.price_for(reference), volume, awards)
}

fn outcome_at(take price: Fraction, volume: Int, take awards: List<Int>) -> Outcome {
  rounded_price = search.nearest_tick(price)
  Outcome { price, rounded_price, volume, awards }
}

// Runs one auction across zones, each with its own bids, that trade over lines with limits. The
// lines may form no loop, and needn't join all the zones.
pub fn clear_zones(zones: [List<Bid>], lines: [Line]) -> CoupledOutcome fails CouplingError {
  // It refuses an empty list of zones. It also refuses a line with an unknown zone or a negative
  // limit, and names the first such line.
  claim (fails :no_zones) == (zones.size == 0)
  claim if succeeds { are_sound(lines, zones.size) }
  claim if fails CouplingError(error) { names_its_fault(error, lines, zones.size) }

  // No zone is refused for lack of a side that its own bids have.
  claim if fails CouplingError(error) { is_fair_to_its_zone(error, zones, []) }

  // In every zone, lots bought plus exports equal lots sold plus imports.
  claim if succeeds { is_balanced(result, lines) }

  // No flow passes its limit, and prices differ only across a line that's full toward the dearer
  // zone.
  claim if succeeds { respects_lines(result, zones, lines) }

  // The same is true of some exact quantities and flows, which every bid accepts at its zone's
  // price. The whole lots are those, each rounded by less than a lot.
  claim if succeeds {
    any exact: Exact { exact.explains(result, zones, lines) }
  }

  clear_zones_near(zones, lines, []) catch ReferenceError(_) { panic("there are no references") }
}

// Runs one auction across zones, and brings their prices as near to their references as the bids
// and lines allow. `references` is in the order of the zones, and zones past its end have none.
// A zone that has one needs no buyer or seller. If it lacks either, it trades nothing.
pub fn clear_zones_near(zones: [List<Bid>], lines: [Line], references: [i32?]) -> CoupledOutcome
    fails CouplingError | ReferenceError {
  // It refuses the lines that `clear_zones` does, and only then a reference for a missing zone.
  claim (fails CouplingError.no_zones) == (zones.size == 0)
  claim if succeeds {
    are_sound(lines, zones.size) and are_known(references, zones.size)
  }

  claim if fails CouplingError(error) { names_its_fault(error, lines, zones.size) }
  claim if fails ReferenceError { zone } {
    are_sound(lines, zones.size) and is_first_unknown(zone, references, zones.size)
  }

  // A zone with a reference never stops the auction.
  claim if fails CouplingError(error) { is_fair_to_its_zone(error, zones, references) }

  // Whatever the references, the answer keeps every rule that `clear_zones` claims.
  claim if succeeds {
    is_balanced(result, lines) and respects_lines(result, zones, lines)
  }

  claim if succeeds {
    any exact: Exact { exact.explains(result, zones, lines) }
  }

  refusals.check_lines(zones.size, lines)
  groups = tree.find_groups(zones.size, lines)
  refusals.check_zones(zones, groups, references)
  coupling.couple(zones, lines, groups, references)
}
