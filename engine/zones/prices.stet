// Chooses each area's price, among those that its bids and its lines allow.

import ../fraction { Fraction }
import ../range { Range }
import ./borders { Border, narrow }
import ./compromise { Wish, compromise }
import ./middles { Middles }

// `ranges` has the prices at which each area's own bids accept their quantities, and `area_of` has
// each zone's area. An area gets the middle of what's allowed, unless the zones' references move
// it.
//
// A range that's open at one end runs to the lowest or highest i32. If the zone reaches a buyer and
// a seller, the lines bring a real bound to that end. Otherwise it has a reference, and since no
// reference is beyond that end, the end never moves its price.
pub fn choose_prices(
  ranges: [Range],
  area_of: [Size],
  borders: [Border],
  references: [i32?],
) -> List<Fraction> {
  var allowed = copy ranges, middles = Middles()
  narrow(edit allowed, borders)
  prices = allowed.map(range => middles.of(range))

  wishes = find_wishes(references, area_of, allowed)
  if wishes.is_empty() { return prices }

  agreed = compromise(allowed.size, wishes, borders, edit middles)
  follow_agreed(agreed, prices, allowed, borders)
}

// Gives each area its agreed price. One with none leaves its middle only as far as the borders make
// it.
fn follow_agreed(
  take agreed: List<Fraction?>,
  middles: [Fraction],
  take allowed: List<Range>,
  borders: [Border],
) -> List<Fraction> {
  for area, entry in take agreed {
    if take entry is some(price) { allowed[area] = :only(price) }
  }

  narrow(edit allowed, borders)
  var prices = List<Fraction>()
  for area, range in take allowed { prices.push(range.nearest_to(middles[area])) }
  prices
}

// A zone with a reference and a choice of prices wishes for the nearest that it's allowed. A
// compromise between such wishes is allowed too.
fn find_wishes(references: [i32?], area_of: [Size], allowed: [Range]) -> List<Wish> {
  var wishes = List<Wish>()
  for zone, reference in references {
    tick = reference else continue
    area = area_of[zone]
    if allowed[area].lowest() != allowed[area].highest() {
      wishes.push(Wish { area, price: (copy allowed[area]).price_for(tick) })
    }
  }

  wishes
}
