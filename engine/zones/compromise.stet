// Finds the prices that are nearest to the zones' references in total, where lines tie them
// together.

import ../fraction { Fraction }
import ../range { Range }
import ./borders { Border }
import ./middles { Middles }

// A price that one of an area's zones would like.
pub data Wish { area: Size, price: Fraction }

// Returns a price for each area that has a wish. They suit the borders, and their distances from
// the wishes add up to the least. Where several would, each is the middle of its lowest and its
// highest.
//
// The borders make a forest, and each comes after the one that leads out to its inner area.
pub fn compromise(
  areas: Size,
  take wishes: List<Wish>,
  borders: [Border],
  edit middles: Middles,
) -> List<Fraction?> {
  wishes.sort_with((a, b) => a.price.is_below(b.price))
  lowest = best_ranks(areas, wishes, borders, ties_rise: false)
  highest = best_ranks(areas, wishes, borders, ties_rise: true)

  var prices = List<Fraction?>.filled(areas, none)
  for Wish { area, .. } in wishes {
    if prices[area] is none {
      best = Range.between(wishes[lowest[area]].price, wishes[highest[area]].price)
      prices[area] = middles.of(best)
    }
  }

  prices
}

// An area's lowest and highest best prices are each some wish's. This returns that wish's position
// in the sorted list, which it finds for all the areas at once, a bit at a time. It means nothing
// for an area with no wish.
fn best_ranks(areas: Size, wishes: [Wish], borders: [Border], ties_rise: Bool) -> List<Int> {
  var ranks = List.filled(areas, 0), step = 1
  while 2 * step < wishes.size { step *= 2 }
  while step > 0 {
    var pulls = List.filled(areas, 0)
    for rank, Wish { area, .. } in wishes {
      pulls[area] += if rank >= ranks[area] + step { 1 } else { -1 }
    }

    // Areas that have parted can't meet again, since the steps that are left are too small.
    binding = borders.filter(border => ranks[border.inner] == ranks[border.outer])
    for area, rises in choose_risers(pulls, binding, ties_rise) {
      if rises { ranks[area] += step }
    }

    step /= 2
  }

  ranks
}

// Returns whether each area is in the set whose pulls add up to the most. An area can't rise
// without its dearer neighbors.
fn choose_risers(take pulls: List<Int>, borders: [Border], ties_rise: Bool) -> List<Bool> {
  // A dearer area holds back the one before it, and a cheaper one pushes it up.
  for Border { inner, outer, outer_is_dearer } in reverse borders {
    pulls[inner] += if outer_is_dearer { min(pulls[outer], 0) } else { max(pulls[outer], 0) }
  }

  var rises = pulls.map(pull => pull > 0 or pull == 0 and ties_rise)
  for Border { inner, outer, outer_is_dearer } in borders {
    if rises[inner] == outer_is_dearer { rises[outer] = rises[inner] }
  }

  rises
}
