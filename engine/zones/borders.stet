// The lines between areas, and how they tie the areas' prices together.

import ../range { Range }
import ./tree { Tree }

// A line between two areas that's full one way, and has room the other. The inner area is the one
// that's nearer to its group's first zone. The dearer area may also have the same price.
pub data Border { inner: Size, outer: Size, outer_is_dearer: Bool }

// Returns the borders, each after the one that leads out to its inner area. A line between areas is
// full at least one way. One that's closed both ways ties no prices, and so isn't a border.
pub fn find_borders(groups: [Tree], area_of: [Size], held_flows: [Int]) -> List<Border> {
  tree.outward(groups).filter_map(way => {
    (inner, outer) = (area_of[way.from], area_of[way.to])
    if inner == outer or way.limit == 0 and way.back_limit == 0 { return none }
    Border { inner, outer, outer_is_dearer: held_flows[way.line] * way.sign == way.limit }
  })
}

// Leaves each area just the prices that the others can suit. Any path goes inward and then outward,
// so one pass each way carries a bound from every area to every other.
pub fn narrow(edit allowed: [Range], borders: [Border]) {
  for Border { inner, outer, outer_is_dearer } in reverse borders {
    allowed.edit_two(inner, outer, (own, other) => suit(edit own, other, outer_is_dearer))
  }

  for Border { inner, outer, outer_is_dearer } in borders {
    allowed.edit_two(outer, inner, (own, other) => suit(edit own, other, not outer_is_dearer))
  }
}

fn suit(edit range: Range, neighbor: Range, neighbor_is_dearer: Bool) {
  if neighbor_is_dearer {
    range.keep_at_most(neighbor.highest())
  } else {
    range.keep_at_least(neighbor.lowest())
  }
}
