// Refuses zones that can't be cleared. The lines are checked first, since the zones' checks need
// the groups that sound lines make.

import graph { UnionFind }

import ../bid { Bid }
import ../curve { has_a_buyer, has_a_seller }
import ./faults { are_sound, is_fair_to_its_zone, names_its_fault }
import ./grid { CouplingError, Line, ReferenceError }
import ./tree { Tree, Way }

pub fn check_lines(zone_count: Size, lines: [Line]) fails CouplingError {
  claim (fails :no_zones) == (zone_count == 0)
  claim if succeeds { are_sound(lines, zone_count) }
  claim if fails CouplingError(error) { names_its_fault(error, lines, zone_count) }
  claim never fails :no_buyers(_) | :no_sellers(_)

  if zone_count == 0 { fail :no_zones }

  var joined = UnionFind()
  for at, Line { first, second, forward, backward } in lines {
    if min(first, second) < 0 or max(first, second) >= zone_count { fail :unknown_zone(at) }
    if forward < 0 or backward < 0 { fail :negative_limit(at) }
    if not joined.union(first, second) { fail :closes_loop(at) }
  }
}

pub fn check_zones(zones: [List<Bid>], groups: [Tree], references: [i32?])
    fails CouplingError | ReferenceError {
  check_reach(zones, tree.tour(groups), references)
  check_references(zones.size, references)
}

// A zone that lacks a side has a range of prices with no middle, so it needs a reference.
fn check_reach(zones: [List<Bid>], ways: [Way], references: [i32?]) fails CouplingError {
  claim if fails CouplingError(error) { is_fair_to_its_zone(error, zones, references) }

  var reaches_buyer = zones.map(bids => bids.any(bid => bid.ever_buys()))
  for way in reverse ways {
    invariant every zone, bids in zones { reaches_buyer[zone] or not has_a_buyer(bids) }

    if way.limit > 0 and reaches_buyer[way.to] { reaches_buyer[way.from] = true }
  }

  var is_supplied = zones.map(bids => bids.any(bid => bid.ever_sells()))
  for way in ways {
    invariant every zone, bids in zones { is_supplied[zone] or not has_a_seller(bids) }

    if way.limit > 0 and is_supplied[way.from] { is_supplied[way.to] = true }
  }

  for zone in 0..zones.size {
    if zone < references.size and references[zone] is not none { continue }
    if not reaches_buyer[zone] { fail :no_buyers(zone) }
    if not is_supplied[zone] { fail :no_sellers(zone) }
  }
}

fn check_references(zone_count: Size, references: [i32?]) fails ReferenceError {
  for zone in zone_count..references.size {
    if references[zone] is not none { fail ReferenceError { zone } }
  }
}
