// The lines between zones, and which of them can be cleared.

import graph { UnionFind }

import ../bid { Bid }
import ../curve { has_a_buyer, has_a_seller }

// A line between two zones, which count from 0. It carries at most `forward` lots from `first` to
// `second`, and at most `backward` lots the other way. Zero closes that direction.
pub data Line { first: Int, second: Int, forward: i32, backward: i32 }

// Why zones can't be cleared. The number is the index of the first line, or else the first zone,
// that's at fault.
pub type CouplingError =
  | no_zones
  | unknown_zone(Int)
  | negative_limit(Int)
  | closes_loop(Int)
  | no_buyers(Int)
  | no_sellers(Int)

pub CouplingError is Shown {
  fn text(self) -> Text {
    match self {
      :no_zones => "there are no zones"
      :unknown_zone(line) => "line {line} names an unknown zone"
      :negative_limit(line) => "line {line} has a negative limit"
      :closes_loop(line) => "line {line} closes a loop"
      :no_buyers(zone) => "zone {zone} can reach no bid that buys"
      :no_sellers(zone) => "no bid that sells can reach zone {zone}"
    }
  }
}

// A reference was given for a zone that isn't there, and this is the first such zone. It isn't a
// case of CouplingError, so that callers who give no reference needn't handle it.
pub data ReferenceError { zone: Int }

pub ReferenceError is Shown {
  fn text(self) -> Text { "there's a reference for zone {@zone}, but no such zone" }
}

// Whether every reference is for a zone that's there.
pub spec fn are_known(references: [i32?], zones: Int) -> Bool {
  every zone, reference in references { zone < zones or reference is none }
}

pub spec fn is_first_unknown(zone: Int, references: [i32?], zones: Size) -> Bool {
  zones <= zone < references.size
    and references[zone] is not none
    and are_known(references[..zone], zones)
}

pub fn check_references(zone_count: Size, references: [i32?]) fails ReferenceError {
  for zone in zone_count..references.size {
    if references[zone] is not none { fail ReferenceError { zone } }
  }
}

spec fn has_known_zones(line: Line, zones: Int) -> Bool {
  0 <= line.first < zones and 0 <= line.second < zones
}

// Whether no line names an unknown zone or has a negative limit.
pub spec fn are_sound(lines: [Line], zones: Int) -> Bool {
  every line in lines {
    has_known_zones(line, zones) and line.forward >= 0 and line.backward >= 0
  }
}

// Whether those two faults are named at the first line that has one, and before any other fault of
// that line or of a zone.
pub spec fn names_its_fault(error: CouplingError, lines: [Line], zones: Int) -> Bool {
  match error {
    :no_zones => true
    :unknown_zone(at) => 0 <= at < lines.size
      and are_sound(lines[..at], zones)
      and not has_known_zones(lines[at], zones)
    :negative_limit(at) => 0 <= at < lines.size
      and are_sound(lines[..at], zones)
      and has_known_zones(lines[at], zones)
      and min(lines[at].forward, lines[at].backward) < 0
    :closes_loop(at) => 0 <= at < lines.size and are_sound(lines[..at + 1], zones)
    :no_buyers(zone) | :no_sellers(zone) => 0 <= zone < zones and are_sound(lines, zones)
  }
}

// Whether a zone that's refused for lack of a side has no reference, and no bid of its own on that
// side.
pub spec fn is_fair_to_its_zone(
  error: CouplingError,
  zones: [List<Bid>],
  references: [i32?],
) -> Bool {
  every zone, bids in zones {
    has_reference = zone < references.size and references[zone] is not none
    (if has_reference or has_a_buyer(bids) { error != :no_buyers(zone) })
      and if has_reference or has_a_seller(bids) { error != :no_sellers(zone) }
  }
}

// A line, as seen from one of its ends. Lots that go this way, times `sign`, are the line's flow.
pub data Way { line: Size, sign: Int, from: Size, to: Size, limit: i32, back_limit: i32 }

fn Way.reversed(self) -> Way {
  Way { line: @line, sign: -@sign, from: @to, to: @from, limit: @back_limit, back_limit: @limit }
}

// Zones that are joined, as a tree. Branch `k` leads out to zone `k + 1` from an earlier one, whose
// position is `parent`. The branches from one zone are in the order of their lines.
pub data Area { zones: List<Size>, branches: List<Branch> } where zones.size == branches.size + 1
pub data Branch { parent: Size, way: Way }

pub fn Area.new(zone: Size) -> Area { Area { zones: [zone], branches: [] } }

pub fn Area.grow(edit self, branch: Branch) {
  @zones.push(branch.way.to)
  @branches.push(branch)
}

// Returns the groups of zones that the lines join. Each starts at its lowest zone.
pub fn join(zones: [List<Bid>], lines: [Line], references: [i32?] = []) -> List<Area>
    fails CouplingError {
  claim (fails :no_zones) == (zones.size == 0)
  claim if succeeds { are_sound(lines, zones.size) }
  claim if fails CouplingError(error) { names_its_fault(error, lines, zones.size) }
  claim if fails CouplingError(error) { is_fair_to_its_zone(error, zones, references) }

  if zones.is_empty() { fail :no_zones }
  check_lines(zones.size, lines)

  groups = walk(zones.size, lines)
  check_reach(zones, tour(groups), references)
  groups
}

fn check_lines(zone_count: Size, lines: [Line]) fails CouplingError {
  var joined = UnionFind()
  for at, Line { first, second, forward, backward } in lines {
    if min(first, second) < 0 or max(first, second) >= zone_count { fail :unknown_zone(at) }
    if forward < 0 or backward < 0 { fail :negative_limit(at) }
    if not joined.union(first, second) { fail :closes_loop(at) }
  }
}

fn walk(zone_count: Size, lines: [Line]) -> List<Area> {
  var ways_from = List.filled(zone_count, List<Way>())
  for line, Line { first, second, forward, backward } in lines {
    way = Way { line, sign: 1, from: first, to: second, limit: forward, back_limit: backward }
    ways_from[first].push(way)
    ways_from[second].push(way.reversed())
  }

  var groups = List<Area>(), is_seen = List.filled(zone_count, false)
  for start in 0..zone_count {
    if is_seen[start] { continue }

    var group = Area(start), parent = 0
    while group.zones.get(parent) is some(zone) {
      is_seen[zone] = true
      for way in ways_from[zone] {
        if not is_seen[way.to] { group.grow(Branch { parent, way }) }
      }

      parent += 1
    }

    groups.push(group)
  }

  groups
}

// Returns the way along every line that leads away from its group's first zone, nearest first.
pub fn outward(groups: [Area]) -> List<Way> {
  groups.flat_map(group => group.branches.map(branch => branch.way))
}

// Returns both ways along every line: all those that lead in, and then all that lead out. The steps
// of any path come in its own order, so one pass can carry a fact from every zone to every other.
pub fn tour(groups: [Area]) -> List<Way> {
  ways = outward(groups)
  ways.reversed().map(way => way.reversed()) + ways
}

// A zone that lacks a side has a range of prices with no middle, so it needs a reference.
fn check_reach(zones: [List<Bid>], ways: [Way], references: [i32?]) fails CouplingError {
  claim if fails CouplingError(error) { is_fair_to_its_zone(error, zones, references) }

  var reaches_buyer = zones.map(bids => bids.any(bid => bid.ever_buys()))
  for way in reverse ways {
    invariant every zone, bids in zones { reaches_buyer[zone] or not has_a_buyer(bids) }

    if way.limit > 0 and reaches_buyer[way.to] { reaches_buyer[way.from] = true }
  }

  var is_supplied = zones.map(bids => bids.any(bid => bid.ever_sells()))
  for way in ways {
    invariant every zone, bids in zones { is_supplied[zone] or not has_a_seller(bids) }

    if way.limit > 0 and is_supplied[way.from] { is_supplied[way.to] = true }
  }

  for zone in 0..zones.size {
    if zone < references.size and references[zone] is not none { continue }
    if not reaches_buyer[zone] { fail :no_buyers(zone) }
    if not is_supplied[zone] { fail :no_sellers(zone) }
  }
}
