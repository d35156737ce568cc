// Finds which lines are full, and so splits the zones into areas.
//
// An area is cleared as one book. If that fills any of its lines, then some zones have to clear
// above that crossing and some below it, and the lines between those are full in the final answer
// too. So they're held for good, and each part is cleared again by itself.

import ../bid { Bid }
import ../fraction { Fraction }
import ../place { Place }
import ../search { Crossing }
import ../survey { Survey }
import ./amounts { Amounts }
import ./grid { Area, Branch, Way }

// The flow on each line that's held, and 0 on the others. `exports` has each zone's net lots out
// over those lines.
pub data Held { flows: List<Int>, exports: List<Int> }

// Clears the area's bids as one book, beside the flows that are held at its edge.
pub fn Held.cross(self, area: Area, zones: [List<Bid>]) -> Crossing {
  pooled = area.zones.flat_map(zone => zones[zone])
  search.find_crossing_with(area.zones.sum(zone => @exports[zone]), pooled)
}

fn Held.add(edit self, way: Way, lots: Int) {
  @flows[way.line] = lots * way.sign
  @exports[way.from] += lots
  @exports[way.to] -= lots
}

// Returns areas in which every line has room both ways, and the flows between them.
//
// A line that's just full is held too, though the rules would leave it in its area. That changes no
// quantity, and its two ends may have different prices.
pub fn find_areas(zones: [List<Bid>], take groups: List<Area>, lines: Size) -> (List<Area>, Held) {
  var held = Held { flows: List.filled(lines, 0), exports: List.filled(zones.size, 0) }
  var waiting = groups, areas = List<Area>()
  while waiting.pop() is some(area) {
    if area.branches.is_empty() {
      areas.push(area)
      continue
    }

    found = held.cross(area, zones)
    var share = found.share()
    excess = excess_by_zone(area, zones, held, found.survey.place, share.plus(0))
    parts = split(area, find_sides(area, excess), edit held)
    if parts.size == 1 { areas.append(parts) } else { waiting.append(parts) }
  }

  (areas, held)
}

// Returns what each zone would need from the rest of its area, a share of the way from a place.
fn excess_by_zone(
  area: Area,
  zones: [List<Bid>],
  held: Held,
  place: Place,
  share: Fraction,
) -> Amounts {
  Amounts(area.zones.map(zone => Survey.of(zones[zone], place, held.exports[zone]).exact()), share)
}

// Where a zone clears, beside the place at which its excess was taken. Above and below both include
// that place.
type Side = below | level | above

fn find_sides(area: Area, take excess: Amounts) -> List<Side> {
  Amounts { values, per_lot } = take excess
  var needs = values, pushed = List<Side?>.filled(area.zones.size, none)

  // A zone passes on what it needs, along with those beyond it, but only as much as its line takes.
  // That's why a line that the pooled book would overload may yet have room.
  for at, Branch { parent, way } in reverse area.branches {
    (most, least) = (per_lot.mul_int(way.limit), per_lot.mul_int(-Int(way.back_limit)))
    if needs[at + 1].compare(most) >= 0 {
      (pushed[at + 1], needs[at + 1]) = (:above, most)
    } else if needs[at + 1].compare(least) <= 0 {
      (pushed[at + 1], needs[at + 1]) = (:below, least)
    }

    needs[parent] = needs[parent].add(needs[at + 1])
  }

  var sides: List<Side> = [Side.all[needs[0].sign() + 1]]
  for at, branch in area.branches { sides.push(pushed[at + 1] else sides[branch.parent]) }
  sides
}

// Holds each line between two sides, full toward the higher, and returns the parts that are left.
fn split(area: Area, sides: [Side], edit held: Held) -> List<Area> {
  var parts: List<Area> = [Area(area.zones[0])]

  // Each zone's part, and its position there.
  var homes: List<(Size, Size)> = [(0, 0)]
  for at, Branch { parent, way } in area.branches {
    if sides[at + 1] == sides[parent] {
      (part, position) = homes[parent]
      homes.push((part, parts[part].zones.size))
      parts[part].grow(Branch { parent: position, way })
    } else {
      held.add(way, if sides[at + 1] is :above { way.limit } else { -way.back_limit })
      homes.push((parts.size, 0))
      parts.push(Area(way.to))
    }
  }

  parts
}
