// Finds which lines are full, and so splits the zones into areas.
//
// An area is cleared as one book. If that fills any of its lines, then some zones have to clear
// above that crossing and some below it, and the lines between those are full in the final answer
// too. So they're held for good, and each part is cleared again by itself.

import big { Integer }

import ../bid { Bid }
import ../fraction { Fraction }
import ../place { Place, highest, lowest }
import ../search { Crossing }
import ../survey { Survey }
import ./amounts { Scale }
import ./tree { Branch, Tree, Way }

// The flow on each line that's held, and 0 on the others. `exports` has each zone's net lots out
// over those lines.
pub data Held { flows: List<Int>, exports: List<Int> }

// Clears the area's bids as one book, beside the flows that are held at its edge.
pub fn Held.cross(self, area: Tree, zones: [List<Bid>]) -> Crossing {
  claim result.is_proper()
  claim every zone in area.zones {
    zone < zones.size and every bid in zones[zone] { result.is_level_for(bid) }
  }

  pooled = area.zones.flat_map(zone => zones[zone])
  search.find_crossing_with(area.zones.sum(zone => @exports[zone]), pooled)
}

fn Held.add(edit self, way: Way, lots: Int) {
  @flows[way.line] = lots * way.sign
  @exports[way.from] += lots
  @exports[way.to] -= lots
}

// Returns areas in which every line has room both ways, and the flows between them.
//
// A line that's just full is held too, though the rules would leave it in its area. That changes no
// quantity, and its two ends may have different prices.
pub fn find_areas(zones: [List<Bid>], groups: [Tree], lines: Size) -> (List<Tree>, Held) {
  var held = Held { flows: List.filled(lines, 0), exports: List.filled(zones.size, 0) }
  var waiting = groups.map(area => Part { area, low: lowest, high: highest }), areas = List<Tree>()
  while waiting.pop() is some(whole) {
    if whole.area.branches.is_empty() {
      areas.push(whole.area)
      continue
    }

    found = held.cross(whole.area, zones)
    var share = found.share()
    parts = whole.split_at(found.survey.place, share.fraction(), zones, edit held)
    if parts.size == 1 {
      areas.push(whole.area)
      continue
    }

    // A crossing may split off just one zone, round after round. Any place will do for a split, so
    // a part that kept most of the zones has its range halved as well.
    for part in take parts {
      if 4 * part.area.zones.size > 3 * whole.area.zones.size {
        middle = Place { index: (part.low + part.high) / 2 }
        waiting.append(part.split_at(middle, Fraction.of(0), zones, edit held))
      } else {
        waiting.push(part)
      }
    }
  }

  (areas, held)
}

// Zones that may yet be split, and that clear from about the place `low` to the place `high`. No
// answer depends on that range.
type Part { area: Tree, low: Int, high: Int }

// Holds each line that's full at a point, which is a share of the way from a place to the next,
// unless the part before it clears on the side that could relieve it. Returns the parts that are
// left.
fn Part.split_at(
  self,
  place: Place,
  share: Fraction,
  zones: [List<Bid>],
  edit held: Held,
) -> List<Part> {
  excess = @area.zones.map(zone => Survey.of(zones[zone], place, held.exports[zone]).exact())
  scale = Scale(excess, share)
  pushes = find_pushes(@area, excess.map(zone => scale.measure(zone)), scale.per_lot)
  var parts: List<Part> = [@narrowed(@area.zones[0], pushes[0].side, place)]
  var part_sides: List<Side> = [pushes[0].side]

  // Each zone's part, and its position there.
  var homes: List<(Size, Size)> = [(0, 0)]
  for Branch { parent, child, way } in @area.branches {
    (part, position) = homes[parent]
    Push { toward, side } = pushes[child]
    if toward is :level or toward == part_sides[part] {
      homes.push((part, parts[part].area.zones.size))
      parts[part].area.grow(position, way)
    } else {
      held.add(way, if toward is :above { way.limit } else { -way.back_limit })
      homes.push((parts.size, 0))
      parts.push(@narrowed(way.to, side, place))
      part_sides.push(side)
    }
  }

  parts
}

// Starts a part with one zone, on its side of a place.
fn Part.narrowed(self, zone: Size, side: Side, place: Place) -> Part {
  Part {
    area: Tree(zone),
    low: if side is :below { @low } else { place.index },
    high: if side is :above { @high } else { place.index },
  }
}

// Where a zone clears, beside the point at which its excess was taken. Above and below both include
// that point.
type Side = below | level | above

fn side_of(sign: Int) -> Side { Side.all[sign + 1] }

// A zone and those beyond it push toward `above` if they fill the line that leads to them with
// imports, toward `below` if with exports, and are otherwise `level`. `side` is where the zone
// clears once that line is held. If it's only just full, that's level, so the zone's own full lines
// are held in the same split, and don't each wait for another.
type Push { toward: Side, side: Side }

// `needs` has what each zone would need from the rest of its area at that point.
fn find_pushes(area: Tree, take needs: List<Integer>, per_lot: Integer) -> List<Push> {
  var pushes = List.filled(area.zones.size, Push { toward: :level, side: :level })

  // A zone passes on what it needs, along with those beyond it, but only as much as its line takes.
  // That's why a line that the pooled book would overload may yet have room.
  for Branch { parent, child, way } in reverse area.branches {
    (most, least) = (per_lot.mul_int(way.limit), per_lot.mul_int(-Int(way.back_limit)))
    (to_most, to_least) = (needs[child].compare(most), needs[child].compare(least))
    if to_most >= 0 {
      (pushes[child], needs[child]) = (Push { toward: :above, side: side_of(to_most) }, most)
    } else if to_least <= 0 {
      (pushes[child], needs[child]) = (Push { toward: :below, side: side_of(to_least) }, least)
    }

    needs[parent] = needs[parent].add(needs[child])
  }

  pushes[0].side = side_of(needs[0].sign())
  pushes
}
