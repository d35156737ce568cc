// A slow, plain auction across zones. It tries every way of holding the lines, and keeps those that
// meet the rules. It knows nothing of places, or of how the package searches.

import ../crossing { CouplingError, Line }

import ./model { accepted }
import ./ratio { Ratio, total, whole }
import ./shorthand { Curve }

// Each bid's exact quantity, by zone, and each line's exact flow.
pub data Exact { quantities: List<List<Ratio>>, flows: List<Ratio> }

// Returns the zones that `start` leads to, itself included, by steps from one zone to another.
fn reached(start: Int, steps: [(Int, Int)]) -> List<Int> {
  var found: List<Int> = [start]
  for _ in steps {
    for (from, to) in steps {
      if found.has(from) { found.push_unique(to) }
    }
  }

  found.sorted()
}

fn both_ways(line: Line) -> List<(Int, Int)> {
  [(line.first, line.second), (line.second, line.first)]
}

// Returns a zone's lines, but for the one that leads toward the first zone that it's joined to.
pub fn onward_lines(zone: Int, lines: [Line]) -> List<Int> {
  start = reached(zone, lines.flat_map(both_ways))[0]
  List.filled_by(lines.size, at => at).filter(at => {
    others = (lines[..at] + lines[at + 1..]).flat_map(both_ways)
    (lines[at].first == zone or lines[at].second == zone) and reached(zone, others).has(start)
  })
}

// Returns the directions that would take more than these flows.
fn with_room(lines: [Line], flows: [Ratio]) -> List<(Int, Int)> {
  var steps = List<(Int, Int)>()
  for at, line in lines {
    if flows[at].is_below(whole(line.forward)) { steps.push((line.first, line.second)) }
    if whole(-line.backward).is_below(flows[at]) { steps.push((line.second, line.first)) }
  }

  steps
}

pub fn refusal(zones: [List<Curve>], lines: [Line], references: [i32?]) -> CouplingError? {
  if zones.is_empty() { return :no_zones }

  for at, line in lines {
    if zones.get(line.first) is none or zones.get(line.second) is none { return :unknown_zone(at) }
    if line.forward < 0 or line.backward < 0 { return :negative_limit(at) }
    if reached(line.first, lines[..at].flat_map(both_ways)).has(line.second) {
      return :closes_loop(at)
    }
  }

  for zone in 0..zones.size {
    if zone < references.size and references[zone] is not none { continue }
    if missing_side(zone, zones, lines) is some(error) { return error }
  }

  none
}

pub fn missing_side(zone: Int, zones: [List<Curve>], lines: [Line]) -> CouplingError? {
  open = with_room(lines, lines.map(_ => whole(0)))
  lots = zones.map(book => book.flat_map(curve => curve).map(point => point.1))
  if not reached(zone, open).any(to => lots[to].any(n => n > 0)) { return :no_buyers(zone) }
  suppliers = reached(zone, open.map(((from, to)) => (to, from)))
  if not suppliers.any(from => lots[from].any(n => n < 0)) { return :no_sellers(zone) }
  none
}

// `held` has the flow of each line that's held.
data Market { zones: [List<Curve>], lines: [Line], held: List<Int?> }

fn Market.without_hold(self, line: Size) -> Market {
  var held = copy @held
  held[line] = none
  Market { ..self, held }
}

// Returns the zones that free lines join to this one, leaving out the line `except`.
fn Market.area_of(self, zone: Int, except: Int = -1) -> List<Int> {
  var steps = List<(Int, Int)>()
  for at, line in @lines {
    if @held[at] is none and at != except { steps.append(both_ways(line)) }
  }

  reached(zone, steps)
}

fn Market.exports(self, zone: Int) -> Int {
  var lots = 0
  for at, line in @lines {
    lots += (@held[at] else 0) * (Int(line.first == zone) - Int(line.second == zone))
  }

  lots
}

// Clears an area as one book. Returns its zones' quantities, or none if it can't balance.
fn Market.clear(self, area: [Int]) -> Map<Int, List<Ratio>>? {
  book = area.flat_map(zone => @zones[zone])
  exports = area.sum(zone => @exports(zone))
  var left = List<Ratio>()
  if not book.is_empty() or exports != 0 {
    left = model.quantities(book, try model.balancing_prices(book, exports).first(), exports)
  }

  var by_zone = Map<Int, List<Ratio>>()
  for zone in reverse area {
    by_zone[zone] = left.split_off(left.size - @zones[zone].size)
  }

  by_zone
}

// A free line carries what the zones on its second side lack.
fn Market.flow(self, line: Size, quantities: Map<Int, List<Ratio>>) -> Ratio {
  if @held[line] is some(lots) { return whole(lots) }

  beyond = @area_of(@lines[line].second, except: line)
  total(beyond.map(zone => total(quantities[zone]).plus(whole(@exports(zone)))))
}

// Returns the quantities and flows, if these holds meet the rules.
fn Market.solution(self) -> Exact? {
  var quantities = Map<Int, List<Ratio>>()
  for zone in 0..@zones.size {
    if quantities.has(zone) { continue }
    for member, lots in try @clear(@area_of(zone)) { quantities[member] = lots }
  }

  flows = List.filled_by(@lines.size, at => @flow(at, quantities))
  if any at in 0..@lines.size { overload(@lines[at], flows[at]) is not none } { return none }

  for at, line in @lines {
    lots = @held[at] else continue
    merged = @without_hold(at)
    flow = merged.flow(at, try merged.clear(merged.area_of(line.first)))
    if overload(line, flow) != lots { return none }
  }

  Exact { quantities: List.filled_by(@zones.size, zone => quantities[zone]), flows }
}

// Returns the signed limit that the flow passes, if any.
fn overload(line: Line, flow: Ratio) -> Int? {
  if whole(line.forward).is_below(flow) { return line.forward }
  if flow.is_below(whole(-line.backward)) { -line.backward } else { none }
}

// Returns the answer for each way of holding the lines that meets the rules.
pub fn solutions(zones: [List<Curve>], lines: [Line]) -> List<Exact> {
  List
    .filled_by(3.pow(lines.size), code => {
      held = List<Int?>.filled_by(lines.size, at => match code / 3.pow(at) % 3 {
        0 => none
        1 => Int(lines[at].forward)
        else => -Int(lines[at].backward)
      })

      Market { zones, lines, held }.solution()
    })
    .filter_map(solution => solution)
}

// Returns the prices that could end a range in which the bid accepts these lots.
fn turning_prices(curve: Curve, lots: Ratio) -> List<Ratio> {
  var found = curve.map(point => whole(point.0))
  for at, (from, start) in curve {
    (to, end) = curve.get(at + 1) else break
    if start == end { continue }

    share = whole(start).minus(lots).over(whole(Int(start) - end))
    found.push(whole(from).plus(whole(Int(to) - from).times(share)))
  }

  found
}

// Returns the lowest and highest prices at which every bid accepts its quantity. An end that's open
// is far beyond any price.
fn own_range(book: [Curve], quantities: [Ratio]) -> (Ratio, Ratio) {
  var tried: List<Ratio> = [whole(-1 << 40), whole(1 << 40)]
  for at, curve in book {
    for price in turning_prices(curve, quantities[at]) { tried.push_unique(price) }
  }

  for at, curve in book {
    tried.retain(price => {
      (least, most) = accepted(curve, price)
      not quantities[at].is_below(least) and not most.is_below(quantities[at])
    })
  }

  tried.sort_with((a, b) => a.is_below(b))
  (tried[0], tried[tried.size - 1])
}

// Returns each zone's lowest and highest price, with the others' free to move.
fn allowed_ranges(zones: [List<Curve>], lines: [Line], exact: Exact) -> List<(Ratio, Ratio)> {
  var ranges = List.filled_by(zones.size, zone => own_range(zones[zone], exact.quantities[zone]))
  for _ in zones {
    for (from, to) in with_room(lines, exact.flows) {
      if ranges[from].1.is_below(ranges[to].1) { ranges[to].1 = ranges[from].1 }
      if ranges[from].0.is_below(ranges[to].0) { ranges[from].0 = ranges[to].0 }
    }
  }

  ranges
}

fn middle(range: (Ratio, Ratio)) -> Ratio { range.0.plus(range.1).over(whole(2)) }

// Returns every way to price the `chosen` zones from among `candidates`. `no_dearer` lists, for
// each zone, those that it has room to send to.
fn pricings(
  chosen: [Int],
  candidates: [Ratio],
  ranges: [(Ratio, Ratio)],
  no_dearer: [List<Int>],
) -> List<List<Ratio>> {
  var found: List<List<Ratio>> = [[]]
  for zone in chosen {
    own = candidates.filter(price => model.nearest(price, ranges[zone].0, ranges[zone].1) == price)
    found = found.flat_map(earlier => {
      own
        .filter(price => every at in 0..earlier.size {
          not (no_dearer[zone].has(chosen[at]) and price.is_below(earlier[at]))
            and not (no_dearer[chosen[at]].has(zone) and earlier[at].is_below(price))
        })
        .map(price => earlier + [price])
    })
  }

  found
}

// Tries every way of putting the zones that have references at a reference or at the end of a
// range, since the total distance is straight between those. With no references, each zone gets its
// middle.
pub fn prices(
  zones: [List<Curve>],
  lines: [Line],
  exact: Exact,
  references: [i32?],
) -> List<Ratio> {
  ranges = allowed_ranges(zones, lines, exact)
  no_dearer = List.filled_by(zones.size, zone => reached(zone, with_room(lines, exact.flows)))
  chosen =
    List.filled_by(references.size, zone => zone).filter(zone => references[zone] is not none)
  wanted = references.filter_map(reference => reference).map(tick => whole(tick))

  var candidates = List<Ratio>()
  for price in wanted + ranges.flat_map(range => [range.0, range.1]) {
    candidates.push_unique(price)
  }

  var scored = pricings(chosen, candidates, ranges, no_dearer).map(pricing => {
    (total(List.filled_by(chosen.size, at => pricing[at].minus(wanted[at]).abs())), pricing)
  })

  scored.sort_with((a, b) => a.0.is_below(b.0))
  best = scored.filter(each => each.0 == scored[0].0).map(each => each.1)

  var settled = ranges.map(middle)
  for at, zone in chosen {
    var own = best.map(pricing => pricing[at])
    own.sort_with((a, b) => a.is_below(b))
    price = middle((own[0], own[own.size - 1]))
    for other in 0..zones.size {
      is_too_dear = no_dearer[zone].has(other) and price.is_below(settled[other])
      is_too_cheap = no_dearer[other].has(zone) and settled[other].is_below(price)
      if is_too_dear or is_too_cheap { settled[other] = price }
    }
  }

  settled
}
