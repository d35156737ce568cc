// Why splitting a term and routing it to bins keeps its value.

part of partial_fractions

// Whether `after` is `before` with the term added to the two bins of its route.
spec fn is_routed(before: [Bin], term: Term, after: [Bin]) -> Bool {
  route = layout.routes.get(term.width) else return false
  after.size == before.size and every at in 0..after.size {
    after[at].start == before[at].start + term.start * route.factor_for(at)
      and after[at].drop == before[at].drop + term.drop * route.factor_for(at)
  }
}

spec fn Route.factor_for(self, bin: Int) -> Int {
  (if bin == @power_bin { @to_power } else { 0 }) + (if bin == @rest_bin { @to_rest } else { 0 })
}

// The grains that `1 / width` of a lot adds to the first `count` bins.
spec fn Route.grains_below(self, count: Int) -> Int {
  range_list(0, count).sum(at => @factor_for(at) * lot_over(width_of(at)))
}

proof fn routing_adds_the_term(before: [Bin], term: Term, after: [Bin], count: Int) {
  require is_routed(before, term, after), count <= after.size
  require layout.routes[term.width].power_bin < count, layout.routes[term.width].rest_bin < count

  claim start_in(after, count) == start_in(before, count) + term.exact_start()
  claim fall_in(after, count) == fall_in(before, count) + term.exact_fall()

  routing_adds_its_parts(before, term, after, count)
  a_route_adds_up(term.width, count)
}

proof fn routing_adds_its_parts(before: [Bin], term: Term, after: [Bin], count: Int) {
  require is_routed(before, term, after), 0 <= count <= after.size

  added = layout.routes[term.width].grains_below(count)
  claim start_in(after, count) == start_in(before, count) + term.start * added
  claim fall_in(after, count) == fall_in(before, count) + term.drop * added

  if count > 0 {
    routing_adds_its_parts(before, term, after, count - 1)
    one_more_bin(before, count - 1)
    one_more_bin(after, count - 1)
    (route, last) = (layout.routes[term.width], count - 1)
    more = route.factor_for(last) * lot_over(width_of(last))
    prove term_in(after, last).exact_start()
      == term_in(before, last).exact_start() + term.start * more
    prove term_in(after, last).exact_fall() == term_in(before, last).exact_fall() + term.drop * more
  }
}

proof fn a_route_adds_up(width: Width, count: Int) {
  require width < layout.routes.size
  require layout.routes[width].power_bin < count, layout.routes[width].rest_bin < count

  claim layout.routes[width].grains_below(count) == lot_over(width)

  prove is_layout_right

  route = layout.routes[width]
  a_route_has_two_parts(route, count)
  parts_add_up(
    route.to_power,
    layout.denominators[route.power_bin],
    route.to_rest,
    layout.denominators[route.rest_bin],
    width,
  )
}

proof fn a_route_has_two_parts(route: Route, count: Int) {
  require count >= 0

  to_power = if route.power_bin < count { route.to_power } else { 0 }
  to_rest = if route.rest_bin < count { route.to_rest } else { 0 }
  claim route.grains_below(count)
    == to_power * lot_over(width_of(route.power_bin)) + to_rest * lot_over(width_of(route.rest_bin))

  if count > 0 { a_route_has_two_parts(route, count - 1) }
}

proof fn parts_add_up(a: Int, b: Width, c: Int, d: Width, width: Width) {
  require (a * d + c * b) * width == b * d

  claim a * lot_over(b) + c * lot_over(d) == lot_over(width)

  grains.a_common_factor_cancels(c, d, b)
}

// Its whole lots go to the first bin, and then its rest is routed to lower ones.
proof fn a_bin_is_emptied(before: [Bin], bin: Int, between: [Bin], rest: Term, after: [Bin]) {
  require layout.first_rest_bin <= bin < before.size, before.size == layout.denominators.size
  require rest.width == layout.denominators[bin], between.size == before.size
  require every at in 1..before.size { between[at] == before[at] }
  require (between[0].start - before[0].start) * rest.width + rest.start == before[bin].start
  require (between[0].drop - before[0].drop) * rest.width + rest.drop == before[bin].drop
  require is_routed(between, rest, after)

  claim start_in(after, bin) == start_in(before, bin + 1)
  claim fall_in(after, bin) == fall_in(before, bin + 1)

  a_rest_is_routed_below(bin)
  one_more_bin(before, bin)
  one_bin_changes(before, 0, between, bin)
  routing_adds_the_term(between, rest, after, bin)
  prove width_of(bin) == rest.width and lot_over(width_of(0)) == lot()
  grains.whole_lots_come_out(before[bin].start, between[0].start - before[0].start, rest.width)
}

proof fn a_rest_is_routed_below(bin: Int) {
  require layout.first_rest_bin <= bin < layout.denominators.size

  claim bin > 0 and layout.denominators[0] == 1
  claim if layout.routes.get(layout.denominators[bin]) is some(route) {
    route.power_bin < bin and route.rest_bin < bin
  }
}

proof fn one_more_bin(bins: [Bin], count: Int) {
  require count >= 0

  claim start_in(bins, count + 1) == start_in(bins, count) + term_in(bins, count).exact_start()
  claim fall_in(bins, count + 1) == fall_in(bins, count) + term_in(bins, count).exact_fall()
}

proof fn one_bin_changes(before: [Bin], bin: Int, after: [Bin], count: Int) {
  require 0 <= bin < count, after.size == before.size
  require every at in 0..after.size { at == bin or after[at] == before[at] }

  (was, now) = (term_in(before, bin), term_in(after, bin))
  claim start_in(after, count) - now.exact_start() == start_in(before, count) - was.exact_start()
  claim fall_in(after, count) - now.exact_fall() == fall_in(before, count) - was.exact_fall()

  sum_differs_at(
    range_list(0, count),
    bin,
    at => term_in(before, at).exact_start(),
    at => term_in(after, at).exact_start(),
  )
  sum_differs_at(
    range_list(0, count),
    bin,
    at => term_in(before, at).exact_fall(),
    at => term_in(after, at).exact_fall(),
  )
}

proof fn a_split_is_exact(numerator: Int, width: Width, power: Width, rest: Width, inverse: Int) {
  require power * rest == width, (inverse * rest - 1) % power == 0

  part = numerator * inverse % power
  left = (numerator - part * rest) / power
  claim part * lot_over(power) + left * lot_over(rest) == numerator * lot_over(width)

  // `part * rest` is the numerator modulo `power`, so the division leaves nothing over.
  prove numerator == part * rest + left * power
  grains.a_common_factor_cancels(left, rest, power)
}
