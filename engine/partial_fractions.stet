// Rewrites a sum of segments as one whose widths share almost no factors, so that their product is
// about as short as a common denominator can be. It needs no long integers.
//
// A fraction over 12 is one over 3 plus one over 4. So each segment is split into a part over its
// width's largest prime and a part over the rest, and parts over the same prime are added up.

part proofs/partial_fractions

import ./factors { Split, primes_below }
import ./grains { lot, lot_over }
import ./packer { Packer, Term }
import ./segment { Width }

// Widths below this are split by a table. It's 256 KB, and covers slopes of 327 euros in cents.
const table_size = 1 << 15

// Each bin adds up the parts over one denominator. The first is for whole lots, then comes the
// highest power below `table_size` of each prime, and then the other rests, from the smallest up.
// For each width, `1 / width` is `to_power` over one bin's denominator plus `to_rest` over
// another's.
type Layout { denominators: List<Width>, first_rest_bin: Size, routes: List<Route> }
type Route { power_bin: u16, rest_bin: u16, to_power: i16, to_rest: i16 }

const layout = lay_out()

fn lay_out() -> Layout {
  var denominators: List<Width> = [1], bins = List.filled(table_size, u16(0))
  for prime in primes_below(table_size) {
    var power = 1
    while power * prime < table_size {
      power *= prime
      bins[power] = u16(denominators.size)
    }

    denominators.push(u32(power))
  }

  first_rest_bin = denominators.size
  splits = List.filled_by(table_size, width => Split(u32(max(width, 1))))
  var is_rest = List.filled(table_size, false)
  for split in splits { is_rest[split.rest] = true }
  for rest in 2..table_size {
    if is_rest[rest] and bins[rest] == 0 {
      bins[rest] = u16(denominators.size)
      denominators.push(u32(rest))
    }
  }

  routes = splits.map(split => {
    Split { power, rest, inverse } = split
    Route {
      power_bin: bins[power],
      rest_bin: bins[rest],
      to_power: i16(inverse * (denominators[bins[power]] / power)),
      to_rest: i16((1 - inverse * rest) / power * (denominators[bins[rest]] / rest)),
    }
  })

  Layout { denominators, first_rest_bin, routes }
}

// The build works this out, so that proofs can rely on the table without knowing how it's made.
const is_layout_right = check_layout()

fn check_layout() -> Bool {
  layout.routes.size == table_size and every width in 1..table_size { adds_up(width) }
}

fn adds_up(width: Int) -> Bool {
  route = layout.routes[width]
  power = Int(layout.denominators[route.power_bin])
  rest = Int(layout.denominators[route.rest_bin])
  (route.to_power * rest + route.to_rest * power) * width == power * rest
}

// A term adds less than 2^31 to any bin, so this many can't overflow one.
pub const most_terms = 1 << 31

type Bin { start: Int = 0, drop: Int = 0 }

// A sum of up to `most_terms` terms. `wide` has the parts whose denominators are too large for
// bins.
pub type Bins { bins: List<Bin>, wide: List<Term> = [] }
  claim @bins.size == layout.denominators.size

pub spec fn Bins.exact_start(self) -> Int {
  start_in(@bins, @bins.size) + @wide.sum(term => term.exact_start())
}

pub spec fn Bins.exact_fall(self) -> Int {
  fall_in(@bins, @bins.size) + @wide.sum(term => term.exact_fall())
}

// The grains in the first `count` bins.
spec fn start_in(bins: [Bin], count: Int) -> Int {
  opaque

  range_list(0, count).sum(at => term_in(bins, at).exact_start())
}

spec fn fall_in(bins: [Bin], count: Int) -> Int {
  opaque

  range_list(0, count).sum(at => term_in(bins, at).exact_fall())
}

spec fn term_in(bins: [Bin], at: Int) -> Term {
  bin = bins.get(at) else Bin {}
  Term { start: bin.start, drop: bin.drop, width: width_of(at) }
}

spec fn width_of(bin: Int) -> Width {
  opaque

  layout.denominators.get(bin) else 1
}

pub fn Bins.new() -> Bins {
  claim result.exact_start() == 0 and result.exact_fall() == 0

  Bins { bins: List.filled(layout.denominators.size, Bin {}) }
}

// Starts to load what `add` will need for this width, which is seldom in the cache.
pub inline fn prefetch(width: Width) { layout.routes.prefetch(width) }

// The term's numbers have to be smaller in size than its width.
pub inline fn Bins.add(edit self, term: Term) {
  claim @exact_start() == (old self).exact_start() + term.exact_start()
  claim @exact_fall() == (old self).exact_fall() + term.exact_fall()

  if term.width < table_size { @route(term) } else { @add_wide(term) }
}

inline fn Bins.route(edit self, term: Term) {
  claim @wide == old @wide and is_routed(old @bins, term, @bins)
  claim @exact_start() == (old self).exact_start() + term.exact_start()
  claim @exact_fall() == (old self).exact_fall() + term.exact_fall()

  Route { power_bin, rest_bin, to_power, to_rest } = layout.routes[term.width]
  @bins[power_bin].start += term.start * to_power
  @bins[power_bin].drop += term.drop * to_power
  @bins[rest_bin].start += term.start * to_rest
  @bins[rest_bin].drop += term.drop * to_rest
  proof routing_adds_the_term(old @bins, term, @bins, @bins.size)
}

simd fn Bins.add_wide(edit self, term: Term) {
  claim @exact_start() == (old self).exact_start() + term.exact_start()
  claim @exact_fall() == (old self).exact_fall() + term.exact_fall()

  var left = term
  while left.width >= table_size {
    invariant @exact_start() + left.exact_start() == (old self).exact_start() + term.exact_start()
    invariant @exact_fall() + left.exact_fall() == (old self).exact_fall() + term.exact_fall()
    decreases left.width

    Split { power, rest, inverse } = Split(left.width)
    part = Term {
      start: left.start * inverse % power,
      drop: left.drop * inverse % power,
      width: power,
    }

    if power < table_size { @route(part) } else { @wide.push(part) }

    proof {
      a_split_is_exact(left.start, left.width, power, rest, inverse)
      a_split_is_exact(left.drop, left.width, power, rest, inverse)
    }

    left = Term {
      start: (left.start - part.start * rest) / power,
      drop: (left.drop - part.drop * rest) / power,
      width: rest,
    }
  }

  @route(left)
}

// Packs the sum's terms. Only the wide ones may repeat a width, and they come in order of width.
pub inline fn Bins.drain(take self, edit packer: Packer) {
  claim packer.exact_start() == (old packer).exact_start() + @exact_start()
  claim packer.exact_fall() == (old packer).exact_fall() + @exact_fall()

  var bins = self
  bins.split_rests()
  for at, bin in bins.bins[..layout.first_rest_bin] {
    invariant packer.exact_start() == (old packer).exact_start() + start_in(bins.bins, at)
    invariant packer.exact_fall() == (old packer).exact_fall() + fall_in(bins.bins, at)

    proof one_more_bin(bins.bins, at)
    prove width_of(at) == layout.denominators[at]
    prove if bin.start | bin.drop == 0 { bin.start == 0 and bin.drop == 0 }
    if bin.start | bin.drop != 0 {
      packer.add(Term { start: bin.start, drop: bin.drop, width: layout.denominators[at] })
    }
  }

  bins.wide.sort_by_int(term => term.width)
  packer.add_all(bins.wide)
}

// A rest's own rest is smaller, so going down empties each bin for good.
fn Bins.split_rests(edit self) {
  claim @wide == old @wide
  claim start_in(@bins, layout.first_rest_bin) == start_in(old @bins, (old @bins).size)
  claim fall_in(@bins, layout.first_rest_bin) == fall_in(old @bins, (old @bins).size)

  for at in reverse layout.first_rest_bin..@bins.size {
    invariant start_in(@bins, at) == start_in(old @bins, (old @bins).size)
    invariant fall_in(@bins, at) == fall_in(old @bins, (old @bins).size)

    spec before = @bins
    proof one_more_bin(before, at)
    Bin { start, drop } = @bins[at]
    prove if start | drop == 0 { start == 0 and drop == 0 }
    if start | drop == 0 { continue }

    width = layout.denominators[at]
    @bins[0].start += start / width
    @bins[0].drop += drop / width
    spec between = @bins
    rest = Term { start: start % width, drop: drop % width, width }
    @route(rest)
    proof a_bin_is_emptied(before, at, between, rest, @bins)
  }
}
