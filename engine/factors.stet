// Splits a width into two parts that have no common factor.

import masks { bitmask_x64 }

import ./segment { Width }

// `power * rest` is the width, and `inverse * rest` is 1 modulo `power`. `power` has the width's
// largest prime factor, and any others that are too large to look for.
pub data Split { power: Width, rest: Width, inverse: Int }

// Multiplying a u32 by an odd prime's inverse modulo 2^32 divides it by that prime, if it's a
// multiple. If it isn't, the product is above the limit.
const inverses = for_odd_primes(wrapping_inverse)
const limits = for_odd_primes(prime => u32.max_value() / prime)

// No odd prime divides a u32 more often than this, since 3^21 is too large for one.
const most_repeats = 20

// Returns a value for each of the first 64 odd primes.
fn for_odd_primes(value: fn(u32) -> u32) -> [u32; 64] {
  var values = [u32(0); 64]
  for at, prime in primes_below(314)[1..] { values[at] = value(u32(prime)) }
  values
}

pub inline fn Split.new(width: Width) -> Split {
  claim result.power * result.rest == width and (result.power > 1 or width == 1)
  claim (result.inverse * result.rest - 1) % result.power == 0

  odd = width >> width.trailing_zeros()
  var power = if odd == 1 { width } else { odd }
  var factors = bitmask_x64(at => odd *% inverses[at] <= limits[at])
  while factors != 0 {
    decreases factors

    at = masks.first_set_bit(factors)
    var without = power *% inverses[at]
    for _ in 1..most_repeats {
      if without *% inverses[at] > limits[at] { break }
      without = without *% inverses[at]
    }

    power = if without == 1 { power } else { without }
    factors = masks.clear_first_set_bit(factors)
  }

  rest = width / power
  if power * rest != width { panic("the power is a factor of the width") }
  Split { power, rest, inverse: inverse_modulo(rest, power) }
}

// This is Euclid's algorithm. The numbers have no common factor, and the result is at most half of
// the modulus in size, or else 1.
inline fn inverse_modulo(number: Width, modulus: Width) -> Int {
  claim (result * number - 1) % modulus == 0

  var larger = u32(modulus), smaller = u32(number), larger_factor = 0, smaller_factor = 1
  spec var wraps = (1, 0)
  while smaller > 1 {
    invariant larger == larger_factor * number + wraps.0 * modulus
    invariant smaller == smaller_factor * number + wraps.1 * modulus
    decreases smaller

    quotient = Int(larger / smaller)
    (larger, smaller) = (smaller, larger % smaller)
    (larger_factor, smaller_factor) = (smaller_factor, larger_factor - quotient * smaller_factor)
    spec wraps = (wraps.1, wraps.0 - quotient * wraps.1)
  }

  if smaller == 0 { panic("the numbers have no common factor") }
  smaller_factor
}

// Each of Newton's steps doubles the three bits that are right to begin with.
fn wrapping_inverse(odd: u32) -> u32 {
  var inverse = odd
  for _ in 0..4 { inverse = inverse *% (2 -% odd *% inverse) }
  inverse
}

pub fn primes_below(limit: Size) -> List<Int> {
  var primes = List<Int>(), is_composite = List.filled(limit, false)
  for number in 2..limit {
    if is_composite[number] { continue }

    primes.push(number)
    for factor in number..=(limit - 1) / number { is_composite[number * factor] = true }
  }

  primes
}
