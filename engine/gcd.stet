// The greatest common divisor of two long numbers, by Lehmer's method in vector code.
//
// Each round runs Euclid's algorithm on the numbers' top digits, in floats, and then applies all of
// its steps to the whole numbers at once. Such steps keep the common divisors even if their
// quotients aren't the true ones, so the floats only decide how quickly the numbers shrink.

import big { Integer, Nat }

const limb_bits = 30
const base = 1 << limb_bits
const lanes = 8

// A number is the sum of its limbs times powers of 2^30. A limb may be negative or over 2^30, so a
// carry only has to go to the next limb, and a row of limbs can be worked on at once.
type Limb = Int where -(1 << 31) <= it < 1 << 31
type Sum = Int where -(1 << 60) <= it <= 1 << 60

// Takes (x, y) to (a * x + b * y, c * x + d * y). The determinant is 1 or -1.
type Steps { a: Factor, b: Factor, c: Factor, d: Factor }
type Factor = Int where -most_factor <= it <= most_factor
const most_factor = 1 << 28

// Numbers of up to this many limbs are left to `Nat.gcd`.
const few_limbs = 8

pub fn gcd(first: Nat, second: Nat) -> Nat {
  size = max(first.bit_length(), second.bit_length()).ceil_div(limb_bits)
  if size <= few_limbs { return first.gcd(second) }

  var x = to_limbs(first, size), y = to_limbs(second, size)
  left = shrink(edit x, edit y, size)
  if left == size { first.gcd(second) } else { from_limbs(x[..left]).gcd(from_limbs(y[..left])) }
}

// Shrinks the numbers until they're short or one is far shorter than the other, and returns how
// many limbs are left. There's at least a row of zeros above those.
simd fn shrink(edit x: [Limb], edit y: [Limb], limbs: Size) -> Size {
  require x.size == y.size, limbs + lanes <= x.size

  var size = limbs

  // A round takes at least a bit off one number. If one ever didn't, `Nat.gcd` would finish the
  // job.
  for _ in 0..2 * limbs * limb_bits {
    if size <= few_limbs { break }

    steps = find_steps(approximate(x, size), approximate(y, size)) else break
    rows = size / lanes + 1
    apply(steps, edit x[..rows * lanes], edit y[..rows * lanes])

    // The numbers have shrunk, so what was carried out of the top limb cancels most of it.
    fold_top(edit x, size + 1)
    fold_top(edit y, size + 1)
    (x_top, y_top) = (top_two(x, size), top_two(y, size))
    if max(max(x_top, -x_top), max(y_top, -y_top)) < base {
      fold_top(edit x, size)
      fold_top(edit y, size)
      size -= 1
    }
  }

  size
}

inline fn top_two(limbs: [Limb], size: Size) -> Int { limbs[size - 1] * base + limbs[size - 2] }

inline fn approximate(limbs: [Limb], size: Size) -> F64 {
  F64(top_two(limbs, size)).mul_add(F64(base * base), F64(top_two(limbs, size - 2)))
}

// Moves the top limb's value into the limb below it.
inline fn fold_top(edit limbs: [Limb], size: Size) {
  limbs[size - 2] = top_two(limbs, size)
  limbs[size - 1] = 0
}

// Floats of this size are all whole, so adding it rounds, and sooner than `round` would.
const rounder = 1.5 * F64(1 << 52)

// Runs Euclid's algorithm for as long as the factors fit, or returns none if it can't take a step.
// Taking the nearest quotient, and not the one below, saves almost a third of the divisions.
inline fn find_steps(x: F64, y: F64) -> Steps? {
  // The factors are whole and far below 2^53, so they're exact.
  var larger = x, smaller = y, a = 1.0, b = 0.0, c = 0.0, d = 1.0
  if larger.abs() < smaller.abs() {
    (larger, smaller, a, b, c, d) = (smaller, larger, c, d, a, b)
  }

  // A step's factors are less than 1.5 times the first number over the step's divisor.
  least = larger.abs() * (1.5 / F64(most_factor))
  if smaller.abs() <= least { return none }

  // Each step at least halves the divisor, so it's small enough before these run out.
  for _ in 0..limb_bits {
    times = rounder - (larger / smaller + rounder)
    (larger, smaller) = (smaller, times.mul_add(smaller, larger))
    (a, b, c, d) = (c, d, times.mul_add(c, a), times.mul_add(d, b))
    if smaller.abs() <= least { break }
  }

  Steps { a: try factor(a), b: try factor(b), c: try factor(c), d: try factor(d) }
}

inline fn factor(whole: F64) -> Int? { whole.to_int(-most_factor, most_factor) }

// The top rows go first, so that the next round can begin before the rest are done.
inline fn apply(steps: Steps, edit x: [Limb], edit y: [Limb]) {
  require x.size == y.size, x.size >= lanes

  Steps { a, b, c, d } = steps
  var at = x.size - lanes
  var x_sums = combine(a, x, b, y, at), y_sums = combine(c, x, d, y, at)
  while at >= lanes {
    (x_below, y_below) = (combine(a, x, b, y, at - lanes), combine(c, x, d, y, at - lanes))
    carry(x_sums, x_below, edit x, at)
    carry(y_sums, y_below, edit y, at)
    (x_sums, y_sums) = (x_below, y_below)
    at -= lanes
  }

  carry(x_sums, [0; lanes], edit x, 0)
  carry(y_sums, [0; lanes], edit y, 0)
}

// Returns a row of `a * x + b * y`. Going through i32 gets the processor's quicker multiplication.
inline fn combine(a: Factor, x: [Limb], b: Factor, y: [Limb], at: Size) -> [Sum; lanes] {
  require at + lanes <= x.size, y.size == x.size

  var sums: [Sum; lanes] = [0; lanes]
  for k in 0..lanes {
    sums[k] = Int(i32(a)) * i32(x[at + k]) + Int(i32(b)) * i32(y[at + k])
  }

  sums
}

// Writes a row of limbs. Each has the low bits of its own sum, and the high bits of the one below.
inline fn carry(sums: [Sum; lanes], below: [Sum; lanes], edit limbs: [Limb], at: Size) {
  require at + lanes <= limbs.size

  var lower: [Sum; lanes] = [0; lanes]
  for k in 0..lanes {
    lower[k] = if k == 0 { below[lanes - 1] } else { sums[k - 1] }
  }

  for k in 0..lanes {
    limbs[at + k] = (sums[k] & (base - 1)) + (lower[k] >> limb_bits)
  }
}

fn to_limbs(number: Nat, size: Size) -> List<Limb> {
  var limbs = List<Limb>.filled(size + lanes, 0)
  words = number.limbs
  for at in 0..number.bit_length().ceil_div(limb_bits) {
    (word, shift) = (at * limb_bits / 64, at * limb_bits % 64)
    above = (words.get(word + 1) else 0) <<% 1 <<% (63 - shift)
    limbs[at] = Int((words[word] >> shift | above) & (base - 1))
  }

  limbs
}

fn from_limbs(limbs: [Limb]) -> Nat {
  var number = Integer.from_int(0)
  for limb in reverse limbs { number = number.shl(limb_bits).add_int(limb) }
  number.magnitude
}
