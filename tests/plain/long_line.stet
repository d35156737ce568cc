// Adds up lines exactly, in long integers.
//
// The time goes to long multiplication, and then to reducing the price, so it pays to keep the
// common denominator short. Each width is split into its small prime factors and the rest. The
// small parts share their least common multiple, and each different rest is a factor only once.

import big { Integer }

import ./line { Line, Width }

// After a share `t` of the way, the quantity is `(start - drop * t) / width` lots. The width is
// positive, and the parts may have a common factor.
pub data LongLine { start: Integer, drop: Integer, width: Integer }

// The sum of the lines whose width is `small * rest`.
type Group { start: i128, drop: i128, small: Width, rest: Width }

const small_primes: [u32] = [2, 3, 5, 7, 11, 13, 17, 19, 23, 29, 31, 37, 41, 43, 47, 53, 59, 61]

// Returns the exact sum.
pub fn LongLine.sum(take lines: List<Line>) -> LongLine {
  var groups = group_by_width(lines)
  multiple = small_multiple(groups)

  groups.sort_by_int(group => group.rest)
  var terms = List<LongLine>()
  for same_rest in groups.chunks_by(group => group.rest) {
    var term = LongLine.zero(same_rest[0].rest)
    for group in same_rest {
      scale = multiple.div_rounded(Integer.from_int(group.small), :down)
        else panic("a width is never zero")
      term.start = term.start.add(scale.mul(Integer.from_i128(group.start)))
      term.drop = term.drop.add(scale.mul(Integer.from_i128(group.drop)))
    }

    terms.push(term)
  }

  var total = sum_in_pairs(terms)
  total.width = total.width.mul(multiple)
  total
}

fn group_by_width(take lines: List<Line>) -> List<Group> {
  lines.sort_by_int(line => line.width)
  var groups = List<Group>()
  for same_width in lines.chunks_by(line => line.width) {
    width = same_width[0].width
    rest = without_small_primes(width)
    groups.push(Group {
      start: same_width.sum(line => i128(line.start)),
      drop: same_width.sum(line => i128(line.drop)),
      small: width / rest,
      rest,
    })
  }

  groups
}

fn without_small_primes(width: Width) -> Width {
  var rest = width
  for prime in small_primes {
    while rest % prime == 0 {
      decreases rest

      rest /= prime
    }
  }

  rest
}

// Returns the least common multiple of the groups' small parts.
fn small_multiple(groups: [Group]) -> Integer {
  var multiple = Integer.from_int(1)
  for prime in small_primes {
    var power = Int(prime)
    for group in groups {
      while group.small % power == 0 {
        multiple = multiple.mul_int(prime)
        power *= prime
      }
    }
  }

  multiple
}

// Adding in pairs keeps the factors alike in size, which is when long multiplication is fastest.
fn sum_in_pairs(take terms: List<LongLine>) -> LongLine {
  while terms.size > 1 {
    decreases terms.size

    var sums = List.filled_by(terms.size / 2, at => terms[2 * at].plus(terms[2 * at + 1]))
    if terms.size % 2 == 1 { sums.push(terms.remove(terms.size - 1)) }
    terms = sums
  }

  terms.pop() else LongLine.zero(1)
}

fn LongLine.zero(width: Width) -> LongLine {
  LongLine { start: Integer.from_int(0), drop: Integer.from_int(0), width: Integer.from_int(width) }
}

fn LongLine.plus(self, other: LongLine) -> LongLine {
  LongLine {
    start: @start.mul(other.width).add(other.start.mul(@width)),
    drop: @drop.mul(other.width).add(other.drop.mul(@width)),
    width: @width.mul(other.width),
  }
}
