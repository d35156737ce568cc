// Adds up lines exactly, in long integers.
//
// The time goes to long multiplication, and then to reducing the price, so it pays to keep the
// common denominator short. Partial fractions do that. They're packed into 64-bit words, the words
// are added up in short runs, and only the runs' sums are added as Integers.

part proofs/long_line

import big { Integer, Nat, limbs_value, place_value }
import u128

import ./bounds { fraction_bits }
import ./grains { lot, lot_over }
import ./mover { Mover }
import ./partial_fractions { Bins, Term, most_terms }

// After a share `t` of the way, the quantity is `(start - drop * t) / width` lots. The width is
// positive, and the parts may have a common factor.
pub data LongLine { start: Integer, drop: Integer, width: Integer }

// Whether the line starts at `start` grains, and falls by `fall`.
pub spec fn LongLine.is_exactly(self, start: Int, fall: Int) -> Bool {
  width = @width.value()
  width > 0 and @start.value() * lot() == start * width and @drop.value() * lot() == fall * width
}

// Setting up bins takes longer than they save on fewer lines than this.
const fewest_for_bins = 100

// The most words in a run.
const run_size = 16

// Returns the exact sum of the movers' lines and some whole lots.
pub simd fn LongLine.sum(movers: [Mover], lots: Int = 0) -> LongLine {
  var packer = Packer { start: lots }
  for mover in movers {
    partial_fractions.prefetch(mover.line.width)
    packer.start += mover.start >> fraction_bits
    packer.drop += mover.fall >> fraction_bits
  }

  if movers.size < fewest_for_bins {
    for term in movers.map(fractional_part).sorted_by(term => term.width) { packer.add(term) }
  } else {
    for part in movers.chunks(most_terms) {
      var bins = Bins()
      for mover in part {
        if mover.line.width > 1 { bins.add(fractional_part(mover)) }
      }

      bins.drain(term => packer.add(term))
    }
  }

  packer.close_word()
  LongLine { start, drop, width } = sum_of_words(packer.words)
  LongLine {
    start: start.add(width.mul(Integer.from_i128(packer.start))),
    drop: drop.add(width.mul(Integer.from_i128(packer.drop))),
    width,
  }
}

// Returns the mover's line, less the whole lots in its start and in its fall.
inline fn fractional_part(mover: Mover) -> Term {
  width = mover.line.width
  Term {
    start: mover.line.start - (mover.start >> fraction_bits) * width,
    drop: mover.line.drop - Int(mover.fall >> fraction_bits) * width,
    width,
  }
}

// A sum of a few terms, whose numbers are less than its width.
type Word { start: u64, drop: u64, width: u64 }
  claim @start < @width and @drop < @width and @width < 1 << 63

spec fn Word.exact_start(self) -> Int { @start * lot_over(@width) }
spec fn Word.exact_fall(self) -> Int { @drop * lot_over(@width) }
spec fn total_start(words: [Word]) -> Int { words.sum(word => word.exact_start()) }
spec fn total_fall(words: [Word]) -> Int { words.sum(word => word.exact_fall()) }

// A sum of terms, as whole lots, finished words and a word that still has room.
type Packer {
  start: i128 = 0,
  drop: i128 = 0,
  words: List<Word> = [],
  open: OpenWord = OpenWord {},
}

// Its width is `earlier * last`, where `last` is the width of its latest term.
type OpenWord { start: i128 = 0, drop: i128 = 0, earlier: Int = 1, last: Int = 1 }

// A term that repeats the latest width takes no more room.
inline fn Packer.add(edit self, term: Term) {
  if term.width != @open.last {
    if (@open.earlier * @open.last).checked_mul(term.width) is none { @close_word() }

    @open = OpenWord {
      start: @open.start * term.width,
      drop: @open.drop * term.width,
      earlier: @open.earlier * @open.last,
      last: term.width,
    }
  }

  @open.start += i128(term.start) * @open.earlier
  @open.drop += i128(term.drop) * @open.earlier
}

fn Packer.close_word(edit self) {
  width = @open.earlier * @open.last
  start = @open.start.floor_div(width)
  drop = @open.drop.floor_div(width)
  @start += start
  @drop += drop
  @words.push(Word {
    start: u64(@open.start - start * width),
    drop: u64(@open.drop - drop * width),
    width: u64(width),
  })

  @open = OpenWord {}
}

// Adding halves keeps the factors alike in size, which is when long multiplication is fastest.
fn sum_of_words(words: [Word]) -> LongLine {
  decreases words.size
  claim result.is_exactly(total_start(words), total_fall(words))

  if words.size <= run_size { return sum_of_run(words) }

  left = sum_of_words(words[..words.size / 2])
  right = sum_of_words(words[words.size / 2..])
  proof {
    (first, second) = (words[..words.size / 2], words[words.size / 2..])
    (b, d) = (left.width.value(), right.width.value())
    prove total_start(words) == total_start(first) + total_start(second)
    prove total_fall(words) == total_fall(first) + total_fall(second)
    fractions_add(
      left.start.value(),
      b,
      total_start(first),
      right.start.value(),
      d,
      total_start(second),
    )
    fractions_add(
      left.drop.value(),
      b,
      total_fall(first),
      right.drop.value(),
      d,
      total_fall(second),
    )
  }

  LongLine {
    start: left.start.mul(right.width).add(right.start.mul(left.width)),
    drop: left.drop.mul(right.width).add(right.drop.mul(left.width)),
    width: left.width.mul(right.width),
  }
}

// Each word adds less than one lot and 63 bits of width, so `n` of them fit in `n` limbs.
simd fn sum_of_run(words: [Word]) -> LongLine {
  require words.size <= run_size

  claim result.is_exactly(total_start(words), total_fall(words))

  var start = [u64(0); run_size], drop = [u64(0); run_size], width = [u64(0); run_size]
  width[0] = 1
  proof {
    big.value_of_zeros(start)
    big.value_of_one(width)
  }

  for done, word in words {
    invariant is_run_sum(start, width, done, total_start(words[..done]))
    invariant is_run_sum(drop, width, done, total_fall(words[..done]))

    spec (starts, drops, widths) = (start, drop, width)
    var start_carry: u64 = 0, drop_carry: u64 = 0, width_carry: u64 = 0
    for at in 0..done + 1 {
      invariant is_combined(start, start_carry, at, starts, word.width, widths, word.start)
      invariant is_combined(drop, drop_carry, at, drops, word.width, widths, word.drop)
      invariant is_combined(width, width_carry, at, widths, word.width, widths, 0)

      proof {
        one_more_limb(start, start_carry, at, starts, word.width, widths, word.start)
        one_more_limb(drop, drop_carry, at, drops, word.width, widths, word.drop)
        one_more_limb(width, width_carry, at, widths, word.width, widths, 0)
      }

      (start[at], start_carry) =
        multiply_add(start[at], word.width, width[at], word.start, start_carry)
      (drop[at], drop_carry) = multiply_add(drop[at], word.width, width[at], word.drop, drop_carry)
      (width[at], width_carry) = multiply_add(width[at], word.width, 0, 0, width_carry)
    }

    proof {
      one_more_word(
        starts,
        widths,
        done,
        total_start(words[..done]),
        word.start,
        word.width,
        start,
        start_carry,
        width,
        width_carry,
      )
      one_more_word(
        drops,
        widths,
        done,
        total_fall(words[..done]),
        word.drop,
        word.width,
        drop,
        drop_carry,
        width,
        width_carry,
      )
    }
  }

  LongLine { start: integer(start), drop: integer(drop), width: integer(width) }
}

// Returns the low and high limbs of `a * b + c * d + carry`. `b` and `d` are below 2^63, so it
// fits.
inline fn multiply_add(a: u64, b: u64, c: u64, d: u64, carry: u64) -> (u64, u64) {
  proved require b < 1 << 63, d < 1 << 63
  claim result.0 + (1 << 64) * result.1 == a * b + c * d + carry

  sum = u128.mul_wide(a, b).wrapping_add(u128.mul_wide(c, d)).wrapping_add(u128.U128 { low: carry })
  (sum.low, sum.high)
}

fn integer(limbs: [u64]) -> Integer { Nat.from_limbs(limbs).to_integer() }
