// Adds up segments exactly, in long integers.
//
// The time goes to long multiplication, and then to reducing the price, so it pays to keep the
// common denominator short. Partial fractions do that. They're packed into 64-bit words, the words
// are added up in short runs, and only the runs' sums are added as Integers.

part proofs/long_segment

import big { Integer, Nat, limbs_value, place_value }
import u128

import ./bounds { fraction_bits }
import ./grains { Ratio, lot, lot_over }
import ./mover { Mover, exact_fall, exact_start }
import ./packer { Packer, Term, Word, total_fall, total_start }
import ./partial_fractions { Bins, most_terms }

// After a share `t` of the way, the quantity is `(start - drop * t) / width` lots. The width is
// positive, and the parts may have a common factor.
pub data LongSegment { start: Integer, drop: Integer, width: Integer }

// Whether the segment starts at `start` grains, and falls by `fall`.
pub spec fn LongSegment.is_exactly(self, start: Int, fall: Int) -> Bool {
  width = @width.value()
  width > 0 and @start.value() * lot() == start * width and @drop.value() * lot() == fall * width
}

// Whether the segment has this quantity after a share of the way, in the units of `lot_at`.
pub spec fn LongSegment.is_at(self, share: Ratio, quantity: Int) -> Bool {
  opaque

  @width.value() > 0
    and (@start.value() * share.bottom - @drop.value() * share.top) * lot()
      == quantity * @width.value()
}

// Setting up bins takes longer than they save on fewer segments than this.
const fewest_for_bins = 100

// The most words in a run.
const run_size = 16

// Returns the exact sum of the movers' segments and some whole lots.
pub simd fn LongSegment.sum(movers: [Mover], lots: Int = 0) -> LongSegment {
  claim result.is_exactly(lots * lot() + exact_start(movers), exact_fall(movers))

  var packer = Packer(lots)
  for at, mover in movers {
    invariant packer.exact_start()
      == lots * lot() + exact_start(movers[..at]) - fractional_start(movers[..at])
    invariant packer.exact_fall() == exact_fall(movers[..at]) - fractional_fall(movers[..at])

    partial_fractions.prefetch(mover.segment.width)
    packer.start += mover.start >> fraction_bits
    packer.drop += mover.fall >> fraction_bits
  }

  if movers.size < fewest_for_bins {
    pack_plainly(movers, edit packer)
  } else {
    pack_by_bins(movers, edit packer)
  }

  sum_of_packed(packer)
}

inline fn sum_of_packed(take packed: Packer) -> LongSegment {
  claim result.is_exactly(packed.exact_start(), packed.exact_fall())

  var packer = packed
  packer.close_word()
  LongSegment { start, drop, width } = sum_of_words(packer.words)
  sum = LongSegment {
    start: start.add(width.mul(Integer.from_i128(packer.start))),
    drop: drop.add(width.mul(Integer.from_i128(packer.drop))),
    width,
  }

  prove sum.is_exactly(
    packer.start * lot() + total_start(packer.words),
    packer.drop * lot() + total_fall(packer.words),
  )
  sum
}

inline fn pack_plainly(movers: [Mover], edit packer: Packer) {
  claim packer.exact_start() == (old packer).exact_start() + fractional_start(movers)
  claim packer.exact_fall() == (old packer).exact_fall() + fractional_fall(movers)

  packer.add_all(movers.map(fractional_part).sorted_by(term => term.width))
}

inline fn pack_by_bins(movers: [Mover], edit packer: Packer) {
  claim packer.exact_start() == (old packer).exact_start() + fractional_start(movers)
  claim packer.exact_fall() == (old packer).exact_fall() + fractional_fall(movers)

  var left = movers
  while left.size > 0 {
    invariant packer.exact_start() + fractional_start(left)
      == (old packer).exact_start() + fractional_start(movers)
    invariant packer.exact_fall() + fractional_fall(left)
      == (old packer).exact_fall() + fractional_fall(movers)

    count = min(left.size, most_terms)
    fill_bins(left[..count]).drain(edit packer)
    left = left[count..]
  }
}

inline fn fill_bins(movers: [Mover]) -> Bins {
  claim result.exact_start() == fractional_start(movers)
  claim result.exact_fall() == fractional_fall(movers)

  var bins = Bins()
  for at, mover in movers {
    invariant bins.exact_start() == fractional_start(movers[..at])
    invariant bins.exact_fall() == fractional_fall(movers[..at])

    proof a_width_of_one_leaves_no_fraction(mover)
    if mover.segment.width > 1 { bins.add(fractional_part(mover)) }
  }

  bins
}

// Returns the mover's segment, less the whole lots in its start and in its fall.
inline fn fractional_part(mover: Mover) -> Term {
  claim result.exact_start() == start_past_lots(mover)
    and result.exact_fall() == fall_past_lots(mover)

  width = mover.segment.width
  Term {
    start: mover.segment.start - (mover.start >> fraction_bits) * width,
    drop: mover.segment.drop - Int(mover.fall >> fraction_bits) * width,
    width,
  }
}

// Adding halves keeps the factors alike in size, which is when long multiplication is fastest.
fn sum_of_words(words: [Word]) -> LongSegment {
  decreases words.size
  claim result.is_exactly(total_start(words), total_fall(words))

  if words.size <= run_size { return sum_of_run(words) }

  left = sum_of_words(words[..words.size / 2])
  right = sum_of_words(words[words.size / 2..])
  proof {
    (first, second) = (words[..words.size / 2], words[words.size / 2..])
    (b, d) = (left.width.value(), right.width.value())
    fractions_add(
      left.start.value(),
      b,
      total_start(first),
      right.start.value(),
      d,
      total_start(second),
    )
  }

  LongSegment {
    start: left.start.mul(right.width).add(right.start.mul(left.width)),
    drop: left.drop.mul(right.width).add(right.drop.mul(left.width)),
    width: left.width.mul(right.width),
  }
}

// Each word adds less than one lot and 63 bits of width, so `n` of them fit in `n` limbs.
simd fn sum_of_run(words: [Word]) -> LongSegment {
  require words.size <= run_size

  claim result.is_exactly(total_start(words), total_fall(words))

  var start = [u64(0); run_size], drop = [u64(0); run_size], width = [u64(0); run_size]
  width[0] = 1
  proof {
    big.value_of_zeros(start)
    big.value_of_one(width)
  }

  for done, word in words {
    invariant is_run_sum(start, width, done, total_start(words[..done]))
    invariant is_run_sum(drop, width, done, total_fall(words[..done]))

    spec (starts, drops, widths) = (start, drop, width)
    var start_carry: u64 = 0, drop_carry: u64 = 0, width_carry: u64 = 0
    for at in 0..done + 1 {
      invariant is_combined(start, start_carry, at, starts, word.width, widths, word.start)
      invariant is_combined(drop, drop_carry, at, drops, word.width, widths, word.drop)
      invariant is_combined(width, width_carry, at, widths, word.width, widths, 0)

      proof {
        one_more_limb(start, start_carry, at, starts, word.width, widths, word.start)
        one_more_limb(drop, drop_carry, at, drops, word.width, widths, word.drop)
        one_more_limb(width, width_carry, at, widths, word.width, widths, 0)
      }

      (start[at], start_carry) =
        multiply_add(start[at], word.width, width[at], word.start, start_carry)
      (drop[at], drop_carry) = multiply_add(drop[at], word.width, width[at], word.drop, drop_carry)
      (width[at], width_carry) = multiply_add(width[at], word.width, 0, 0, width_carry)
    }

    proof {
      one_more_word(
        starts,
        widths,
        done,
        total_start(words[..done]),
        word.start,
        word.width,
        start,
        start_carry,
        width,
        width_carry,
      )
      one_more_word(
        drops,
        widths,
        done,
        total_fall(words[..done]),
        word.drop,
        word.width,
        drop,
        drop_carry,
        width,
        width_carry,
      )
    }
  }

  LongSegment { start: integer(start), drop: integer(drop), width: integer(width) }
}

// Returns the low and high limbs of `a * b + c * d + carry`. `b` and `d` are below 2^63, so it
// fits.
inline fn multiply_add(a: u64, b: u64, c: u64, d: u64, carry: u64) -> (u64, u64) {
  proved require b < 1 << 63, d < 1 << 63
  claim result.0 + (1 << 64) * result.1 == a * b + c * d + carry

  sum = u128.mul_wide(a, b).wrapping_add(u128.mul_wide(c, d)).wrapping_add(u128.U128 { low: carry })
  (sum.low, sum.high)
}

fn integer(limbs: [u64]) -> Integer { Nat.from_limbs(limbs).to_integer() }
