import random

import ./fraction { Fraction }
import ./segment { Segment, Width }

fn sum_of(segments: [Segment]) -> LongSegment {
  LongSegment.sum(segments.map(segment => Mover(0, segment)))
}

fn expect_plain_sum(segments: [Segment]) {
  var start = Integer.from_int(0), drop = Integer.from_int(0), width = Integer.from_int(1)
  for segment in segments {
    start = start.mul_int(segment.width).add(width.mul_int(segment.start))
    drop = drop.mul_int(segment.width).add(width.mul_int(segment.drop))
    width = width.mul_int(segment.width)
  }

  sum = sum_of(segments)
  expect sum.width.sign() > 0
  expect sum.start.mul(width) == start.mul(sum.width)
  expect sum.drop.mul(width) == drop.mul(sum.width)
}

test "an empty sum is zero" {
  sum = sum_of([])
  expect Fraction(sum.start, sum.width) == Fraction.of(0)
}

test "a sum equals its segments added one at a time" (parts: List<(i32, u32, u32, Width)>) {
  segments = parts.map(((lots, rest, drop, width)) => {
    Segment { start: Int(lots) * width + rest % width, drop, width }
  })

  expect_plain_sum(segments)
  expect_plain_sum(segments.repeat(fewest_for_bins.ceil_div(max(segments.size, 1))))
}

test "a sum of many segments is exact for widths of any length" (seed: Int) {
  var rng = random.new(seed)
  bits = 1 + rng.below(32)
  expect_plain_sum(List.filled_by(2 * fewest_for_bins, _ => {
    width = u32(1 + rng.below((1 << bits) - 1))
    lots = rng.below(1 << 32) - (1 << 31)
    Segment { start: lots * width + rng.below(width), drop: u32(rng.below(1 << 32)), width }
  }))
}

test "the fullest words fit in a run" {
  width = u64(Int.max_value())
  sum = sum_of_run(List.filled(run_size, Word { start: width - 1, drop: 0, width }))
  expect sum.width == Integer.from_i128(width).pow(run_size)
  expect sum.start.mul_int(Int(width)) == sum.width.mul_int(Int(width) - 1).mul_int(run_size)
}

test "a width that many segments share is only counted once" {
  widths: [Width] = [32_749, 32_771, 4_294_967_291]  // These are prime.
  count = each(30, 900)
  sum = sum_of(List.filled_by(count, at => Segment { start: at, drop: 1, width: widths[at % 3] }))
  expect sum.width.to_int() == 32_749 * 32_771 * 4_294_967_291
}

test "the factors that widths share are only counted once" {
  widths: [Width] = [1, 8, 12, 61 * 61, 191, 2 * 191, 191 * 32_771, 2 * 32_771]
  sum = sum_of(widths.repeat(101).map(width => Segment { start: 1, drop: 1, width }))

  // A small prime is counted as its highest power below 2^15.
  expect sum.width.to_int() == (1 << 14) * 3.pow(9) * 61 * 61 * 191 * 32_771
}
