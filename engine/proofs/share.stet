// Why a share's digits hold the exact share, and the bounds made from them hold each quantity.

part of share

spec fn digits_of(part: Int, whole: Int) -> Int {
  if part >= whole or whole <= 0 { u64.max_value() } else { part * (1 << 64) / whole }
}

// `unit` is what the lowest bit that's left stands for.
proof fn cut_bounds_hold_the_share(
  excess: Bounds,
  fall: Bounds,
  share: Ratio,
  unit: Int,
  low: Int,
  high: Int,
) {
  require excess.holds(share.top, lot()), fall.holds(share.bottom, lot())
  require 0 <= share.top < share.bottom, fall.low >= 0, unit > 0
  require low == digits_of(max(excess.low, 0) / unit, fall.high / unit + 1)
  require high == digits_of(excess.high / unit + 1, fall.low / unit)

  claim has_digits(share, low, high)

  (least, most) = (max(excess.low, 0) / unit, excess.high / unit + 1)
  (least_fall, most_fall) = (fall.low / unit, fall.high / unit + 1)
  a_lower_ratio_has_lower_digits(least, most_fall, unit * lot(), share)
  a_higher_ratio_has_higher_digits(most, least_fall, unit * lot(), share)
}

proof fn a_lower_ratio_has_lower_digits(part: Int, whole: Int, scale: Int, share: Ratio) {
  require 0 <= share.top < share.bottom, part >= 0, scale > 0
  require part * scale <= share.top * one, whole * scale >= share.bottom * one

  claim digits_of(part, whole) * share.bottom <= share.top * (1 << 64)

  prove part < whole

  scaling_keeps_order(digits_of(part, whole) * whole, part * (1 << 64), share.bottom)
  scaling_keeps_order(digits_of(part, whole) * share.bottom, share.top * (1 << 64), whole)
}

proof fn a_higher_ratio_has_higher_digits(part: Int, whole: Int, scale: Int, share: Ratio) {
  require 0 <= share.top < share.bottom, scale > 0
  require part * scale >= share.top * one, whole * scale <= share.bottom * one

  claim share.top * (1 << 64) < (digits_of(part, whole) + 1) * share.bottom

  if part < whole {
    prove part * share.bottom >= share.top * whole by {
      scaling_keeps_order(part * scale, share.top * one, share.bottom)
    }

    scaling_keeps_order((digits_of(part, whole) + 1) * whole, part * (1 << 64), share.bottom)
  }
}

proof fn a_cut_product_is_enough(fall: Int, spread: Int, unit: Int) {
  require fall >= 0, spread >= 0, unit > 0

  claim fall * spread <= ((fall / unit + 1) * spread / (1 << 64) + 1) * unit * (1 << 64)

  scaling_keeps_order(fall, (fall / unit + 1) * unit, spread)
}

proof fn a_quantity_is_near_its_digits(mover: Mover, share: Ratio, low: u64, high: u64) {
  require 0 <= share.top < share.bottom, has_digits(share, low, high)

  (least, most) = (mover.fall * low / (1 << 64), mover.fall * high / (1 << 64) + 3)
  claim (mover.start - most) * lot_at(share) <= mover.segment.at(share) * one
  claim mover.segment.at(share) * one <= (mover.start + 1 - least) * lot_at(share)

  // The start is off by less than a unit, and what has fallen from it by less than three.
  mover.is_near_its_segment()
  a_product_is_near_its_digits(mover.fall, mover.segment.exact_fall() * one, share, low, high)
}

proof fn a_product_is_near_its_digits(fall: u64, exact: Int, share: Ratio, low: u64, high: u64) {
  require 0 <= share.top < share.bottom, has_digits(share, low, high)
  require fall * lot() <= exact < (fall + 1) * lot()

  (least, most) = (fall * low / (1 << 64), fall * high / (1 << 64) + 3)
  claim least * lot_at(share) <= exact * share.top <= most * lot_at(share)

  scaling_keeps_order(low * share.bottom, share.top * (1 << 64), fall * lot())
  scaling_keeps_order(least * (1 << 64), fall * low, lot() * share.bottom)
  scaling_keeps_order((high + 1) * share.bottom, share.top * (1 << 64), (fall + 1) * lot())
  scaling_keeps_order(most * (1 << 64), (fall + 1) * (high + 1), lot() * share.bottom)
}

pub proof fn Share.slack_covers_the_gaps(self) {
  claim every mover in @survey.movers { 0 <= @gap(mover) <= @slack }
  claim @survey.movers.sum(mover => @gap(mover)) <= @slack + @survey.movers.size * rounding_slack

  gaps_grow_with_the_fall(@survey.movers, @low, @high)
  scaling_keeps_order(@survey.movers.sum(mover => mover.fall), @survey.fall.high, @high - @low)
}

proof fn gaps_grow_with_the_fall(movers: [Mover], low: u64, high: u64) {
  require low <= high

  spread = movers.sum(mover => mover.fall) * (high - low)
  claim spread >= 0
  claim every mover in movers {
    0 <= gap_between(low, high, mover)
      and (gap_between(low, high, mover) - rounding_slack) * (1 << 64) <= spread
  }

  claim (movers.sum(mover => gap_between(low, high, mover)) - movers.size * rounding_slack)
      * (1 << 64)
    <= spread

  if movers.last() is some(last) {
    gaps_grow_with_the_fall(movers[..movers.size - 1], low, high)
  }
}

proof fn a_segment_reaches_zero_at_the_share(sum: LongSegment, known: Ratio, share: Ratio) {
  require sum.is_exactly(share.top, share.bottom), share.bottom > 0
  require known.is_same_as(Ratio { top: sum.start.value(), bottom: sum.drop.value() })

  claim known.is_same_as(share)
}

proof fn the_same_share_gives_the_same_sign(start: Int, drop: Int, known: Ratio, share: Ratio) {
  require known.is_same_as(share)

  (left, right) = (start * known.bottom - drop * known.top, start * share.bottom - drop * share.top)
  claim sign_of(left) == sign_of(right)
}

proof fn widths_are_crossed(a: Segment, b: Segment, share: Ratio) {
  (start, drop) = (a.start * b.width - b.start * a.width, a.drop * b.width - b.drop * a.width)
  claim sign_of(a.at(share) - b.at(share)) == sign_of(start * share.bottom - drop * share.top)

  common = lot_over(a.width * b.width)
  grains.a_common_factor_cancels(1, a.width, b.width)
  prove a.at(share) - b.at(share) == (start * share.bottom - drop * share.top) * common
}

proof fn a_long_sum_rounds_alike(
  movers: [Mover],
  sum: LongSegment,
  known: Ratio,
  share: Ratio,
  nearest: Int,
) {
  (start, drop, width) = (sum.start.value(), sum.drop.value(), sum.width.value())

  require sum.is_exactly(exact_start(movers), exact_fall(movers)), known.is_same_as(share)
  require is_rounding_of(nearest, start * known.bottom - drop * known.top, width * known.bottom)

  claim is_rounding_of(nearest, total_at(movers, share), lot_at(share))

  the_total_is_on_a_segment(movers, share)
  top = start * share.bottom - drop * share.top
  grains.the_same_ratio_rounds_alike(
    Ratio { top, bottom: width * share.bottom },
    Ratio { top: total_at(movers, share), bottom: lot_at(share) },
    nearest,
  )
}
