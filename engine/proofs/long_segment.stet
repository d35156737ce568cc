// Why segments add up exactly: as fractions in words, limb by limb in a run, and then half by half.

part of long_segment

// The grains that are left of the movers' segments without their whole lots.
spec fn fractional_start(movers: [Mover]) -> Int { movers.sum(mover => start_past_lots(mover)) }
spec fn fractional_fall(movers: [Mover]) -> Int { movers.sum(mover => fall_past_lots(mover)) }

spec fn start_past_lots(mover: Mover) -> Int {
  mover.segment.exact_start() - (mover.start >> fraction_bits) * lot()
}

spec fn fall_past_lots(mover: Mover) -> Int {
  mover.segment.exact_fall() - (mover.fall >> fraction_bits) * lot()
}

proof fn a_width_of_one_leaves_no_fraction(mover: Mover) {
  claim if mover.segment.width == 1 { start_past_lots(mover) == 0 and fall_past_lots(mover) == 0 }
}

// Whether `top / bottom` lots are `sum` grains, and the two leave room for a word after `done`.
spec fn is_run_sum(top: [u64], bottom: [u64], done: Int, sum: Int) -> Bool {
  limbs_value(bottom) > 0
    and limbs_value(top) * lot() == sum * limbs_value(bottom)
    and limbs_value(top) + limbs_value(bottom) <= place_value(2 * done)
    and is_zero_above(top, done)
    and is_zero_above(bottom, done)
}

spec fn is_zero_above(limbs: [u64], last: Int) -> Bool {
  every at, limb in limbs { at <= last or limb == 0 }
}

// Whether the limbs below `at`, and the carry, are those of `x * a + y * b`. The rest are still
// x's.
spec fn is_combined(limbs: [u64], carry: Int, at: Int, x: [u64], a: Int, y: [u64], b: Int) -> Bool {
  0 <= at <= limbs.size
    and limbs.size == x.size
    and x.size == y.size
    and (every k in at..limbs.size { limbs[k] == x[k] })
    and limbs_value(limbs[..at]) + place_value(2 * at) * carry
      == limbs_value(x[..at]) * a + limbs_value(y[..at]) * b
}

proof fn one_more_limb(limbs: [u64], carry: u64, at: Int, x: [u64], a: u64, y: [u64], b: u64) {
  require is_combined(limbs, carry, at, x, a, y, b), at < limbs.size

  sum = x[at] * a + y[at] * b + carry
  low = u64(sum % (1 << 64))
  claim is_combined(limbs.with_item_at(at, low), sum / (1 << 64), at + 1, x, a, y, b)

  big.prefix_value_step(limbs.with_item_at(at, low), at)
  big.prefix_value_step(x, at)
  big.limb_place_value(at)
}

proof fn zeros_above_add_nothing(limbs: [u64], last: Int) {
  require 0 <= last < limbs.size, is_zero_above(limbs, last)

  claim limbs_value(limbs[..last + 1]) == limbs_value(limbs)
}

proof fn nothing_is_carried_out(
  limbs: [u64],
  carry: u64,
  last: Int,
  x: [u64],
  a: Int,
  y: [u64],
  b: Int,
) {
  require 0 <= last, is_combined(limbs, carry, last + 1, x, a, y, b)
  require is_zero_above(x, last), is_zero_above(y, last)
  require limbs_value(x) * a + limbs_value(y) * b < place_value(2 * (last + 1))

  claim limbs_value(limbs) == limbs_value(x) * a + limbs_value(y) * b
  claim is_zero_above(limbs, last)

  zeros_above_add_nothing(limbs, last)
  scaling_keeps_order(carry, 0, place_value(2 * (last + 1)))
}

proof fn one_more_word(
  top: [u64],
  bottom: [u64],
  done: Int,
  sum: Int,
  part: u64,
  width: u64,
  new_top: [u64],
  top_carry: u64,
  new_bottom: [u64],
  bottom_carry: u64,
) {
  require 0 <= done, is_run_sum(top, bottom, done, sum), part < width < 1 << 63
  require is_combined(new_top, top_carry, done + 1, top, width, bottom, part)
  require is_combined(new_bottom, bottom_carry, done + 1, bottom, width, bottom, 0)

  claim is_run_sum(new_top, new_bottom, done + 1, sum + part * lot_over(width))

  (a, b) = (limbs_value(top), limbs_value(bottom))
  prove a * width + b * part + b * width < place_value(2 * (done + 1))

  nothing_is_carried_out(new_top, top_carry, done, top, width, bottom, part)
  nothing_is_carried_out(new_bottom, bottom_carry, done, bottom, width, bottom, 0)
}

// If `a / b` lots are `x` grains and `c / d` lots are `y`, their sum is `x + y`.
proof fn fractions_add(a: Int, b: Int, x: Int, c: Int, d: Int, y: Int) {
  require b > 0, a * lot() == x * b, d > 0, c * lot() == y * d

  claim b * d > 0 and (a * d + c * b) * lot() == (x + y) * (b * d)
}
