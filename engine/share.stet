// Compares quantities at the crossing. The crossing's fraction may have thousands of digits, so
// bounds are tried first, and the fraction isn't even worked out until something needs it.

part proofs/share

import big { Integer }

import ./bounds { Bounds, fraction_bits, one }
import ./fraction { Fraction }
import ./grains { Ratio, is_rounding_of, lot, lot_at, lot_over, sign_of }
import ./long_segment { LongSegment }
import ./mover { Mover, exact_fall, exact_start, the_total_is_on_a_segment, total_at }
import ./place { Place }
import ./segment { Segment }
import ./survey { Survey }

// How far along their segments the bids balance, which is at least 0 and less than 1. Its first 64
// binary digits are from `low` to `high`. The bounds on any mover's quantity are at most `slack`
// apart, and those on a sum of n of them at most `slack + n * rounding_slack`.
pub type Share {
  pub readonly survey: read Survey,
  low: u64,
  high: u64,
  pub readonly slack: Size,
  known: Fraction? = none,
}
  claim 0 <= @survey.exact_excess() < exact_fall(@survey.movers)
  claim has_digits(@survey.share(), @low, @high)
  claim @survey.fall.high * (@high - @low) <= (@slack - rounding_slack) * (1 << 64)
  claim if @known is some(known) { known.value().is_same_as(@survey.share()) }
  claim every method except [exact] { @is_like(old self) }

spec fn has_digits(share: Ratio, low: Int, high: Int) -> Bool {
  low <= high and low * share.bottom <= share.top * (1 << 64) < (high + 1) * share.bottom
}

pub spec fn Share.value(self) -> Ratio { @survey.share() }

// Whether the two differ only in having worked out the fraction.
pub spec fn Share.is_like(self, other: Share) -> Bool {
  @survey == other.survey and @low == other.low and @high == other.high and @slack == other.slack
}

// How far apart the bounds on a mover's quantity are.
pub spec fn Share.gap(self, mover: Mover) -> Int { gap_between(@low, @high, mover) }

spec fn gap_between(low: Int, high: Int, mover: Mover) -> Int {
  mover.fall * high / (1 << 64) - mover.fall * low / (1 << 64) + 4
}

// The units that rounding may add to the gap between a quantity's bounds.
pub const rounding_slack = 5

// A segment's value at a Share.
pub data Quantity { segment: Segment, bounds: Bounds }

pub spec fn Quantity.is_held(self, share: Ratio) -> Bool {
  @bounds.holds(@segment.at(share), lot_at(share))
}

// Demand has to be at least supply at the survey's place, and below it at the next.
pub fn Share.new(survey: read Survey) -> Share {
  proved require 0 <= survey.exact_excess() < exact_fall(survey.movers)
  claim result.survey == survey

  Survey { excess, fall, .. } = survey

  // Both are cut to 62 bits, and rounded outward.
  cut = u64(fall.high >> 62).bit_width()
  most_fall = (fall.high >> cut) + 1
  low = digits(max(excess.low, 0) >> cut, most_fall)
  high = digits((excess.high >> cut) + 1, fall.low >> cut)
  slack = Int(u64(most_fall).mul_high(high - low) + 1) << cut
  proof {
    cut_bounds_hold_the_share(excess, fall, survey.share(), 1 << cut, low, high)
    a_cut_product_is_enough(fall.high, high - low, 1 << cut)
  }

  Share { survey, low, high, slack: slack + rounding_slack }
}

// A book of one step, which balances just where the step begins.
const lone_step = Survey.add_up(Place(0, :buying), [0], 0, [Mover(0, Segment.step(0, -1))])

// Returns the share that stays at a place. It serves where no quantity falls on the way to the
// next.
pub fn Share.zero() -> Share {
  claim result.value().top == 0

  Share(lone_step)
}

// Returns the first 64 binary digits of `part / whole`, or all ones if that's 1 or more.
fn digits(part: i128, whole: i128) -> u64 {
  claim result == digits_of(part, whole)

  if part >= whole { u64.max_value() } else { u64(part).div_wide(0, u64(whole)).0 }
}

// Returns the exact share, in lowest terms.
pub fn Share.fraction(edit self) -> Fraction {
  claim result.value().is_same_as(@value())

  @exact()
}

// Returns the exact share plus a whole number.
pub fn Share.plus(edit self, whole: Int) -> Fraction {
  claim result.value().is_same_as(@value().plus(whole))

  @exact().plus(whole)
}

// This lends the fraction that the share keeps, so it stays private.
fn Share.exact(edit self) -> edit Fraction {
  if @known is none { @work_out() }
  @known else panic("it has just been worked out")
}

fn Share.work_out(edit self) {
  sum = @survey.exact()
  known = Fraction(sum.start, sum.drop)
  proof a_segment_reaches_zero_at_the_share(sum, known.value(), @value())
  @known = known
}

pub fn Share.quantity(self, mover: Mover) -> Quantity {
  claim result.segment == mover.segment and result.is_held(@value())
  claim result.bounds.high - result.bounds.low == @gap(mover)

  proof a_quantity_is_near_its_digits(mover, @value(), @low, @high)

  // The digits that are cut from the fall, the share and their product each cost at most one unit.
  low = i128(mover.start) - mover.fall.mul_high(@high) - 3
  high = i128(mover.start) - mover.fall.mul_high(@low) + 1
  Quantity { segment: mover.segment, bounds: Bounds { low, high } }
}

// Returns the upper bound alone, which for a bid's quantity fits an Int. What's dropped may not, so
// it's taken off in halves. Narrowing an i128 would cost a branch on whether the bid buys.
pub inline fn Share.most(self, mover: Mover) -> Int {
  claim (result - @gap(mover)) * lot_at(@value()) <= mover.segment.at(@value()) * one
  claim mover.segment.at(@value()) * one <= result * lot_at(@value())

  proof a_quantity_is_near_its_digits(mover, @value(), @low, @high)
  dropped = mover.fall.mul_high(@low)
  mover.start + 1 - Int(dropped / 2) - Int(dropped - dropped / 2)
}

// Returns the mover's whole lots, rounded down.
pub fn Share.floor(edit self, mover: Mover) -> Int {
  claim result * lot_at(@value()) <= mover.segment.at(@value()) < (result + 1) * lot_at(@value())

  Quantity { segment, bounds } = @quantity(mover)
  var lots = Int(bounds.high >> fraction_bits)
  if bounds.minus(Bounds.whole(lots)).sign() == 1 { return lots }

  while @is_below(segment, lots) {
    invariant @is_like(old self) and segment.at(@value()) < (lots + 1) * lot_at(@value())
    decreases lots - Int.min_value()

    lots -= 1
  }

  lots
}

fn Share.is_below(edit self, segment: Segment, lots: Int) -> Bool {
  claim result == (segment.at(@value()) < lots * lot_at(@value()))

  @exact_sign(segment.start - i128(lots) * segment.width, segment.drop) < 0
}

// Returns -1, 0 or 1, as `a` is less than, equal to or more than `b`.
pub fn Share.compare(edit self, a: Quantity, b: Quantity) -> Int {
  claim if a.is_held(@value()) and b.is_held(@value()) {
    result == sign_of(a.segment.at(@value()) - b.segment.at(@value()))
  }

  proof widths_are_crossed(a.segment, b.segment, @value())
  a.bounds.minus(b.bounds).sign() else @exact_sign(
    i128(a.segment.start) * b.segment.width - i128(b.segment.start) * a.segment.width,
    i128(a.segment.drop) * b.segment.width - i128(b.segment.drop) * a.segment.width,
  )
}

// Returns the whole number nearest to the sum of some movers, in long integers. A half goes up.
pub fn Share.rounded_sum(edit self, movers: [Mover]) -> Int {
  claim is_rounding_of(result, total_at(movers, @value()), lot_at(@value()))

  spec share = @value()
  sum = LongSegment.sum(movers)
  exact = @exact()
  numerator = sum.start.mul(exact.denominator).sub(sum.drop.mul(exact.numerator))
  denominator = sum.width.mul(exact.denominator)
  nearest = nearest_whole(numerator, denominator)
  proof a_long_sum_rounds_alike(movers, sum, exact.value(), share, nearest)
  nearest
}

fn nearest_whole(numerator: Integer, denominator: Integer) -> Int {
  claim if denominator.value() > 0 {
    is_rounding_of(result, numerator.value(), denominator.value())
  }

  numerator.shl(1).add(denominator).div_rounded(denominator.shl(1), :floor)?.to_int()
    else panic("the exact sum is within its bounds")
}

// Returns the sign of `start - drop * share`.
fn Share.exact_sign(edit self, start: i128, drop: i128) -> Int {
  claim result == sign_of(start * @value().bottom - drop * @value().top)

  // Equal bids tie all the time, and take one of the first two ways out.
  if drop == 0 { return Int(start.sign()) }

  spec share = @value()
  Fraction { numerator, denominator } = @exact()
  proof the_same_share_gives_the_same_sign(
    start,
    drop,
    Ratio { top: numerator.value(), bottom: denominator.value() },
    share,
  )
  if numerator.to_int() is some(top)
      and denominator.to_int() is some(bottom)
      and start.checked_mul(bottom) is some(left)
      and drop.checked_mul(top) is some(right) {
    return Int(left > right) - Int(left < right)
  }

  Integer.from_i128(start).mul(denominator).compare(Integer.from_i128(drop).mul(numerator))
}

pub fn Quantity.minus(self, lots: Int) -> Quantity {
  Quantity { segment: @segment.minus(lots), bounds: @bounds.minus(Bounds.whole(lots)) }
}
