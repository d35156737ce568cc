// Compares quantities at the crossing. The crossing's fraction may have thousands of digits, so
// bounds are tried first, and the fraction isn't even worked out until something needs it.

import big { Integer }

import ./bounds { Bounds, fraction_bits }
import ./fraction { Fraction }
import ./line { Line }
import ./long_line { LongLine }
import ./mover { Mover }
import ./survey { Survey }

// How far along their lines the bids balance, which is at least 0 and less than 1. Its first 64
// binary digits are from `low` to `high`. The bounds on any mover's quantity are at most `slack`
// apart, and those on a sum of n of them at most `slack + n * rounding_slack`.
pub type Share {
  survey: read Survey,
  low: u64,
  high: u64,
  pub readonly slack: Size,
  known: Fraction? = none,
}

// The units that rounding may add to the gap between a quantity's bounds.
pub const rounding_slack = 5

// A line's value at a Share.
pub data Quantity { line: Line, bounds: Bounds }

// Demand has to be at least supply at the survey's place, and below it at the next.
pub fn Share.new(survey: read Survey) -> Share {
  Survey { excess, fall, .. } = survey

  // Both are cut to 62 bits, and rounded outward.
  cut = u64(fall.high >> 62).bit_width()
  most_fall = (fall.high >> cut) + 1
  low = digits(max(excess.low, 0) >> cut, most_fall)
  high = digits((excess.high >> cut) + 1, fall.low >> cut)
  slack = Int(u64(most_fall).mul_high(high - low) + 1) << cut
  Share { survey, low, high, slack: slack + rounding_slack }
}

// Returns the first 64 binary digits of `part / whole`, or all ones if that's 1 or more.
fn digits(part: i128, whole: i128) -> u64 {
  if part >= whole { u64.max_value() } else { u64(part).div_wide(0, u64(whole)).0 }
}

pub fn Share.exact(edit self) -> edit Fraction {
  if @known is none {
    sum = @survey.exact()
    @known = Fraction(sum.start, sum.drop)
  }

  @known else panic("it has just been worked out")
}

pub fn Share.quantity(self, mover: Mover) -> Quantity {
  // The digits that are cut from the fall, the share and their product each cost at most one unit.
  low = i128(mover.start) - mover.fall.mul_high(@high) - 3
  high = i128(mover.start) - mover.fall.mul_high(@low) + 1
  Quantity { line: mover.line, bounds: Bounds { low, high } }
}

// Returns the upper bound alone, which for a bid's quantity fits an Int. What's dropped may not, so
// it's taken off in halves. Narrowing an i128 would cost a branch on whether the bid buys.
pub inline fn Share.most(self, mover: Mover) -> Int {
  dropped = mover.fall.mul_high(@low)
  mover.start + 1 - Int(dropped / 2) - Int(dropped - dropped / 2)
}

// Returns the mover's whole lots, rounded down.
pub fn Share.floor(edit self, mover: Mover) -> Int {
  Quantity { line, bounds } = @quantity(mover)
  var lots = Int(bounds.high >> fraction_bits)
  if bounds.minus(Bounds.whole(lots)).sign() == 1 { return lots }

  while @exact_sign(line.start - i128(lots) * line.width, line.drop) < 0 { lots -= 1 }
  lots
}

// Returns -1, 0 or 1, as `a` is less than, equal to or more than `b`.
pub fn Share.compare(edit self, a: Quantity, b: Quantity) -> Int {
  a.bounds.minus(b.bounds).sign() else @exact_sign(
    i128(a.line.start) * b.line.width - i128(b.line.start) * a.line.width,
    i128(a.line.drop) * b.line.width - i128(b.line.drop) * a.line.width,
  )
}

// Returns the whole number nearest to the sum of some movers, which is within `sum`. A half goes
// up. It only asks for the movers if the bounds don't decide.
pub fn Share.rounded_sum(edit self, sum: Bounds, movers: fn() -> List<Mover>) -> Int {
  raised = sum.plus(Bounds.ratio(1, 2))
  guess = Int(raised.high >> fraction_bits)
  if raised.minus(Bounds.whole(guess)).sign() == 1 { return guess }

  LongLine { start, drop, width } = LongLine.sum(movers())
  exact = @exact()
  numerator = start.mul(exact.denominator).sub(drop.mul(exact.numerator))
  denominator = width.mul(exact.denominator)
  numerator.shl(1).add(denominator).div_rounded(denominator.shl(1), :floor)?.to_int()
    else panic("the exact sum is within its bounds")
}

// Returns the sign of `start - drop * share`.
fn Share.exact_sign(edit self, start: i128, drop: i128) -> Int {
  // Equal bids tie all the time, and take one of the first two ways out.
  if drop == 0 { return Int(start.sign()) }

  Fraction { numerator, denominator } = @exact()
  if numerator.to_int() is some(top)
      and denominator.to_int() is some(bottom)
      and start.checked_mul(bottom) is some(left)
      and drop.checked_mul(top) is some(right) {
    return Int(left > right) - Int(left < right)
  }

  Integer.from_i128(start).mul(denominator).compare(Integer.from_i128(drop).mul(numerator))
}

pub fn Quantity.minus(self, lots: Int) -> Quantity {
  Quantity { line: @line.minus(lots), bounds: @bounds.minus(Bounds.whole(lots)) }
}
