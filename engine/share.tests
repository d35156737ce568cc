import random

import /bench/market
import ./awards { award }
import ./bid { Bid }
import ./bounds { one }
import ./place { Place }
import ./search { find_crossing }
import ./segment { Width }

// Returns a survey of bids that have these segments.
fn survey_of(segments: [Segment]) -> Survey {
  Survey.add_up(Place(0, :selling), [], 0, segments.map(segment => Mover(0, segment)))
}

fn share_of(take exact: Fraction, survey: read Survey) -> Share {
  scaled = exact.numerator.shl(64).div_rounded(exact.denominator, :floor)?.to_i128()
    else panic("a share is less than 1")
  Share { survey, low: u64(scaled), high: u64(scaled), slack: rounding_slack, known: exact }
}

// Returns a fraction that's `nudge` parts in 10^40 from a third, which its digits can't show.
fn near_a_third(nudge: Int) -> Fraction {
  large = Integer.from_int(10).pow(40)
  Fraction(large.add_int(3 * nudge), large.mul_int(3))
}

// A bid's quantity always fits in an i32.
fn segment_of(lots: i32, rest: u32, drop: u32, width: Width) -> Segment {
  Segment { start: Int(lots) * width + rest % width, drop, width }
}

fn expect_held(bounds: Bounds, segment: Segment, share: Fraction) {
  Fraction { numerator, denominator } = share
  exact = denominator.mul_int(segment.start).sub(numerator.mul_int(segment.drop)).mul_int(one)
  expect Integer.from_i128(bounds.low).mul(denominator).mul_int(segment.width).compare(exact) <= 0
  expect Integer.from_i128(bounds.high).mul(denominator).mul_int(segment.width).compare(exact) >= 0
}

test "the bounds hold the exact quantity" (
  lots: i32,
  rest: u32,
  drop: u32,
  width: Width,
  a: u64,
  b: u64,
) {
  exact = Fraction(Integer.from_i128(min(a, b)), Integer.from_i128(i128(max(a, b)) + 1))
  segment = segment_of(lots, rest, drop, width)
  survey = survey_of([])
  expect_held(share_of(exact, survey).quantity(Mover(0, segment)).bounds, segment, exact)
}

test "a share that comes from a survey's bounds holds each quantity" (
  parts: List<(u32, u32, Width)>,
) {
  // Each segment reaches zero on the way, so their sum does.
  segments =
    parts.map(((a, b, width)) => Segment { start: min(a, b) / 2, drop: max(max(a, b), 1), width })
  if segments.is_empty() { return }

  survey = survey_of(segments)
  var share = Share(survey)
  exact = copy share.exact()
  var gaps = i128(0)
  for mover in survey.movers {
    bounds = share.quantity(mover).bounds
    expect_held(bounds, mover.segment, exact)
    expect bounds.high - bounds.low <= share.slack
    if bounds.high >= Int.min_value() { expect share.most(mover) == bounds.high }
    gaps += bounds.high - bounds.low
  }

  expect gaps <= share.slack + segments.size * rounding_slack
}

test "the steepest bid's upper bound fits an Int all the way down" {
  survey = survey_of([Segment { start: i32.max_value(), drop: u32.max_value(), width: 1 }])
  share = share_of(Fraction.of(each(0, 1, Int.max_value() - 1), Int.max_value()), survey)
  expect share.most(survey.movers[0]) == share.quantity(survey.movers[0]).bounds.high
}

test "a quantity that's a hair from a whole lot is rounded down correctly" {
  (nudge, expected) = each((-1, 2), (0, 2), (1, 1))
  survey = survey_of([Segment { start: 15, drop: 3, width: 7 }])  // This is 2 at a third.
  var share = share_of(near_a_third(nudge), survey)
  expect share.floor(survey.movers[0]) == expected
}

test "quantities that are a hair apart are told apart" {
  nudge = each(-1, 0, 1)
  survey =
    survey_of([Segment { start: 2, drop: 0, width: 3 }, Segment { start: 5, drop: 5, width: 5 }])
  var share = share_of(near_a_third(nudge), survey)
  level = share.quantity(survey.movers[0])
  falling = share.quantity(survey.movers[1])
  expect share.compare(level, falling) == nudge
  expect share.compare(falling, level) == -nudge
}

test "a sum that's a hair from a half is rounded correctly" {
  (nudge, expected) = each((-1, 2), (0, 2), (1, 1))
  segments: List<Segment> = [
    Segment { start: 1, drop: 1, width: 1 },
    Segment { start: 5, drop: 0, width: 6 },
  ]
  survey = survey_of(segments)
  var share = share_of(near_a_third(nudge), survey)
  sum = share.quantity(survey.movers[0]).bounds.plus(share.quantity(survey.movers[1]).bounds)
  expect sum.nearest() is none and share.rounded_sum(survey.movers) == expected
}

// The claims only say that the slack is enough, so any larger one would meet them.
test "an ordinary market is rounded by tight bounds alone" {
  var rng = random.new(each(0..10))
  survey = find_crossing(List.filled_by(1_000, _ => Bid(market.draw_bid(edit rng)))).survey
  var share = Share(survey), awards = copy survey.levels
  expect award(survey, edit share, edit awards) > 0
  expect share.known is none and share.slack < one / 1_000_000
}
