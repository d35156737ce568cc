// Why an amount is the quantity of the segment that it came from.

part of amounts

pub proof fn the_same_share_gives_the_same_value(
  segment: LongSegment,
  a: Ratio,
  b: Ratio,
  amount: Ratio,
) {
  (value, per_lot) = (amount.top, amount.bottom)

  require a.is_same_as(b), is_value_of(segment, a, value, per_lot)

  claim is_value_of(segment, b, value, per_lot)

  (start, drop, width) = (segment.start.value(), segment.drop.value(), segment.width.value())
  (at_a, at_b) = (start * a.bottom - drop * a.top, start * b.bottom - drop * b.top)

  // The segment is at the same height either way, and the value is in proportion to that height.
  prove at_a * b.bottom == at_b * a.bottom
  proportions_chain(value * width, per_lot, at_a, a.bottom, at_b, b.bottom)
}

// A segment's value is its quantity, so whole lots that are near one are near the other.
pub proof fn a_value_rounds_like_its_quantity(
  segment: LongSegment,
  share: Ratio,
  quantity: Int,
  amount: Ratio,
  lots: Int,
) {
  require share.bottom > 0,
    segment.is_at(share, quantity),
    is_value_of(segment, share, amount.top, amount.bottom)
  require -amount.bottom < lots * amount.bottom - amount.top < amount.bottom

  claim amount.top * lot_at(share) == quantity * amount.bottom
    and is_within_a_lot(lots, quantity, share)

  along = segment.start.value() * share.bottom - segment.drop.value() * share.top
  bottom = segment.width.value() * share.bottom

  // The amount and the quantity are both `along / bottom` lots.
  prove along * lot_at(share) == quantity * bottom
  proportions_chain(amount.top, amount.bottom, along, bottom, quantity, lot_at(share))
  the_same_ratio_is_within_a_lot(amount, Ratio { top: quantity, bottom: lot_at(share) }, lots)
}

// If a / b is c / d, and that's e / f, then a / b is e / f.
proof fn proportions_chain(a: Int, b: Int, c: Int, d: Int, e: Int, f: Int) {
  require d > 0, a * d == c * b, c * f == e * d

  claim a * f == e * b
}

proof fn the_same_ratio_is_within_a_lot(a: Ratio, b: Ratio, lots: Int) {
  require a.is_same_as(b), -a.bottom < lots * a.bottom - a.top < a.bottom

  claim -b.bottom < lots * b.bottom - b.top < b.bottom

  // Both are between the same two whole numbers. A project that imports the package needs these
  // steps, though this one doesn't.
  grains.the_same_ratio_compares_alike(a, b, lots - 1)
  grains.the_same_ratio_compares_alike(a, b, lots + 1)
}
