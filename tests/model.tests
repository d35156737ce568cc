// A slow, plain auction. It looks at every price that a bid names, and uses only exact fractions.

import ./ratio { Ratio, total, whole }
import ./shorthand { Curve }

// Returns the least and the most lots that the bid accepts at this price.
pub fn accepted(curve: Curve, price: Ratio) -> (Ratio, Ratio) {
  (first_price, first_lots) = curve[0]
  (last_price, last_lots) = curve[curve.size - 1]
  before_start = whole(max(first_lots, 0))
  after_end = whole(min(last_lots, 0))

  var found = List<Ratio>()
  if not whole(first_price).is_below(price) { found.push(before_start) }
  for at, (from, lots) in curve {
    if whole(from) == price { found.push(whole(lots)) }
    (to, next_lots) = curve.get(at + 1) else continue
    if whole(from).is_below(price) and price.is_below(whole(to)) {
      slope = whole(Int(next_lots) - lots).over(whole(Int(to) - from))
      found.push(whole(lots).plus(slope.times(price.minus(whole(from)))))
    }
  }

  if not price.is_below(whole(last_price)) { found.push(after_end) }
  (found[found.size - 1], found[0])
}

// Returns the exact price, or none if a side is missing.
pub fn price(book: [Curve]) -> Ratio? {
  points = book.flat_map(curve => curve)
  if points.all(point => point.1 <= 0) or points.all(point => point.1 >= 0) { return none }

  balancing = balancing_prices(book, 0)
  balancing[0].plus(balancing[balancing.size - 1]).over(whole(2))
}

// Returns the price from `lowest` to `highest` that's nearest to `wanted`.
pub fn nearest(wanted: Ratio, lowest: Ratio, highest: Ratio) -> Ratio {
  if wanted.is_below(lowest) { lowest } else { smaller(wanted, highest) }
}

// Returns the prices that a bid names and that balance, or else the one between them that does.
// `exports` is a fixed quantity that's bought beside the bids.
pub fn balancing_prices(book: [Curve], exports: Int) -> List<Ratio> {
  var named = book.flat_map(curve => curve).map(point => Int(point.0)).sorted()
  named.dedup()

  var balancing = List<Ratio>()
  for at, here in named {
    least = total(book.map(curve => accepted(curve, whole(here)).0)).plus(whole(exports))
    most = total(book.map(curve => accepted(curve, whole(here)).1)).plus(whole(exports))
    if least.sign() <= 0 <= most.sign() { balancing.push(whole(here)) }

    next = named.get(at + 1) else break
    next_most = total(book.map(curve => accepted(curve, whole(next)).1)).plus(whole(exports))
    if least.sign() > 0 > next_most.sign() {
      balancing.push(whole(here).plus(whole(next - here).times(least.over(least.minus(next_most)))))
    }
  }

  balancing
}

pub fn bought(lots: Ratio) -> Ratio {
  if lots.sign() > 0 { lots } else { whole(0) }
}

pub fn sold(lots: Ratio) -> Ratio { bought(whole(0).minus(lots)) }

// Gives each bid its least, and shares what's left of the volume in proportion to the steps.
fn fill(least: [Ratio], most: [Ratio], volume: Ratio) -> List<Ratio> {
  steps = total(most).minus(total(least))
  share = if steps.sign() == 0 { whole(0) } else { volume.minus(total(least)).over(steps) }
  List.filled_by(least.size, at => least[at].plus(most[at].minus(least[at]).times(share)))
}

fn smaller(a: Ratio, b: Ratio) -> Ratio {
  if a.is_below(b) { a } else { b }
}

fn is_two_way(range: (Ratio, Ratio)) -> Bool { range.0.sign() < 0 < range.1.sign() }

// Returns each bid's exact quantity at the clearing price. Ordinary bids go first, and two-way bids
// fill what they can of the gap. The exports count in the gap, and are never cut.
pub fn quantities(book: [Curve], price: Ratio, exports: Int = 0) -> List<Ratio> {
  ranges = book.map(curve => accepted(curve, price))
  ordinary = ranges.map(range => if is_two_way(range) { (whole(0), whole(0)) } else { range })
  most_bought = ordinary.map(range => bought(range.1))
  most_sold = ordinary.map(range => sold(range.0))
  gap = total(most_bought).plus(whole(exports)).minus(total(most_sold))

  offers = ranges.map(range => {
    if not is_two_way(range) { whole(0) } else if gap.sign() > 0 { sold(range.0) } else { range.1 }
  })

  covered = smaller(gap.abs(), total(offers))
  covers = fill(List.filled(book.size, whole(0)), offers, covered)

  // The side with too many lots gives up what the two-way bids leave of the gap.
  left = gap.minus(covered.times(whole(gap.sign())))
  buys = fill(
    ordinary.map(range => bought(range.0)),
    most_bought,
    total(most_bought).minus(bought(left)),
  )
  sales = fill(ordinary.map(range => sold(range.1)), most_sold, total(most_sold).minus(sold(left)))
  List.filled_by(
    book.size,
    at => buys[at].minus(sales[at]).minus(covers[at].times(whole(gap.sign()))),
  )
}

// Rounds one side's sizes by the largest remainder. The sort is stable, so earlier bids win ties.
fn apportion(sizes: [Ratio], volume: Int) -> List<Int> {
  var lots = sizes.map(size => size.round(:floor))
  remainders = List.filled_by(sizes.size, at => sizes[at].minus(whole(lots[at])))
  var order = List.filled_by(sizes.size, at => at)
  order.sort_with((a, b) => remainders[b].is_below(remainders[a]))
  for at in order[..volume - lots.sum()] { lots[at] += 1 }
  lots
}

pub fn awards(exact: [Ratio]) -> List<Int> {
  volume = total(exact.map(bought)).round(:half_up)
  awards_for(exact, volume, volume)
}

pub fn awards_for(exact: [Ratio], lots_bought: Int, lots_sold: Int) -> List<Int> {
  buys = apportion(exact.map(bought), lots_bought)
  sales = apportion(exact.map(sold), lots_sold)
  List.filled_by(exact.size, at => buys[at] - sales[at])
}
