// Takes (area, price) pairs, and prints a dash for an area with no wish.
fn agreed(areas: Size, pairs: [(Size, Int)], borders: [Border]) -> Text {
  wishes = pairs.map(((area, price)) => Wish { area, price: Fraction.of(price) })
  var middles = Middles()
  compromise(areas, wishes, borders, edit middles).map(price => price?.text() else "-").join(" ")
}

fn rising(inner: Size, outer: Size) -> Border { Border { inner, outer, outer_is_dearer: true } }
fn falling(inner: Size, outer: Size) -> Border { Border { inner, outer, outer_is_dearer: false } }

test "an area gets the median of its wishes" {
  expect agreed(1, [], []) == "-"
  expect agreed(2, [(1, 7)], []) == "- 7"
  expect agreed(1, [(0, 9), (0, 2)], []) == "11/2"
  expect agreed(1, [(0, 900), (0, 2), (0, 5)], []) == "5"
}

test "wishes that suit a border are met, and two that don't meet halfway" {
  expect agreed(2, [(0, 20), (1, 70)], [rising(0, 1)]) == "20 70"
  expect agreed(2, [(0, 20), (1, 70)], [falling(0, 1)]) == "45 45"
}

test "a clash reaches through an area with no wish, but only along a slope of prices" {
  expect agreed(3, [(0, 70), (2, 20)], [rising(0, 1), rising(1, 2)]) == "45 - 45"
  expect agreed(3, [(0, 70), (2, 20)], [rising(0, 1), falling(1, 2)]) == "70 - 20"
}

test "an area beside a clash keeps its own wish" {
  expect agreed(3, [(0, 70), (1, 20), (2, 60)], [rising(0, 1), rising(0, 2)]) == "40 40 60"
}
