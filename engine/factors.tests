test "a split's parts make the width, and have no common factor" (width: Width) {
  Split { power, rest, inverse } = Split(width)
  expect Int(power) * rest == width and power.gcd(rest) == 1
  expect (inverse * rest - 1) % power == 0 and inverse.abs() <= max(power / 2, 1)
}

test "the largest prime is split off, with all of its power" {
  expect Split(12).power == 3 and Split(4 * 27 * 25).power == 25
  expect Split(1 << 31).power == 1 << 31 and Split(1).power == 1
  expect Split(u32(3.pow(20))).power == 3.pow(20)
  expect Split(6 * 317 * 331).power == 317 * 331
}
