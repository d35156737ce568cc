test "a fraction is kept in lowest terms" {
  expect "{Fraction.of(-14, 4)}" == "-7/2"
  expect "{Fraction.of(12, 4)}" == "3"
  expect Fraction.of(0, 9) == Fraction.of(0)
  expect Fraction.of(2, 6).plus(-2) == Fraction.of(-5, 3)
}

test "a fraction rounds as it's told to" {
  expect Fraction.of(-5, 2).round(:half_up).to_int() == -3
  expect Fraction.of(-5, 2).round(:half_even).to_int() == -2
  expect Fraction.of(-5, 2).to_float() == -2.5
}
