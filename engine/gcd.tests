import random { Rng }

// Runs of ones and zeros make long carries, and quotients that are huge or exactly a half.
fn draw(edit rng: Rng, most_words: Int) -> Nat {
  odd_words = [0, 50, 100][rng.below(3)]
  Nat.from_limbs(List.filled_by(rng.below(most_words + 1), _ => {
    if rng.below(100) < odd_words {
      [0, 1, 1 << 63, u64.max_value()][rng.below(4)]
    } else {
      u64(rng.below(1 << 32)) << 32 | u64(rng.below(1 << 32))
    }
  })).shr(rng.below(64))
}

test "it agrees with the library's, whatever the numbers share" (seed: Int) {
  var rng = random.new(seed)
  common = draw(edit rng, 8).add(Nat.from_u64(1))
  first = draw(edit rng, 30).mul(common)
  second = draw(edit rng, 30).mul(common)
  for other in [second, first, first.add(second), first.mul(Nat.from_u64(2)).add(common)] {
    expect gcd(first, other) == first.gcd(other)
    expect gcd(other, first) == first.gcd(other)
  }
}

test "the same quotient at every step gives the same divisor" {
  quotient = Nat.from_u64(each(1, 2, 3, 1 << 14, 178_956_970, 178_956_971, 1 << 28))
  common = Nat.from_u64(1_000_003)
  var larger = common, smaller = Nat.zero()
  while larger.bit_length() < 1_500 {
    (larger, smaller) = (larger.mul(quotient).add(smaller), larger)
    expect gcd(larger, smaller) == common
  }
}

test "numbers that share little are shrunk all the way by the vector code" {
  first = Nat.from_u64(3).pow(3_000)
  second = Nat.from_u64(5).pow(2_048)
  size = second.bit_length().ceil_div(limb_bits)
  var x = to_limbs(first, size), y = to_limbs(second, size)
  expect shrink(edit x, edit y, size) == few_limbs
}
