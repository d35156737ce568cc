// Plain fractions for the model, which shares no code with the package.

import big { Integer }

// In lowest terms, and `bottom` is positive.
pub data Ratio { top: Integer, bottom: Integer }

fn reduced(top: Integer, bottom: Integer) -> Ratio {
  common = top.magnitude.gcd(bottom.magnitude).to_integer().mul_int(bottom.sign())
  Ratio {
    top: top.div_rounded(common, :down) else panic("division by zero"),
    bottom: bottom.div_rounded(common, :down) else panic("division by zero"),
  }
}

pub fn whole(n: Int) -> Ratio {
  Ratio { top: Integer.from_int(n), bottom: Integer.from_int(1) }
}

pub fn Ratio.plus(self, other: Ratio) -> Ratio {
  reduced(@top.mul(other.bottom).add(other.top.mul(@bottom)), @bottom.mul(other.bottom))
}

pub fn Ratio.minus(self, other: Ratio) -> Ratio { @plus(Ratio { ..other, top: other.top.neg() }) }

pub fn Ratio.times(self, other: Ratio) -> Ratio {
  reduced(@top.mul(other.top), @bottom.mul(other.bottom))
}

pub fn Ratio.over(self, other: Ratio) -> Ratio {
  reduced(@top.mul(other.bottom), @bottom.mul(other.top))
}

pub fn Ratio.sign(self) -> Int { @top.sign() }
pub fn Ratio.abs(self) -> Ratio { Ratio { ..self, top: @top.abs() } }

pub fn Ratio.is_below(self, other: Ratio) -> Bool {
  @top.mul(other.bottom).compare(other.top.mul(@bottom)) < 0
}

pub fn Ratio.round(self, rounding: Round) -> Int {
  @top.div_rounded(@bottom, rounding)?.to_int() else panic("too large")
}

pub fn total(terms: [Ratio]) -> Ratio {
  var sum = whole(0)
  for term in terms { sum = sum.plus(term) }
  sum
}
