// Fractions with no rounding, for the slow model.
import big { Integer }

pub data Exact { top: Integer, bottom: Integer }

pub fn Exact.new(rate: (Int, Int)) -> Exact {
  expect rate.1 > 0
  Exact { top: Integer.from_int(rate.0), bottom: Integer.from_int(rate.1) }
}

pub fn Exact.plus(self, other: Exact) -> Exact {
  Exact {
    top: @top.mul(other.bottom).add(other.top.mul(@bottom)),
    bottom: @bottom.mul(other.bottom),
  }
}

pub fn Exact.minus(self, other: Exact) -> Exact { @plus(Exact { ..other, top: other.top.neg() }) }

pub fn Exact.times(self, other: Exact) -> Exact {
  Exact { top: @top.mul(other.top), bottom: @bottom.mul(other.bottom) }
}

pub fn Exact.over(self, other: Exact) -> Exact {
  @times(Exact { top: other.bottom, bottom: other.top })
}

pub fn Exact.is_below(self, other: Exact) -> Bool { @minus(other).top.sign() < 0 }

// To a billionth, as the program's rates are.
pub fn Exact.rounded_up(self) -> (Int, Int) {
  billionths =
    @top.mul_int(1_000_000_000).div_rounded(@bottom, :ceiling) else panic("no bottom is 0")
  (billionths.to_int() else panic("a rate is small"), 1_000_000_000)
}

// Each entry is a weight and a rate. It's none if they have no weight.
pub fn average(entries: [(Int, Exact)]) -> Exact? {
  weights = entries.sum(entry => entry.0)
  if weights == 0 { return none }

  var sum = Exact((0, 1))
  for (weight, rate) in entries { sum = sum.plus(rate.times(Exact((weight, 1)))) }
  sum.over(Exact((weights, 1)))
}
