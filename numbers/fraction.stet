// The fractions that claims speak of. Unlike a Ratio's, their arithmetic isn't code that runs.

pub spec data Fraction { top: Int, bottom: Int }

// Comparisons only mean anything for fractions of which this is true.
pub spec fn Fraction.is_valid(self) -> Bool { @bottom > 0 }

pub spec fn Fraction.of(top: Int, bottom: Int) -> Fraction { Fraction { top, bottom } }

// This is 1 if the exponent is negative.
pub spec fn ten_to(exponent: Int) -> Int { Int(10).power(exponent) }

// digits × 10^place.
pub spec fn Fraction.at_place(digits: Int, place: Int) -> Fraction {
  Fraction.of(digits * ten_to(place), ten_to(-place))
}

pub spec fn Fraction.abs(self) -> Fraction { Fraction.of(max(@top, -@top), @bottom) }

pub spec fn Fraction.plus(self, other: Fraction) -> Fraction {
  Fraction.of(@top * other.bottom + other.top * @bottom, @bottom * other.bottom)
}

pub spec fn Fraction.minus(self, other: Fraction) -> Fraction {
  Fraction.of(@top * other.bottom - other.top * @bottom, @bottom * other.bottom)
}

pub spec fn Fraction.times(self, other: Fraction) -> Fraction {
  Fraction.of(@top * other.top, @bottom * other.bottom)
}

pub spec fn Fraction.over(self, divisor: Fraction) -> Fraction {
  Fraction.of(@top * divisor.bottom, @bottom * divisor.top)
}

pub spec fn Fraction.distance_to(self, other: Fraction) -> Fraction { @minus(other).abs() }

pub spec fn Fraction.is_below(self, other: Fraction) -> Bool {
  @top * other.bottom < other.top * @bottom
}

pub spec fn Fraction.equals(self, other: Fraction) -> Bool {
  @top * other.bottom == other.top * @bottom
}

// |a - b| < step / 2.
pub spec fn is_within_half(a: Fraction, b: Fraction, step: Fraction) -> Bool {
  opaque

  a.distance_to(b).times(Fraction.of(2, 1)).is_below(step)
}

// |a - b| <= limit.
pub spec fn is_within(a: Fraction, b: Fraction, limit: Fraction) -> Bool {
  opaque

  not limit.is_below(a.distance_to(b))
}

pub proof fn finer_step_is_enough(a: Fraction, b: Fraction, fine: Fraction, coarse: Fraction) {
  require a.is_valid(), b.is_valid(), fine.is_valid(), coarse.is_valid()
  require is_within_half(a, b, fine) and not coarse.is_below(fine)
  claim is_within_half(a, b, coarse)

  below_is_transitive(a.distance_to(b).times(Fraction.of(2, 1)), fine, coarse)
}

proof fn below_is_transitive(low: Fraction, middle: Fraction, high: Fraction) {
  require low.is_valid(), middle.is_valid(), high.is_valid()
  require low.is_below(middle) and not high.is_below(middle)
  claim low.is_below(high)
}
