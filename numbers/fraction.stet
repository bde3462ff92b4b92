// The fractions that claims speak of. Unlike a Ratio's, their arithmetic isn't code that runs.

pub spec data Fraction { top: Int, bottom: Int }

// Comparisons only mean anything for fractions of which this is true.
pub spec fn Fraction.is_valid(self) -> Bool { @bottom > 0 }

pub spec fn Fraction.of(top: Int, bottom: Int) -> Fraction { Fraction { top, bottom } }

// This is 1 if the exponent is negative.
pub spec fn ten_to(exponent: Int) -> Int { Int(10).power(exponent) }

// digits × 10^place.
pub spec fn Fraction.at_place(digits: Int, place: Int) -> Fraction {
  Fraction.of(digits * ten_to(place), ten_to(-place))
}

pub spec fn Fraction.abs(self) -> Fraction { Fraction.of(max(@top, -@top), @bottom) }

pub spec fn Fraction.plus(self, other: Fraction) -> Fraction {
  Fraction.of(@top * other.bottom + other.top * @bottom, @bottom * other.bottom)
}

pub spec fn Fraction.minus(self, other: Fraction) -> Fraction {
  Fraction.of(@top * other.bottom - other.top * @bottom, @bottom * other.bottom)
}

pub spec fn Fraction.times(self, other: Fraction) -> Fraction {
  Fraction.of(@top * other.top, @bottom * other.bottom)
}

pub spec fn Fraction.over(self, divisor: Fraction) -> Fraction {
  Fraction.of(@top * divisor.bottom, @bottom * divisor.top)
}

pub spec fn Fraction.distance_to(self, other: Fraction) -> Fraction { @minus(other).abs() }

pub spec fn Fraction.is_below(self, other: Fraction) -> Bool {
  @top * other.bottom < other.top * @bottom
}

pub spec fn Fraction.equals(self, other: Fraction) -> Bool {
  @top * other.bottom == other.top * @bottom
}

pub spec fn is_at_most(a: Fraction, b: Fraction) -> Bool {
  opaque

  not b.is_below(a)
}

// |a - b| < step / 2.
pub spec fn is_within_half(a: Fraction, b: Fraction, step: Fraction) -> Bool {
  opaque

  a.distance_to(b).times(Fraction.of(2, 1)).is_below(step)
}

// |a - b| <= limit.
pub spec fn is_within(a: Fraction, b: Fraction, limit: Fraction) -> Bool {
  opaque

  not limit.is_below(a.distance_to(b))
}

// A number has moved less than halfway to another, unless the two were equal.
pub spec fn stays_nearer(moved: Fraction, own: Fraction, other: Fraction) -> Bool {
  opaque

  own.equals(other) or is_within_half(moved, own, own.distance_to(other))
}

pub spec fn keeps_order(a: Fraction, b: Fraction, new_a: Fraction, new_b: Fraction) -> Bool {
  opaque

  (not a.is_below(b) or new_a.is_below(new_b)) and (not b.is_below(a) or new_b.is_below(new_a))
}

pub proof fn finer_step_is_enough(a: Fraction, b: Fraction, fine: Fraction, coarse: Fraction) {
  about is_within_half(a, b, fine), is_at_most(fine, coarse)

  require a.is_valid(), b.is_valid(), fine.is_valid(), coarse.is_valid()
  require is_within_half(a, b, fine) and is_at_most(fine, coarse)

  claim is_within_half(a, b, coarse)
}

// Each of two numbers stays on its own side of the point halfway between them.
pub proof fn order_is_kept(a: Fraction, b: Fraction, new_a: Fraction, new_b: Fraction) {
  about keeps_order(a, b, new_a, new_b)

  require a.is_valid(), b.is_valid(), new_a.is_valid(), new_b.is_valid()
  require stays_nearer(new_a, a, b) and stays_nearer(new_b, b, a)

  claim keeps_order(a, b, new_a, new_b)

  if not a.equals(b) {
    stays_on_its_side(new_a, a, b)
    stays_on_its_side(new_b, b, a)
  }
}

proof fn stays_on_its_side(moved: Fraction, own: Fraction, other: Fraction) {
  require moved.is_valid(), own.is_valid(), other.is_valid()
  require is_within_half(moved, own, own.distance_to(other))

  spec middle = own.plus(other).times(Fraction.of(1, 2))

  claim if own.is_below(other) { moved.is_below(middle) } else { middle.is_below(moved) }

  spec shift = moved.minus(own).top
  spec width = other.minus(own).top
  spec span = max(width, -width)
  prove 2 * max(shift, -shift) * (own.bottom * other.bottom) < span * (moved.bottom * own.bottom)
}

pub proof fn at_most_is_transitive(low: Fraction, middle: Fraction, high: Fraction) {
  about is_at_most(low, middle), is_at_most(middle, high)

  require low.is_valid(), middle.is_valid(), high.is_valid()
  require is_at_most(low, middle) and is_at_most(middle, high)

  claim is_at_most(low, high)
}
