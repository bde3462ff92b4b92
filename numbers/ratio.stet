// Exact fractions of any size, so that the only error in a conversion is its final rounding.

import big { Integer }
import ./fraction { Fraction, is_at_most, ten_to }

// Fractions aren't reduced, so compare them with `equals` and not `==`.
pub data Ratio { numerator: Integer, denominator: Integer } where denominator.sign() > 0

pub spec fn Ratio.top(self) -> Int { @numerator.value() }
pub spec fn Ratio.bottom(self) -> Int { @denominator.value() }
pub spec fn Ratio.fraction(self) -> Fraction { Fraction.of(@top(), @bottom()) }

pub fn Ratio.new(numerator: Int, denominator: Int = 1) -> Ratio {
  require denominator > 0
  claim result.top() == numerator and result.bottom() == denominator

  Ratio { numerator: Integer.from_int(numerator), denominator: Integer.from_int(denominator) }
}

pub fn Ratio.whole(take numerator: Integer) -> Ratio {
  claim result.top() == numerator.value() and result.bottom() == 1

  Ratio { numerator, denominator: Integer.from_int(1) }
}

pub fn Ratio.power_of_ten(exponent: Int) -> Ratio {
  claim result.top() == ten_to(exponent) and result.bottom() == ten_to(-exponent)

  one = Integer.from_int(1)
  power = Integer.from_int(10).pow(exponent.abs())
  proof powers_agree(exponent.abs())
  if exponent < 0 { Ratio { numerator: one, denominator: power } } else { Ratio.whole(power) }
}

proof fn powers_agree(exponent: Int) {
  require exponent >= 0
  claim big.power(10, exponent) == ten_to(exponent)
}

// Reads a decimal such as "-0.3048", or a quotient of two such as "5/9".
pub fn Ratio.parse(text: Str) -> Ratio? {
  (above, below) = text.cut('/')
  dividend = try parse_decimal(above)
  divisor = try parse_decimal(below else return dividend)
  if divisor.sign() > 0 { dividend.over(divisor) } else { none }
}

fn parse_decimal(text: Str) -> Ratio? {
  (whole, rest) = text.cut('.')
  decimals = rest else ""
  if not decimals.bytes.all(byte => byte.is_digit()) { return none }
  digits = try Integer.parse_decimal("{whole}{decimals}", text.size)
  Ratio.whole(digits).times(Ratio.power_of_ten(-decimals.size))
}

pub fn Ratio.sign(self) -> Int { @numerator.sign() }

pub fn Ratio.abs(self) -> Ratio {
  claim result.top() == max(@top(), -@top()) and result.bottom() == @bottom()

  Ratio { numerator: @numerator.abs(), denominator: @denominator }
}

pub fn Ratio.negated(self) -> Ratio {
  claim result.top() == -@top() and result.bottom() == @bottom()

  Ratio { numerator: @numerator.neg(), denominator: @denominator }
}

pub fn Ratio.plus(self, other: Ratio) -> Ratio {
  claim result.top() == @top() * other.bottom() + other.top() * @bottom()
  claim result.bottom() == @bottom() * other.bottom()

  Ratio {
    numerator: @numerator.mul(other.denominator).add(other.numerator.mul(@denominator)),
    denominator: @denominator.mul(other.denominator),
  }
}

pub fn Ratio.minus(self, other: Ratio) -> Ratio {
  claim result.top() == @top() * other.bottom() - other.top() * @bottom()
  claim result.bottom() == @bottom() * other.bottom()

  @plus(other.negated())
}

pub fn Ratio.times(self, other: Ratio) -> Ratio {
  claim result.top() == @top() * other.top() and result.bottom() == @bottom() * other.bottom()

  Ratio {
    numerator: @numerator.mul(other.numerator),
    denominator: @denominator.mul(other.denominator),
  }
}

pub fn Ratio.over(self, divisor: Ratio) -> Ratio {
  require divisor.sign() > 0
  claim result.top() == @top() * divisor.bottom() and result.bottom() == @bottom() * divisor.top()

  @times(Ratio { numerator: divisor.denominator, denominator: divisor.numerator })
}

pub fn Ratio.distance_to(self, other: Ratio) -> Ratio {
  claim result.fraction() == @fraction().distance_to(other.fraction())

  @minus(other).abs()
}

pub fn Ratio.is_below(self, other: Ratio) -> Bool {
  claim result == (@top() * other.bottom() < other.top() * @bottom())

  @minus(other).sign() < 0
}

pub fn Ratio.equals(self, other: Ratio) -> Bool {
  claim result == (@top() * other.bottom() == other.top() * @bottom())

  @minus(other).sign() == 0
}

pub fn Ratio.min(take self, take other: Ratio) -> Ratio {
  claim is_at_most(result.fraction(), (old self).fraction())
  claim is_at_most(result.fraction(), (old other).fraction())

  if other.is_below(self) { other } else { self }
}

// Returns the nearest whole number. A half goes away from zero.
pub fn Ratio.nearest(self) -> Integer {
  @numerator.div_rounded(@denominator, :half_up) else panic("a denominator is never zero")
}
