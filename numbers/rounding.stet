// Rounds an exact result to as many digits as the original's precision supports.

import big { Integer }
import ./fraction { Fraction, is_within, is_within_half }
import ./ratio { Ratio }

// A rounded number, whose last digit counts units of 10^place. So 16 at place -1 is 1.6.
pub data Figure { digits: Integer, place: Int }

pub fn Figure.at_place(exact: Ratio, place: Int) -> Figure {
  Figure { digits: exact.times(Ratio.power_of_ten(-place)).nearest(), place }
}

pub spec fn Figure.fraction(self) -> Fraction { Fraction.at_place(@digits.value(), @place) }

pub fn Figure.value(self) -> Ratio {
  claim result.fraction() == @fraction()

  Ratio.whole(@digits).times(Ratio.power_of_ten(@place))
}

// Splits a figure into a count of a larger unit and what's left, as 70 in is 5 ft and 10 in.
pub fn Figure.split(self, per_major: Integer) -> (Figure, Figure) {
  require @digits.sign() >= 0 and per_major.sign() > 0
  spec major = Fraction.of(per_major.value(), 1)

  claim result.0.fraction().times(major).plus(result.1.fraction()).equals(@fraction())
  claim result.0.place == 0 and result.0.digits.value() >= 0
  claim result.1.digits.value() >= 0 and result.1.fraction().is_below(major)

  total = @value()
  parts = total.numerator.div_rem_floor(per_major.mul(total.denominator))
    else panic("both factors are positive")
  (
    Figure { digits: parts.quotient, place: 0 },
    Figure { digits: parts.remainder, place: min(@place, 0) },
  )
}

// Rounds a value that is known to the nearest `step`. It starts at the decimal place that is
// closest to the step, and adds digits until it's off by less than half a step, and by no more than
// `slack`.
pub fn round(exact: Ratio, step: Ratio, slack: Ratio) -> Figure {
  // Without these, no number of digits would be enough.
  require step.sign() > 0
  require slack.sign() > 0 or (slack.sign() == 0 and exact.sign() == 0)
  claim is_within_half(result.fraction(), exact.fraction(), step.fraction())
  claim is_within(result.fraction(), exact.fraction(), slack.fraction())

  var place = leading_place(step.times(Ratio(3)))
  loop {
    figure = Figure.at_place(exact, place)
    value = figure.value()
    if is_close(value, exact, step) and not slack.is_below(value.distance_to(exact)) {
      return figure
    }

    place -= 1
  }
}

fn is_close(a: Ratio, b: Ratio, step: Ratio) -> Bool {
  claim result == is_within_half(a.fraction(), b.fraction(), step.fraction())

  twice = a.minus(b).times(Ratio(2))
  twice.is_below(step) and twice.negated().is_below(step)
}

// Returns the place of a positive number's first digit, which is 0 for 7 and -2 for 0.03.
fn leading_place(number: Ratio) -> Int {
  guess = number.numerator.decimal().size - number.denominator.decimal().size
  if number.is_below(Ratio.power_of_ten(guess)) { guess - 1 } else { guess }
}
