// Restates a number in another unit, to the same precision.

import ../numbers/fraction { Fraction, is_within, is_within_half }
import ../numbers/ratio { Ratio }
import ../numbers/rounding { Figure }
import ./unit_table { Unit }

// A level is a point on a scale, and a change is the distance between two. They only convert
// differently if the units have different zeros: a level of 9°F is -13°C, and a change is 5°C.
pub type Sense = level | change

// `exact` is in this unit, and is known to the nearest `step`.
pub fn rounded(exact: Ratio, step: Ratio, unit: Unit, sense: Sense) -> Figure {
  claim is_within_half(result.fraction(), exact.fraction(), step.fraction())
  claim is_barely_moved(result.fraction(), exact.fraction(), unit, sense)

  rounding.round(exact, step, slack(exact, unit, sense))
}

pub spec fn restated(value: Fraction, source: Unit, target: Unit, sense: Sense) -> Fraction {
  opaque

  claim if value.is_valid() { result.is_valid() }

  match sense {
    :change => value.times(source.size.fraction()).over(target.size.fraction())
    :level => value.minus(source.zero.fraction())
      .times(source.size.fraction())
      .over(target.size.fraction())
      .plus(target.zero.fraction())
  }
}

pub fn exactly(value: Ratio, source: Unit, target: Unit, sense: Sense) -> Ratio {
  claim result.fraction() == restated(value.fraction(), source, target, sense)

  // Both are the same number of base units.
  claim match sense {
    :change => result.times(target.size).equals(value.times(source.size))
    :level => result.minus(target.zero)
      .times(target.size)
      .equals(value.minus(source.zero).times(source.size))
  }

  match sense {
    :change => value.times(source.size).over(target.size)
    :level => level_in(target, value.minus(source.zero).times(source.size))
  }
}

fn level_in(unit: Unit, base: Ratio) -> Ratio {
  claim result.minus(unit.zero).times(unit.size).equals(base)

  base.over(unit.size).plus(unit.zero)
}

// Rounding moves a temperature by at most half a degree or 0.5%, and anything else by at most 5%.
pub spec fn is_barely_moved(figure: Fraction, exact: Fraction, unit: Unit, sense: Sense) -> Bool {
  opaque

  if unit.row.quantity == :temperature and sense == :level {
    is_within(figure, exact, Fraction.of(1, 2))
      or is_within(figure, exact, exact.abs().times(Fraction.of(1, 200)))
  } else {
    is_within(figure, exact, exact.abs().times(Fraction.of(1, 20)))
  }
}

// Returns how far rounding may move a result, however rough its original was. It keeps 1 mile from
// becoming 2 km, and 100°C from becoming 210°F.
fn slack(exact: Ratio, target: Unit, sense: Sense) -> Ratio {
  if target.row.quantity != :temperature or sense == :change {
    return exact.abs().times(Ratio(1, 20))
  }

  if exact.abs().is_below(Ratio(100)) { Ratio(1, 2) } else { exact.abs().times(Ratio(1, 200)) }
}
