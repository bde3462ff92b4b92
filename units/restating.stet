// Restates a number in another unit, to the same precision.

import ../numbers/ratio { Ratio }
import ../numbers/rounding { Figure, is_within_half }
import ./unit_table { Unit }

// A level is a point on a scale, and a change is the distance between two. They only convert
// differently if the units have different zeros: a level of 9°F is -13°C, and a change is 5°C.
pub type Sense = level | change

// `step` is the precision of `value`, and `finer` is used in its place if it's smaller. All three
// are in the source unit.
pub fn restate(
  value: Ratio,
  step: Ratio,
  finer: Ratio,
  source: Unit,
  target: Unit,
  sense: Sense,
) -> Figure {
  require step.sign() > 0 and finer.sign() > 0
  claim is_within_half(
    result.value(),
    exactly(value, source, target, sense),
    exactly(step, source, target, :change),
  )

  exact = exactly(value, source, target, sense)
  implied = exactly(step, source, target, :change)
  wanted = exactly(finer, source, target, :change)
  if not wanted.is_below(implied) {
    return rounding.round(exact, implied, slack(exact, target, sense))
  }

  figure = rounding.round(exact, wanted, slack(exact, target, sense))
  proof rounding.finer_step_is_enough(figure.value(), exact, wanted, implied)
  figure
}

pub fn exactly(value: Ratio, source: Unit, target: Unit, sense: Sense) -> Ratio {
  // Both are the same number of base units.
  claim match sense {
    :change => result.times(target.size).equals(value.times(source.size))
    :level => result.minus(target.zero)
      .times(target.size)
      .equals(value.minus(source.zero).times(source.size))
  }

  match sense {
    :change => value.times(source.size).over(target.size)
    :level => level_in(target, value.minus(source.zero).times(source.size))
  }
}

fn level_in(unit: Unit, base: Ratio) -> Ratio {
  claim result.minus(unit.zero).times(unit.size).equals(base)

  base.over(unit.size).plus(unit.zero)
}

// Returns how far rounding may move a result, however rough its original was. It keeps 1 mile from
// becoming 2 km, and 100°C from becoming 210°F.
fn slack(exact: Ratio, target: Unit, sense: Sense) -> Ratio {
  if target.row.quantity != :temperature or sense == :change {
    return exact.abs().times(Ratio(1, 20))
  }

  if exact.abs().is_below(Ratio(100)) { Ratio(1, 2) } else { exact.abs().times(Ratio(1, 200)) }
}
