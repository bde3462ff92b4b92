// Converts all the amounts of a measurement to one unit.

import ./numbers/fraction { Fraction, is_within_half }
import ./numbers/ratio { Ratio }
import ./numbers/rounding { Figure }
import ./reading/measurement { Amount }
import ./units/restating { Sense, is_barely_moved, restated }
import ./units/unit_table { System, Unit, UnitTable }

// There's one figure for each amount, and one unit for them all.
pub data Conversion {
  unit: read Unit,
  figures: List<Figure>,
  // The larger unit of a compound, if 70 in is to be written as 5 ft 10 in.
  major: read Unit? = none,
}

// Returns none if the system has no unit of this quantity.
pub fn convert(
  amounts: [Amount],
  senses: [Sense],
  units: UnitTable,
  system: System,
) -> Conversion? {
  require amounts.size > 0 and senses.size == amounts.size
  claim if result is some(converted) {
    converted.figures.size == amounts.size and every index in 0..amounts.size {
      is_faithful(converted.figures[index], converted.unit, amounts[index], senses[index])
    }
  }

  largest = amounts[find_largest(amounts)]
  unit = try units.target(largest.mention.unit, system, largest.magnitude())
  if amounts is [amount]
      and units.subunit(unit) is some(subunit)
      and suits_compound(amount, unit, subunit) {
    figure = restate(amount, senses[0], subunit, Ratio(1))
    return Conversion { unit: subunit, figures: [figure], major: unit }
  }

  var figures = List<Figure>()
  for index, amount in amounts {
    invariant figures.size == index and every done in 0..index {
      is_faithful(figures[done], unit, amounts[done], senses[done])
    }

    step = step_among_neighbors(amounts, senses, index)
    figures.push(
      restate(
        amount,
        senses[index],
        unit,
        restating.exactly(step, amount.mention.unit, unit, :change),
      )
    )
  }

  Conversion { unit, figures }
}

// The figure lies within the precision that the amount's digits imply, and within the limit on
// rounding.
spec fn is_faithful(figure: Figure, unit: Unit, amount: Amount, sense: Sense) -> Bool {
  opaque

  exact = exact_value(amount, sense, unit)
  is_within_half(figure.fraction(), exact, exact_step(amount, unit))
    and is_barely_moved(figure.fraction(), exact, unit, sense)
}

spec fn exact_value(amount: Amount, sense: Sense, unit: Unit) -> Fraction {
  restated(amount.term.numeral.fraction(), amount.mention.unit, unit, sense)
}

spec fn exact_step(amount: Amount, unit: Unit) -> Fraction {
  restated(amount.term.numeral.step.fraction(), amount.mention.unit, unit, :change)
}

fn value_in(unit: Unit, amount: Amount, sense: Sense) -> Ratio {
  claim result.fraction() == exact_value(amount, sense, unit)

  restating.exactly(amount.term.numeral.value(), amount.mention.unit, unit, sense)
}

fn step_in(unit: Unit, amount: Amount) -> Ratio {
  claim result.fraction() == exact_step(amount, unit)

  restating.exactly(amount.term.numeral.step, amount.mention.unit, unit, :change)
}

// `finer` is in the new unit, and is used in place of the amount's own step if it's smaller.
fn restate(amount: Amount, sense: Sense, unit: Unit, finer: Ratio) -> Figure {
  claim is_faithful(result, unit, amount, sense)

  (exact, implied) = (value_in(unit, amount, sense), step_in(unit, amount))
  step = implied.min(finer)
  figure = restating.rounded(exact, step, unit, sense)
  proof fraction.finer_step_is_enough(
    figure.fraction(),
    exact.fraction(),
    step.fraction(),
    exact_step(amount, unit),
  )
  figure
}

// A compound suits a single amount of a few units, whose precision is near that of the subunit.
fn suits_compound(amount: Amount, unit: Unit, subunit: Unit) -> Bool {
  count = amount.magnitude().over(unit.size)
  step = amount.term.numeral.step.times(amount.mention.unit.size)
  amount.term.numeral.sign == ""
    and Ratio(1).is_below(count)
    and count.is_below(Ratio(10))
    and subunit.size.times(Ratio(1, 10)).is_below(step)
    and step.is_below(unit.size.times(Ratio(1, 2)))
}

fn find_largest(amounts: [Amount]) -> Size {
  var largest = 0
  for index in 1..amounts.size {
    if amounts[largest].magnitude().is_below(amounts[index].magnitude()) { largest = index }
  }

  largest
}

fn step_among_neighbors(amounts: [Amount], senses: [Sense], index: Size) -> Ratio {
  var step = amounts[index].term.numeral.step
  for neighbor in max(index - 1, 0)..min(index + 2, amounts.size) {
    if neighbor == index { continue }
    step = refined(step, amounts[index], senses[index], amounts[neighbor], senses[neighbor])
  }

  step
}

// A neighbor can show that an amount is more precise than it looks. The 100 in "100 ± 0.5" is as
// precise as its tolerance. The 300 in "299–300" is as precise as the range is wide, which also
// keeps the rounded ends from meeting or crossing.
fn refined(
  take step: Ratio,
  amount: Amount,
  sense: Sense,
  neighbor: Amount,
  neighbor_sense: Sense,
) -> Ratio {
  (own, other) = (amount.term.numeral, neighbor.term.numeral)
  if neighbor.is_tolerance() {
    step =
      step.min(restating.exactly(other.step, neighbor.mention.unit, amount.mention.unit, :change))
  }

  if sense != neighbor_sense { return step }
  width = restating.exactly(other.value(), neighbor.mention.unit, amount.mention.unit, sense)
    .distance_to(own.value())
  if width.sign() > 0 { step.min(width) } else { step }
}
