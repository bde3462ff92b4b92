// Converts all the amounts of a measurement to one unit.

import big { Integer }
import ./numbers/fraction { Fraction, is_at_most, is_within_half, keeps_order, stays_nearer }
import ./numbers/ratio { Ratio }
import ./numbers/rounding { Figure }
import ./reading/measurement { Amount }
import ./units/restating { Sense, is_barely_moved, restated }
import ./units/unit_table { System, Unit, UnitTable }

// There's one figure for each amount, and one unit for them all.
pub data Conversion {
  unit: read Unit,
  figures: List<Figure>,
  // The larger unit of a compound, if 70 in is to be written as 5 ft 10 in.
  major: Major? = none,
}

// `parts` is how many of the smaller unit make one of this.
pub data Major { unit: read Unit, parts: Integer }

// Returns none if the system has no unit of this quantity.
pub fn convert(
  amounts: [Amount],
  senses: [Sense],
  units: UnitTable,
  system: System,
) -> Conversion? {
  require amounts.size > 0 and senses.size == amounts.size
  claim if result is some(converted) {
    converted.figures.size == amounts.size and every index in 0..amounts.size {
      is_faithful(converted.figures[index], converted.unit, amounts[index], senses[index])
    }
  }

  claim if result is none {
    any amount in amounts {
      every unit in units.units {
        unit.row.system != system or unit.row.quantity != amount.mention.unit.row.quantity
      }
    }
  }

  // The ends of a range never meet or cross, and nor do neighbors in a list.
  claim if result is some(converted) {
    every index in 1..amounts.size {
      senses[index - 1] != senses[index]
        or keeps_order(
          exact_value(amounts[index - 1], senses[index], converted.unit),
          exact_value(amounts[index], senses[index], converted.unit),
          converted.figures[index - 1].fraction(),
          converted.figures[index].fraction(),
        )
    }
  }

  // The unit is of the right kind, and so is a compound's larger one.
  claim if result is some(converted) {
    row = converted.unit.row
    row.system == system
      and any amount in amounts { amount.mention.unit.row.quantity == row.quantity }
  }

  claim if result is some(converted) and converted.major is some(major) {
    amounts.size == 1
      and major.unit.row.quantity == converted.unit.row.quantity
      and major.unit.is_made_of(major.parts.value(), converted.unit)
  }

  largest = amounts[find_largest(amounts)]
  unit = try units.target(largest.mention.unit, system, largest.magnitude())
  if amounts is [amount]
      and units.subunit(unit) is some(subunit)
      and suits_compound(amount, unit, subunit)
      and unit.count_parts(subunit) is some(parts) {
    figure = restate(amount, senses[0], subunit, Ratio(1))
    return Conversion { unit: subunit, figures: [figure], major: Major { unit, parts } }
  }

  var figures = List<Figure>()
  for index in 0..amounts.size {
    invariant figures.size == index and every done in 0..index {
      is_faithful(figures[done], unit, amounts[done], senses[done])
        and avoids_neighbor(figures[done], unit, amounts, senses, done, done - 1)
        and avoids_neighbor(figures[done], unit, amounts, senses, done, done + 1)
    }

    figures.push(restate_among(amounts, senses, index, unit))
  }

  Conversion { unit, figures }
}

// The figure lies within the precision that the amount's digits imply, and within the limit on
// rounding.
spec fn is_faithful(figure: Figure, unit: Unit, amount: Amount, sense: Sense) -> Bool {
  opaque

  exact = exact_value(amount, sense, unit)
  is_within_half(figure.fraction(), exact, exact_step(amount, unit))
    and is_barely_moved(figure.fraction(), exact, unit, sense)
}

spec fn avoids_neighbor(
  figure: Figure,
  unit: Unit,
  amounts: [Amount],
  senses: [Sense],
  own: Int,
  other: Int,
) -> Bool {
  size = min(amounts.size, senses.size)
  if not (0 <= own < size and 0 <= other < size and senses[own] == senses[other]) { return true }
  stays_nearer(
    figure.fraction(),
    exact_value(amounts[own], senses[own], unit),
    exact_value(amounts[other], senses[own], unit),
  )
}

spec fn exact_value(amount: Amount, sense: Sense, unit: Unit) -> Fraction {
  restated(amount.term.numeral.fraction(), amount.mention.unit, unit, sense)
}

spec fn exact_step(amount: Amount, unit: Unit) -> Fraction {
  restated(amount.term.numeral.step.fraction(), amount.mention.unit, unit, :change)
}

fn value_in(unit: Unit, amount: Amount, sense: Sense) -> Ratio {
  claim result.fraction() == exact_value(amount, sense, unit)

  restating.exactly(amount.term.numeral.value(), amount.mention.unit, unit, sense)
}

fn step_in(unit: Unit, amount: Amount) -> Ratio {
  claim result.fraction() == exact_step(amount, unit)

  restating.exactly(amount.term.numeral.step, amount.mention.unit, unit, :change)
}

// `finer` is in the new unit, and is used in place of the amount's own step if it's smaller.
fn restate(amount: Amount, sense: Sense, unit: Unit, finer: Ratio) -> Figure {
  claim is_faithful(result, unit, amount, sense)
  claim is_within_half(result.fraction(), exact_value(amount, sense, unit), finer.fraction())

  restating.rounded(value_in(unit, amount, sense), step_in(unit, amount).min(finer), unit, sense)
}

// A compound suits a single amount of a few units, whose precision is near that of the subunit.
fn suits_compound(amount: Amount, unit: Unit, subunit: Unit) -> Bool {
  count = amount.magnitude().over(unit.size)
  step = amount.term.numeral.step.times(amount.mention.unit.size)
  amount.term.numeral.sign == ""
    and Ratio(1).is_below(count)
    and count.is_below(Ratio(10))
    and subunit.size.times(Ratio(1, 10)).is_below(step)
    and step.is_below(unit.size.times(Ratio(1, 2)))
}

fn find_largest(amounts: [Amount]) -> Size {
  var largest = 0
  for index in 1..amounts.size {
    if amounts[largest].magnitude().is_below(amounts[index].magnitude()) { largest = index }
  }

  largest
}

fn restate_among(amounts: [Amount], senses: [Sense], index: Size, unit: Unit) -> Figure {
  require index < amounts.size and senses.size == amounts.size
  claim is_faithful(result, unit, amounts[index], senses[index])
  claim avoids_neighbor(result, unit, amounts, senses, index, index - 1)
  claim avoids_neighbor(result, unit, amounts, senses, index, index + 1)

  sense = senses[index]
  exact = value_in(unit, amounts[index], sense)
  var step = step_in(unit, amounts[index])
  if index > 0 {
    step = refined(step, exact, sense, amounts[index - 1], senses[index - 1], unit)
  }

  if index + 1 < amounts.size {
    step = refined(step, exact, sense, amounts[index + 1], senses[index + 1], unit)
  }

  restating.rounded(exact, step, unit, sense)
}

// A neighbor can show that an amount is more precise than it looks. The 100 in "100 ± 0.5" is as
// precise as its tolerance. The 300 in "299–300" is as precise as the range is wide, which also
// keeps the rounded ends from meeting or crossing.
fn refined(
  take step: Ratio,
  exact: Ratio,
  sense: Sense,
  neighbor: Amount,
  neighbor_sense: Sense,
  unit: Unit,
) -> Ratio {
  spec other = exact_value(neighbor, sense, unit)

  claim is_at_most(result.fraction(), (old step).fraction())
  claim if sense == neighbor_sense and not exact.fraction().equals(other) {
    is_at_most(result.fraction(), exact.fraction().distance_to(other))
  }

  if neighbor.is_tolerance() { step = step.min(step_in(unit, neighbor)) }
  if sense != neighbor_sense { return step }
  width = exact.distance_to(value_in(unit, neighbor, sense))
  if width.sign() > 0 { step.min(width) } else { step }
}
