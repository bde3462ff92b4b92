// Converts all the amounts of a measurement to one unit.

import ./numbers/ratio { Ratio }
import ./numbers/rounding { Figure }
import ./reading/measurement { Amount }
import ./units/restating { Sense }
import ./units/unit_table { System, Unit, UnitTable }

// There's one figure for each amount, and one unit for them all.
pub data Conversion {
  unit: read Unit,
  figures: List<Figure>,
  // The larger unit of a compound, if 70 in is to be written as 5 ft 10 in.
  major: read Unit? = none,
}

// Returns none if the system has no unit of this quantity.
pub fn convert(
  amounts: [Amount],
  senses: [Sense],
  units: UnitTable,
  system: System,
) -> Conversion? {
  require amounts.size > 0 and senses.size == amounts.size

  largest = amounts[find_largest(amounts)]
  unit = try units.target(largest.mention.unit, system, largest.magnitude())
  if units.subunit(unit) is some(subunit) and suits_compound(amounts, unit, subunit) {
    (number, source) = (largest.term.numeral, largest.mention.unit)
    one_subunit = subunit.size.over(source.size)
    step = if one_subunit.is_below(number.step) { one_subunit } else { number.step }
    figure = restating.restate(number.value(), step, source, subunit, :change)
    return Conversion { unit: subunit, figures: [figure], major: unit }
  }

  var figures = List<Figure>()
  for index, amount in amounts {
    var step = copy amount.term.numeral.step
    for neighbor in max(index - 1, 0)..min(index + 2, amounts.size) {
      if neighbor == index { continue }
      limit = step_limit(amount, senses[index], amounts[neighbor], senses[neighbor]) else continue
      if limit.sign() > 0 and limit.is_below(step) { step = limit }
    }

    figures.push(
      restating.restate(amount.term.numeral.value(), step, amount.mention.unit, unit, senses[index])
    )
  }

  Conversion { unit, figures }
}

// A compound suits a single amount of a few units, whose precision is near that of the subunit.
fn suits_compound(amounts: [Amount], unit: Unit, subunit: Unit) -> Bool {
  [amount] = amounts else return false
  count = amount.magnitude().over(unit.size)
  step = amount.term.numeral.step.times(amount.mention.unit.size)
  amount.term.numeral.sign == ""
    and Ratio(1).is_below(count)
    and count.is_below(Ratio(10))
    and subunit.size.times(Ratio(1, 10)).is_below(step)
    and step.is_below(unit.size.times(Ratio(1, 2)))
}

fn find_largest(amounts: [Amount]) -> Size {
  var largest = 0
  for index in 1..amounts.size {
    if amounts[largest].magnitude().is_below(amounts[index].magnitude()) { largest = index }
  }

  largest
}

// A neighbor can show that an amount is more precise than it looks. The 100 in "100 ± 0.5" is as
// precise as its tolerance. The 300 in "299–300" is as precise as the range is wide, which also
// keeps the rounded ends from meeting or crossing.
fn step_limit(amount: Amount, sense: Sense, neighbor: Amount, neighbor_sense: Sense) -> Ratio? {
  (own, other) = (amount.term.numeral, neighbor.term.numeral)
  if neighbor.is_tolerance() {
    return restating.exactly(other.step, neighbor.mention.unit, amount.mention.unit, :change)
  }

  if sense != neighbor_sense { return none }
  restating.exactly(other.value(), neighbor.mention.unit, amount.mention.unit, sense)
    .distance_to(own.value())
}
