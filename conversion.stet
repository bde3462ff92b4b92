// Converts all the amounts of a measurement to one unit.

import ./numbers/ratio { Ratio }
import ./numbers/rounding { Figure }
import ./reading/measurement { Amount }
import ./units/restating { Sense }
import ./units/unit_table { System, Unit, UnitTable }

// There's one figure for each amount, and one unit for them all.
pub data Conversion { unit: read Unit, figures: List<Figure> }

// Returns none if the system has no unit of this quantity.
pub fn convert(
  amounts: [Amount],
  senses: [Sense],
  units: UnitTable,
  system: System,
) -> Conversion? {
  require amounts.size > 0 and senses.size == amounts.size

  largest = amounts[find_largest(amounts)]
  unit = try units.target(largest.mention.unit, system, largest.magnitude())
  var figures = List<Figure>()
  for index, amount in amounts {
    var step = copy amount.term.numeral.step
    for neighbor in max(index - 1, 0)..min(index + 2, amounts.size) {
      if neighbor == index { continue }
      limit = step_limit(amount, senses[index], amounts[neighbor], senses[neighbor]) else continue
      if limit.sign() > 0 and limit.is_below(step) { step = limit }
    }

    figures.push(
      restating.restate(amount.term.numeral.value(), step, amount.mention.unit, unit, senses[index])
    )
  }

  Conversion { unit, figures }
}

fn find_largest(amounts: [Amount]) -> Size {
  var largest = 0
  for index in 1..amounts.size {
    if amounts[largest].magnitude().is_below(amounts[index].magnitude()) { largest = index }
  }

  largest
}

// A neighbor can show that an amount is more precise than it looks. The 100 in "100 ± 0.5" is as
// precise as its tolerance. The 300 in "299–300" is as precise as the range is wide, which also
// keeps the rounded ends from meeting or crossing.
fn step_limit(amount: Amount, sense: Sense, neighbor: Amount, neighbor_sense: Sense) -> Ratio? {
  (own, other) = (amount.term.numeral, neighbor.term.numeral)
  if neighbor.is_tolerance() {
    return restating.exactly(other.step, neighbor.mention.unit, amount.mention.unit, :change)
  }

  if sense != neighbor_sense { return none }
  restating.exactly(other.value(), neighbor.mention.unit, amount.mention.unit, sense)
    .distance_to(own.value())
}
