// Decides what becomes of each measurement in a sentence.

import ./context/ambiguity
import ./context/fragments
import ./context/hints
import ./context/repeats
import ./context/temperature
import ./conversion
import ./reading/measurement { Measurement, find_measurements }
import ./units/unit_table { System, UnitTable }
import ./writing/wording

// The measurement is `text[start..end]`, counted in bytes.
pub data Finding { start: Size, end: Size, outcome: Outcome }

pub type Outcome =
  | converted(Text)
  | already_in_system
  // It has a conversion beside it, or it is one.
  | already_converted
  // Nothing nearby shows that a word such as "in" is a unit.
  | may_be_prose
  // It can be read in two ways that would convert differently.
  | unclear
  // The target system has no unit of this quantity.
  | no_target_unit
  // Converting its sentence would change how that's read, so a second run would change it again.
  | unstable

pub fn has_conversion(findings: [Finding]) -> Bool {
  findings.any(found => found.outcome is :converted(_))
}

pub fn find_all(text: Str, units: UnitTable, system: System) -> List<Finding> {
  var findings = List<Finding>()
  measurements = find_measurements(text, units)
  is_paired = repeats.mark_pairs(measurements)
  may_be_change = hints.mark_doubtful(measurements, is_paired)
  for index, found in measurements {
    outcome = if is_paired[index] {
      Outcome.already_converted
    } else {
      decide(found, may_be_change[index], units, system)
    }

    findings.push(Finding { start: found.start(), end: found.end(), outcome })
  }

  findings
}

fn decide(found: Measurement, may_be_change: Bool, units: UnitTable, system: System) -> Outcome {
  if ambiguity.may_be_prose(found) { return :may_be_prose }
  if found.is_in(system) { return :already_in_system }

  if fragments.may_be_misread(found) { return :unclear }
  senses = temperature.senses(found) else return :unclear
  converted = conversion.convert(found.amounts, senses, units, system) else return :no_target_unit
  if may_be_change and not senses.has(:change) { return :unclear }
  :converted(wording.write(found, converted))
}
