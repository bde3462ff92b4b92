// Decides what becomes of each measurement in a sentence.

import ./context/ambiguity
import ./context/existing_conversions
import ./context/fragments
import ./context/hints
import ./context/temperature
import ./context/temperature_lists
import ./conversion
import ./parted_ranges
import ./reading/measurement { Measurement, find_measurements }
import ./units/unit_table { System, UnitTable }
import ./writing/wording

// The measurement is `text[start..end]`, counted in bytes.
pub data Finding { start: Size, end: Size, outcome: Outcome }

pub type Outcome =
  | converted(Text)
  | already_in_system
  // It has a conversion beside it, or it is one.
  | already_converted
  // Nothing nearby shows that a word such as "in" is a unit.
  | may_be_prose
  // It can be read in two ways that would convert differently.
  | unclear
  // The target system has no unit of this quantity.
  | no_target_unit
  // Converting its sentence would change how that's read, so a second run would change it again.
  | unstable

pub fn has_conversion(findings: [Finding]) -> Bool {
  findings.any(found => found.outcome is :converted(_))
}

// Nothing is converted that has a conversion, may be prose, is part of a longer number or has a
// refusal. Nor is a small temperature with a hint, unless it's a change, or its phrase holds one.
spec fn is_allowed(finding: Finding, found: Measurement, is_paired: Bool, is_hinted: Bool) -> Bool {
  if finding.start != found.start() or finding.end != found.end() { return false }
  if finding.outcome is not :converted(_) { return true }
  if found.amounts.any(amount => amount.term.numeral.is_partial) { return false }
  if found.refusal is not none { return false }
  not is_paired and not ambiguity.may_be_prose(found) and (not is_hinted or holds_change(found))
}

spec fn holds_change(found: Measurement) -> Bool {
  temperature.senses(found) is some(senses) and senses.has(:change)
}

pub fn find_all(text: Str, units: UnitTable, system: System) -> List<Finding> {
  claim if find_measurements(text, units) returns all
      and existing_conversions.mark_pairs(all) returns pairs {
    result.size == all.size and every index in 0..all.size {
      is_allowed(result[index], all[index], pairs[index], hints.is_hinted(all, pairs, index))
    }
  }

  decide_all(text, find_measurements(text, units), units, system)
}

// This is for a caller that needs the text's measurements too, since they're slow to read.
pub fn decide_all(
  text: Str,
  measurements: [Measurement],
  units: UnitTable,
  system: System,
) -> List<Finding> {
  claim if existing_conversions.mark_pairs(measurements) returns pairs {
    result.size == measurements.size and every index in 0..measurements.size {
      is_allowed(
        result[index],
        measurements[index],
        pairs[index],
        hints.is_hinted(measurements, pairs, index),
      )
    }
  }

  var findings = List<Finding>()
  is_paired = existing_conversions.mark_pairs(measurements)
  is_hinted = hints.mark_hinted(measurements, is_paired)
  is_listed_with_change = temperature_lists.mark_mixed(measurements)
  for index, found in measurements {
    invariant findings.size == index and every done in 0..index {
      is_allowed(findings[done], measurements[done], is_paired[done], is_hinted[done])
    }

    outcome = if is_paired[index] {
      Outcome.already_converted
    } else {
      decide(found, is_hinted[index] or is_listed_with_change[index], units, system)
    }

    findings.push(Finding { start: found.start(), end: found.end(), outcome })
  }

  parted_ranges.align(text, measurements, edit findings, units, system)
  findings
}

fn decide(found: Measurement, may_be_change: Bool, units: UnitTable, system: System) -> Outcome {
  claim (result == :may_be_prose) == ambiguity.may_be_prose(found)
  claim if found.is_partial() { result is not :converted(_) }
  claim if found.refusal is not none and not ambiguity.may_be_prose(found) {
    result == if found.is_in(system) { Outcome.already_in_system } else { Outcome.unclear }
  }

  // A temperature that may be a change is reported, unless there's another reason to leave it
  // alone.
  claim if may_be_change and not holds_change(found) {
    result is :unclear | :may_be_prose | :no_target_unit
      or (result == :already_in_system and found.is_in(system))
  }

  if ambiguity.may_be_prose(found) { return :may_be_prose }
  if found.is_in(system) { return :already_in_system }
  if found.is_partial() or found.refusal is not none { return :unclear }
  if fragments.may_be_misread(found) { return :unclear }
  senses = temperature.senses(found) else return :unclear
  converted = conversion.convert(found.amounts, senses, units, system) else return :no_target_unit
  if may_be_change and not senses.has(:change) { return :unclear }
  :converted(wording.write(found, converted))
}
