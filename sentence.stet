// Converts one sentence, in such a way that a second run has nothing to do.

import ./finding { Finding }
import ./reading/splitting
import ./units/unit_table { System, UnitTable }
import ./writing/placing { Placement }

pub fn convert(sentence: Str, units: UnitTable, system: System, placement: Placement) -> Text {
  placing.apply(sentence, find(sentence, units, system), placement)
}

pub proof fn second_run_changes_nothing(
  sentence: Str,
  units: UnitTable,
  system: System,
  first: Placement,
  second: Placement,
) {
  claim if convert(sentence, units, system, first) returns once {
    if convert(once, units, system, second) returns twice { twice == once }
  }
}

// A result can join up with its neighbors, as "3 m, 4 in" would give the compound "10 ft, 4 in". So
// this rehearses the second run, and withdraws the conversions if that would find any more.
pub fn find(sentence: Str, units: UnitTable, system: System) -> List<Finding> {
  claim if finding.has_conversion(result) {
    has_work(sentence, units, system)
      and not has_work(placing.apply(sentence, result, :parentheses), units, system)
      and not has_work(placing.apply(sentence, result, :replace), units, system)
  }

  // So the rules on what's converted still hold.
  claim if finding.find_all(sentence, units, system) returns all {
    result == all or not finding.has_conversion(result)
  }

  findings = finding.find_all(sentence, units, system)
  if not finding.has_conversion(findings) { return findings }
  if is_final(placing.apply(sentence, findings, :parentheses), units, system)
      and is_final(placing.apply(sentence, findings, :replace), units, system) {
    return findings
  }

  findings.map(found => if found.outcome is :converted(_) {
    Finding { ..found, outcome: :unstable }
  } else {
    found
  })
}

fn is_final(sentence: Str, units: UnitTable, system: System) -> Bool {
  splitting.first_sentence(sentence, units).size == sentence.size
    and not has_work(sentence, units, system)
}

fn has_work(sentence: Str, units: UnitTable, system: System) -> Bool {
  finding.has_conversion(finding.find_all(sentence, units, system))
}
