// Converts one sentence, in such a way that a second run has nothing to do.

import ./finding { Finding }
import ./reading/splitting { can_stand_in, is_text }
import ./units/unit_table { System, UnitTable }
import ./writing/placing { Placement }

// A run leaves this sentence as it is.
pub spec fn is_done(sentence: [u8], units: UnitTable, system: System) -> Bool {
  opaque

  is_text(sentence)
    and not (has_work(sentence, units, system)
      and finding.has_conversion(find(sentence, units, system)))
}

pub fn convert(sentence: Str, units: UnitTable, system: System, placement: Placement) -> Text {
  claim is_done(result, units, system)
  claim if is_done(sentence, units, system) { result == sentence }
  claim result == sentence or can_stand_in(result, sentence, units)

  placing.apply(sentence, find(sentence, units, system), placement)
}

// A result can join up with its neighbors, as "3 m, 4 in" would give the compound "10 ft, 4 in". So
// this rehearses the second run, and withdraws the conversions if that would find any more, or
// would split the text into other sentences.
pub fn find(sentence: Str, units: UnitTable, system: System) -> List<Finding> {
  claim if finding.has_conversion(result) {
    has_work(sentence, units, system)
      and not has_work(placing.apply(sentence, result, :parentheses), units, system)
      and not has_work(placing.apply(sentence, result, :replace), units, system)
  }

  claim if finding.has_conversion(result) {
    can_stand_in(placing.apply(sentence, result, :parentheses), sentence, units)
      and can_stand_in(placing.apply(sentence, result, :replace), sentence, units)
  }

  // So the rules on what's converted still hold.
  claim if finding.find_all(sentence, units, system) returns all {
    result == all or not finding.has_conversion(result)
  }

  claim if finding.find_all(sentence, units, system) returns all {
    if finding.has_conversion(all) and not is_stable(sentence, all, units, system) {
      result == withdrawn(all)
    } else {
      result == all
    }
  }

  findings = finding.find_all(sentence, units, system)
  if not finding.has_conversion(findings) { return findings }
  if is_stable(sentence, findings, units, system) { findings } else { withdrawn(findings) }
}

pub fn is_stable(sentence: Str, findings: [Finding], units: UnitTable, system: System) -> Bool {
  is_final(placing.apply(sentence, findings, :parentheses), sentence, units, system)
    and is_final(placing.apply(sentence, findings, :replace), sentence, units, system)
}

pub fn withdrawn(findings: [Finding]) -> List<Finding> {
  claim not finding.has_conversion(result)

  findings.map(found => if found.outcome is :converted(_) {
    Finding { ..found, outcome: :unstable }
  } else {
    found
  })
}

pub fn is_final(converted: Str, original: Str, units: UnitTable, system: System) -> Bool {
  splitting.keeps_its_place(converted, original, units) and not has_work(converted, units, system)
}

fn has_work(sentence: Str, units: UnitTable, system: System) -> Bool {
  finding.has_conversion(finding.find_all(sentence, units, system))
}
