// Converts one sentence, in such a way that a second run has nothing to do.

import unicode
import ./finding { Finding }
import ./reading/numeral
import ./units/unit_table { System, UnitTable }
import ./writing/placing { Placement }

// Returns the first sentence of a text, with the space that follows it.
pub fn first_of(text: Str, units: UnitTable) -> Str {
  claim text == "" or result.size > 0

  for at in 1..text.size {
    if text[at].is_space() or not text[at - 1].is_space() { continue }
    words = text[..at].trim_end()
    ends_paragraph = text[words.size..at].count("\n") > 1
    has_stop = words.bytes is [.., '.' | '!' | '?']
      and text[at] is 'A'..='Z'
      and not ends_with_abbreviation(words, units)

    // The capital of "Minus 5°C" may not outlast its conversion.
    if ends_paragraph or (has_stop and numeral.read_numeral(text[at..]) is none) {
      return text[..at]
    }
  }

  text
}

// A hint of a change has to reach past the periods in "the U.S. Midwest" and "Dr. James E. Hansen".
// A unit isn't counted, since its conversion would move the end of the sentence.
fn ends_with_abbreviation(text: Str, units: UnitTable) -> Bool {
  stem = text.strip_suffix(".") else return false
  (head, word) = unicode.split_suffix_where(stem, unicode.is_letter)
  is_initial = word.bytes is ['A'..='Z']
  is_title = word is "Dr" | "Mr" | "Mrs" | "Ms" | "Prof" | "Gov" | "Sen" | "St" | "Mt" | "vs"
  if not (is_initial or is_title) or units.ends_longer_spelling(stem, word.size) { return false }
  (is_initial and head.ends_with(".")) or units.read_unit(word) is none
}

pub fn convert(sentence: Str, units: UnitTable, system: System, placement: Placement) -> Text {
  placing.apply(sentence, find(sentence, units, system), placement)
}

pub proof fn second_run_changes_nothing(
  sentence: Str,
  units: UnitTable,
  system: System,
  first: Placement,
  second: Placement,
) {
  claim if convert(sentence, units, system, first) returns once {
    if convert(once, units, system, second) returns twice { twice == once }
  }
}

// A result can join up with its neighbors, as "3 m, 4 in" would give the compound "10 ft, 4 in". So
// this rehearses the second run, and withdraws the conversions if that would find any more.
pub fn find(sentence: Str, units: UnitTable, system: System) -> List<Finding> {
  claim if finding.has_conversion(result) {
    has_work(sentence, units, system)
      and not has_work(placing.apply(sentence, result, :parentheses), units, system)
      and not has_work(placing.apply(sentence, result, :replace), units, system)
  }

  // So the rules on what's converted still hold.
  claim if finding.find_all(sentence, units, system) returns all {
    result == all or not finding.has_conversion(result)
  }

  findings = finding.find_all(sentence, units, system)
  if not finding.has_conversion(findings) { return findings }
  if is_final(placing.apply(sentence, findings, :parentheses), units, system)
      and is_final(placing.apply(sentence, findings, :replace), units, system) {
    return findings
  }

  findings.map(found => if found.outcome is :converted(_) {
    Finding { ..found, outcome: :unstable }
  } else {
    found
  })
}

fn is_final(sentence: Str, units: UnitTable, system: System) -> Bool {
  first_of(sentence, units).size == sentence.size and not has_work(sentence, units, system)
}

fn has_work(sentence: Str, units: UnitTable, system: System) -> Bool {
  finding.has_conversion(finding.find_all(sentence, units, system))
}
