// Converts each measurement only at its first mention.
//
// What's remembered of a sentence is read from its converted text. A second run reads that same
// text, so it remembers the same, and leaves the same repeats.

part proofs/first_mentions

import ./finding { Finding, Outcome, has_conversion }
import ./passage { last_sentence }
import ./phrases { Phrase, Span, Wording }
import ./reading/measurement { find_measurements }
import ./reading/splitting { can_stand_in, first_end, has_pause, is_break, is_first_end, is_text }
import ./sentence
import ./units/unit_table { System, UnitTable }
import ./writing/placing

// The measurement is `text[start..end]`, counted in bytes.
pub data FirstMentionFinding { start: Size, end: Size, outcome: FirstMentionOutcome }

// These are the cases of `Outcome`, and one more. Adding it there would break a caller's `match`.
pub type FirstMentionOutcome =
  | converted(Text)
  // An earlier measurement is written the same, and has the same conversion.
  | repeat
  | already_in_system
  | already_converted
  | may_be_prose
  | unclear
  | no_target_unit
  | unstable

pub fn convert(text: Str, units: UnitTable, system: System) -> Text {
  claim is_settled(result, Set(), units, system)
  claim if is_settled(text, Set(), units, system) { result == text }

  var out = "", rest = text, seen = Set<Wording>()
  while rest != "" {
    invariant is_settled(out, Set(), units, system)
    invariant identical(seen, seen_after_all(out, Set(), units, system))
    invariant out == "" or rest == "" or is_break(last_sentence(out, units), rest, units)
    invariant if is_settled(text, Set(), units, system) {
      out.bytes + rest.bytes == text.bytes and is_settled(rest, seen, units, system)
    }

    next = splitting.first_sentence(rest, units)
    planned = plan(next, seen, units, system)
    prove next.bytes == rest.bytes[..next.size] and first_end(rest, units) == next.size
    proof splitting.first_stands_alone(last_sentence(out, units), rest, next.size, units)
    proof stays_settled(out, planned.output.text, Set(), units, system)
    out.add(planned.output.text)
    seen = remember(seen, planned.output.phrases)
    rest = rest[next.size..]
  }

  out
}

pub fn find(text: Str, units: UnitTable, system: System) -> List<FirstMentionFinding> {
  var findings = List<FirstMentionFinding>(), at = 0, seen = Set<Wording>()
  while at < text.size {
    next = splitting.first_sentence(text[at..], units)
    planned = plan(next, seen, units, system)
    for index, found in planned.findings {
      outcome = reported(found.outcome, planned.is_repeat[index])
      findings.push(FirstMentionFinding { start: at + found.start, end: at + found.end, outcome })
    }

    seen = remember(seen, planned.output.phrases)
    at += next.size
  }

  findings
}

fn reported(outcome: Outcome, is_repeat: Bool) -> FirstMentionOutcome {
  match outcome {
    :converted(conversion) => if is_repeat { :repeat } else { :converted(conversion) }
    :already_in_system => :already_in_system
    :already_converted => :already_converted
    :may_be_prose => :may_be_prose
    :unclear => :unclear
    :no_target_unit => :no_target_unit
    :unstable => :unstable
  }
}

// A sentence, and what's found in it before any second run is rehearsed.
data Reading { text: Text, findings: List<Finding>, outline: Outline, phrases: List<Phrase> }

// A sentence that's stripped of its conversions, and where its phrases are.
data Outline { text: Text, spans: List<Span> }

// Converting a sentence doesn't change its outline, so passing that as `known` saves reading it
// again.
fn read_sentence(
  text: Str,
  units: UnitTable,
  system: System,
  known: read Outline? = none,
) -> Reading {
  proved require if known is some(outline) { known_spans(outline.text, units) == outline.spans }
  claim result.text == text and result.findings == finding.find_all(text, units, system)
  claim known_spans(result.outline.text, units) == result.outline.spans
  claim read_afresh(text, units, system) == result

  found = find_measurements(text, units)
  findings = finding.decide_all(text, found, units, system)
  stripped = phrases.strip(text, found, findings, units, system)
  spans = if known is some(outline) and outline.text == stripped.text {
    outline.spans
  } else if stripped.text == text {
    phrases.find_spans(text, found)
  } else {
    spans_of(stripped.text, units)
  }

  Reading {
    text,
    findings,
    phrases: stripped.phrases(spans),
    outline: Outline { text: stripped.text, spans },
  }
}

fn spans_of(text: Str, units: UnitTable) -> List<Span> {
  phrases.find_spans(text, find_measurements(text, units))
}

// A sentence's usual findings, which of them are repeats, and what it becomes.
data Plan { findings: List<Finding>, is_repeat: List<Bool>, output: Reading }

fn Plan.as_usual(take findings: List<Finding>, take output: Reading) -> Plan {
  Plan { is_repeat: List.filled(findings.size, false), findings, output }
}

fn plan(text: Str, seen: Set<Wording>, units: UnitTable, system: System) -> Plan {
  // So a first mention gets the conversion that it would anyway.
  claim if sentence.find(text, units, system) returns usual { result.findings == usual }

  claim read_afresh(result.output.text, units, system) == result.output
  claim is_done(result.output.text, seen, units, system)
  claim if is_done(text, seen, units, system) { result.output.text == text }
  claim result.output.text == text or can_stand_in(result.output.text, text, units)

  input = read_sentence(text, units, system)
  if not has_conversion(input.findings) { return Plan.as_usual(input.findings, input) }

  // This is `sentence.is_stable`, but calling that would mean reading the converted text twice.
  full =
    read_sentence(placing.apply(text, input.findings, :parentheses), units, system, input.outline)
  is_stable = splitting.keeps_its_place(full.text, text, units)
    and not has_conversion(full.findings)
    and sentence.is_final(placing.apply(text, input.findings, :replace), text, units, system)
  prove is_stable == sentence.is_stable(text, input.findings, units, system)
  if not is_stable {
    return Plan.as_usual(sentence.withdrawn(input.findings), input)
  }

  is_repeat = mark_repeats(input, seen)
  firsts = without_repeats(input.findings, is_repeat)
  if firsts == input.findings { return Plan.as_usual(input.findings, full) }
  if not has_conversion(firsts) {
    return Plan { findings: input.findings, is_repeat, output: input }
  }

  // A sentence may be read differently with only some of its conversions. Then it gets them all.
  partial = read_sentence(placing.apply(text, firsts, :parentheses), units, system, input.outline)
  if has_first_mention(partial, seen) or not splitting.keeps_its_place(partial.text, text, units) {
    return Plan.as_usual(input.findings, full)
  }

  Plan { findings: input.findings, is_repeat, output: partial }
}

fn has_first_mention(reading: Reading, seen: Set<Wording>) -> Bool {
  has_conversion(without_repeats(reading.findings, mark_repeats(reading, seen)))
}

// Marks each finding whose phrase has been seen, or comes earlier in its own sentence.
fn mark_repeats(reading: Reading, seen: Set<Wording>) -> List<Bool> {
  var is_repeat = List.filled(reading.findings.size, false), earlier = Set<Wording>()
  for phrase in reading.phrases {
    if seen.has(phrase.usual) or earlier.has(phrase.usual) {
      for index in phrase.pending { is_repeat[index] = true }
    }

    earlier.add(phrase.written)
    earlier.add(phrase.usual)
  }

  is_repeat
}

fn without_repeats(findings: [Finding], is_repeat: [Bool]) -> List<Finding> {
  var kept = List<Finding>()
  for index, found in findings {
    if not is_repeat[index] { kept.push(found) }
  }

  kept
}

// Adds the phrases whose conversions the reader has been given.
fn remember(take seen: Set<Wording>, found: [Phrase]) -> Set<Wording> {
  for phrase in found {
    if not phrase.pending.is_empty() { continue }
    seen.add(phrase.written)
    seen.add(phrase.usual)
  }

  seen
}
