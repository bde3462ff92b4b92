// Shows that a second run remembers what the first did, and so has nothing to convert.

part of first_mentions

// This is `read_sentence` without its shortcuts. It and the next two return optionals, so that a
// proof needn't show that they return.
fn read_afresh(text: Str, units: UnitTable, system: System) -> Reading? {
  found = find_measurements(text, units)
  findings = finding.decide_all(text, found, units, system)
  stripped = phrases.strip(text, found, findings, units, system)
  outline = Outline { text: stripped.text, spans: try known_spans(stripped.text, units) }
  Reading { text, findings, phrases: stripped.phrases(outline.spans), outline }
}

fn known_spans(text: Str, units: UnitTable) -> List<Span>? { spans_of(text, units) }

fn remembered(seen: Set<Wording>, found: [Phrase]) -> Set<Wording>? { remember(seen, found) }

// A run that has seen these leaves this sentence as it is.
spec fn is_done(text: [u8], seen: Set<Wording>, units: UnitTable, system: System) -> Bool {
  opaque

  is_text(text)
    and read_afresh(text, units, system) is some(reading)
    and not (has_conversion(reading.findings)
      and sentence.is_stable(text, reading.findings, units, system)
      and has_first_mention(reading, seen))
}

spec fn seen_after(
  text: [u8],
  seen: Set<Wording>,
  units: UnitTable,
  system: System,
) -> Set<Wording> {
  opaque

  if is_text(text) and read_afresh(text, units, system) is some(reading) {
    remembered(seen, reading.phrases) else seen
  } else {
    seen
  }
}

spec fn seen_after_all(
  text: [u8],
  seen: Set<Wording>,
  units: UnitTable,
  system: System,
) -> Set<Wording> {
  decreases text.size

  if text.size == 0 { return seen }
  end = first_end(text, units)
  seen_after_all(text[end..], seen_after(text[..end], seen, units, system), units, system)
}

// A run that has seen these leaves each of the text's sentences as it is.
pub spec fn is_settled(text: [u8], seen: Set<Wording>, units: UnitTable, system: System) -> Bool {
  decreases text.size

  if text.size == 0 { return true }
  end = first_end(text, units)
  is_done(text[..end], seen, units, system)
    and is_settled(text[end..], seen_after(text[..end], seen, units, system), units, system)
}

proof fn stays_settled(
  text: [u8],
  added: [u8],
  seen: Set<Wording>,
  units: UnitTable,
  system: System,
) {
  spec last_seen = seen_after_all(text, seen, units, system)

  require is_settled(text, seen, units, system)
  require is_first_end(added, added.size, units) and is_done(added, last_seen, units, system)
  require text.size == 0 or is_break(last_sentence(text, units), added, units)
  decreases text.size

  claim is_settled(text + added, seen, units, system)
    and last_sentence(text + added, units) == added
  claim identical(
    seen_after_all(text + added, seen, units, system),
    seen_after(added, last_seen, units, system),
  )
  claim text.size == 0 or has_pause(text)

  if text.size > 0 {
    spec end = first_end(text, units)
    stays_settled(text[end..], added, seen_after(text[..end], seen, units, system), units, system)
    splitting.first_end_stays(text, added, end, units)
  }
}
