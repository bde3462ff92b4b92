// Converts a whole text a sentence at a time, so that a second run has nothing to do.

import ./reading/splitting { first_end, has_pause, is_break, is_first_end }
import ./sentence { is_done }
import ./units/unit_table { System, UnitTable }
import ./writing/placing { Placement }

pub fn convert(text: Str, units: UnitTable, system: System, placement: Placement) -> Text {
  claim is_settled(result, units, system)
  claim if is_settled(text, units, system) { result == text }

  var out = "", rest = text
  while rest != "" {
    // A second run would leave all that has been written so far.
    invariant is_settled(out, units, system)
    invariant out == "" or rest == "" or is_break(last_sentence(out, units), rest, units)
    invariant if is_settled(text, units, system) {
      out.bytes + rest.bytes == text.bytes and is_settled(rest, units, system)
    }

    next = splitting.first_sentence(rest, units)
    converted = sentence.convert(next, units, system, placement)
    proof splitting.first_stands_alone(last_sentence(out, units), rest, next.size, units)
    proof stays_settled(out, converted, units, system)
    out.add(converted)
    rest = rest[next.size..]
  }

  out
}

// A run leaves each of the text's sentences as it is.
pub spec fn is_settled(text: [u8], units: UnitTable, system: System) -> Bool {
  decreases text.size

  if text.size == 0 { return true }
  end = first_end(text, units)
  is_done(text[..end], units, system) and is_settled(text[end..], units, system)
}

pub spec fn last_sentence(text: [u8], units: UnitTable) -> [u8] {
  decreases text.size

  end = first_end(text, units)
  if end == text.size { text } else { last_sentence(text[end..], units) }
}

proof fn stays_settled(text: [u8], added: [u8], units: UnitTable, system: System) {
  require is_settled(text, units, system)
  require is_first_end(added, added.size, units) and is_done(added, units, system)
  require text.size == 0 or is_break(last_sentence(text, units), added, units)
  decreases text.size
  claim is_settled(text + added, units, system) and last_sentence(text + added, units) == added
  claim text.size == 0 or has_pause(text)

  if text.size > 0 {
    spec end = first_end(text, units)
    stays_settled(text[end..], added, units, system)
    splitting.first_end_stays(text, added, end, units)
  }
}
