// Finds each number in a text, with the unit that follows it if there is one.

import ../units/unit_table { Mention, UnitTable }
import ./numeral { Numeral, read_numeral }
import ./prose

pub data Term {
  start: Size,
  end: Size,
  numeral: Numeral,
  // What stands between the number and its unit: a space, a hyphen or nothing.
  joint: Str = "",
  mention: Mention? = none,
}

pub fn find_terms(text: Str, units: UnitTable) -> List<Term> {
  var terms = List<Term>(), at = 0
  while at < text.size {
    follows_term = terms.last()?.end == at
    if read_term(text, at, follows_term, units) is some(term) {
      at = term.end
      terms.push(term)
    } else {
      at = max(at + 1, text.bytes.skip(at, numeral.digit_set))
    }
  }

  terms
}

fn read_term(text: Str, start: Size, follows_term: Bool, units: UnitTable) -> Term? {
  number = try read_numeral(try text.slice(start, text.size))

  // The dash in "5-10" or "F-16" isn't a minus sign.
  if number.sign != ""
      and (follows_term or not prose.ends_with_opening(text[..start].trim_suffix("/"))) {
    return none
  }

  end = start + number.size()
  rest = text[end..].strip_prefix("-") else prose.skip_space(text[end..])
  mention = units.read_unit(rest) else return Term { start, end, numeral: number }
  joint = text[end..text.size - rest.size]
  Term { start, end: end + joint.size + mention.text.size, numeral: number, joint, mention }
}
