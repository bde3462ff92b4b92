// Tells a unit from ordinary prose that's spelled the same, as in "1 in 5" and "paid 20 pounds".

import ../reading/measurement { Amount, Measurement }
import ../reading/prose
import ../units/standard_cues

pub fn may_be_prose(found: Measurement) -> Bool {
  if is_proper_name(found.last()) or is_relay(found) or is_in_address(found) { return true }
  if may_be_anatomy(found) { return true }
  found.last().term.needs_context() and not is_supported(found)
}

// As in "one foot in the door", but not "two feet of snow".
fn may_be_anatomy(found: Measurement) -> Bool {
  [amount] = found.amounts else return false
  own = amount.term
  if not own.numeral.is_spelled { return false }
  phrase = (own.numeral.digits.lower_ascii(), amount.mention.text.lower_ascii())
  phrase is ("one", "foot") | ("two", "feet")
    and own.numeral.size() == own.numeral.digits.size
    and own.numeral.is_whole()
    and own.joint != "-"
    and own.last_part is none
    and not found.is_counted
    and not prose.words_after(found.after, 1).any(word => standard_cues.inch.cues_after.has(word))
}

fn is_in_address(found: Measurement) -> Bool {
  (_, rest) = found.before.cut_last_text("://")
  rest is some(address) and not address.bytes.any(byte => byte.is_space())
}

// The "4 x 100 m relay" is a race, and not an area.
fn is_relay(found: Measurement) -> Bool {
  found.last().link == :times and prose.words_after(found.after, 2).has("relay")
}

// "8 Mile Road" is a name. A heading would say "8 Miles" or "8-Mile".
fn is_proper_name(amount: Amount) -> Bool {
  amount.is_singular_for_many() and amount.mention.text[0] is 'A'..='Z' and amount.term.joint != "-"
}

fn is_supported(found: Measurement) -> Bool {
  last = found.last()
  ambiguity = last.mention.unit.row.ambiguity
  before = prose.words_before(found.before, 4)
  after = prose.words_after(found.after, 4)
  if (before + after).any(word => ambiguity.against.has(word)) or closes_quotation(found) {
    return false
  }

  if last.term.has_period { return true }

  // It describes a noun, as in "a 10-pound turkey" and "a 9 in pan".
  first = found.amounts[0].term
  has_determiner = (first.numeral.has_article() and not first.is_article)
    or (before.first() is some(previous) and prose.determiners.has(previous))
  if has_determiner and after.first() is some(noun) {
    if ambiguity.things.has(noun) { return true }

    // A letter after a hyphen is a code, as in "a 4-F classification".
    if last.term.joint == "-" and not found.after.starts_with("-") and not found.is_temperature() {
      return true
    }
  }

  has_cue_before = before.any(word => ambiguity.cues_before.has(word)) or has_telling_form(found)
  has_cue_after = after.first() is some(next) and ambiguity.cues_after.has(next)
  if last.mention.text != "in" { return has_cue_before or has_cue_after }

  // "In" is a preposition if anything could be its object, as in "ranked 5 in high school".
  if has_cue_after and prose.next_word(found.after) is some((cue, rest)) {
    return cue == "of" or ends_phrase(rest)
  }

  has_cue_before and ends_phrase(found.after)
}

// Dimensions and counts are cues, and so is an earlier unit that needs no context.
fn has_telling_form(found: Measurement) -> Bool {
  found.is_counted
    or found.amounts.any(
      amount => amount.link == :times
        or (amount.term.mention is not none and not amount.term.needs_context())
    )
}

const phrase_starters =
  prose.word_set("and or but by with at in on for from to when while so that which")

fn ends_phrase(text: Str) -> Bool {
  if prose.next_word(text) is some((word, _)) { return phrase_starters.has(word) }

  // If there's only a space, then another measurement comes next.
  next = prose.first_char(prose.skip_space(text)) else return text == "" or text.has('\n')
  next is '.' | ',' | ';' | ':' | '!' | '?' | ')' | ']' | '—' | '|' | '\r' | '\n'
}

// The mark in `a "Top 10" high` isn't inches.
fn closes_quotation(found: Measurement) -> Bool {
  closing = found.last().mention.text
  match closing {
    "\"" | "'" | "′′" => is_opened(found, closing, closing)
    "”" => is_opened(found, "“", closing)
    "’" => is_opened(found, "‘", closing)
    "''" => is_opened(found, closing, closing) or is_opened(found, "``", closing)
    "’’" => is_opened(found, closing, closing) or is_opened(found, "‘‘", closing)
    else => false
  }
}

fn is_opened(found: Measurement, opening: Str, closing: Str) -> Bool {
  (outside, quoted) = found.before.cut_last_text(opening)
  follows_measurement = outside == "" and found.before.size < found.start()
  quoted is some(text)
    and not follows_measurement
    and prose.ends_with_opening(outside)
    and not text.contains(closing)
}
