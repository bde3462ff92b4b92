// Finds where a sentence ends. That depends only on the sentence itself and on how the next one
// opens, so each can be converted without moving the ends of the others.

part proofs/splitting

import unicode
import ../units/unit_table { UnitTable }
import ./measurement { end_of_opening }

// A sentence that starts with `before` ends there if `after` comes next.
pub spec fn is_break(before: [u8], after: [u8], units: UnitTable) -> Bool {
  opaque

  starts_word(after)
    and (has_blank_line(before) or (has_full_stop(before, units) and opens(after, units)))
}

spec fn is_break_at(text: [u8], at: Int, units: UnitTable) -> Bool {
  opaque

  0 < at < text.size and is_break(text[..at], text[at..], units)
}

spec fn has_no_break(text: [u8], end: Int, units: UnitTable) -> Bool {
  every at in 1..min(end, text.size) { not is_break_at(text, at, units) }
}

// The first sentence of the text is `text[..end]`.
pub spec fn is_first_end(text: [u8], end: Int, units: UnitTable) -> Bool {
  0 < end <= text.size
    and has_no_break(text, end, units)
    and (end == text.size or is_break_at(text, end, units))
}

pub spec fn first_end(text: [u8], units: UnitTable) -> Int {
  opaque

  claim if text.size == 0 { result == 0 } else { is_first_end(text, result, units) }

  next_break(text, 1, units)
}

spec fn next_break(text: [u8], start: Int, units: UnitTable) -> Int {
  decreases max(text.size - start, 0)
  claim result == text.size or is_break_at(text, result, units)
  claim every at in start..result { not is_break_at(text, at, units) }

  if start >= text.size { return text.size }
  if is_break_at(text, start, units) { start } else { next_break(text, start + 1, units) }
}

// `new` is one sentence, and is still apart from any neighbors that `original` was apart from.
pub spec fn can_stand_in(new: [u8], original: [u8], units: UnitTable) -> Bool {
  is_first_end(new, new.size, units)
    and (starts_word(new) or not starts_word(original))
    and (opens(new, units) or not opens(original, units))
    and (has_blank_line(new) or not has_blank_line(original))
    and (has_full_stop(new, units) or not has_full_stop(original, units))
}

spec fn starts_word(text: [u8]) -> Bool { text.size > 0 and not text[0].is_space() }

spec fn end_of_words(text: [u8]) -> Int {
  opaque

  claim 0 <= result <= text.size and (result == 0 or not text[result - 1].is_space())
  claim every at in result..text.size { text[at].is_space() }

  if text.last() is some(byte) and byte.is_space() {
    end_of_words(text[..text.size - 1])
  } else {
    text.size
  }
}

// These are about the space at the end of a text, and what comes just before it.
pub spec fn has_pause(text: [u8]) -> Bool { has_blank_line(text) or has_stop(text) }

spec fn has_blank_line(text: [u8]) -> Bool {
  opaque

  text[end_of_words(text)..].count(byte => byte == '\n') > 1
}

spec fn has_stop(text: [u8]) -> Bool {
  opaque

  end = end_of_words(text)
  0 < end < text.size and text[end - 1] is '.' | '!' | '?'
}

spec fn has_full_stop(text: [u8], units: UnitTable) -> Bool {
  has_stop(text) and is_text(text) and last_abbreviation(text, units) is none
}

// The capital of "Minus 5°C" or "Five miles" may not outlast its conversion, so it doesn't open a
// sentence.
spec fn opens(text: [u8], units: UnitTable) -> Bool {
  opaque

  clause = text[..next_pause(text, 1)]
  text.get(0) is some('A'..='Z') and is_text(clause) and end_of_opening(clause, units) is none
}

spec fn is_pause_at(text: [u8], at: Int) -> Bool {
  0 < at < text.size and not text[at].is_space() and has_pause(text[..at])
}

spec fn next_pause(text: [u8], at: Int) -> Int {
  decreases max(text.size - at, 0)
  claim 0 <= result <= text.size

  if at >= text.size { return text.size }
  if is_pause_at(text, at) { at } else { next_pause(text, at + 1) }
}

// Code can only be given such bytes as a Str.
pub spec fn is_text(bytes: [u8]) -> Bool { bytes.size <= Size.max_items() and is_utf8(bytes) }

// Returns the first sentence of a text, with the space that follows it.
pub fn first_sentence(text: Str, units: UnitTable) -> Str {
  claim result.bytes.is_prefix_of(text)
  claim text == "" or is_first_end(text, result.size, units)

  for at in 1..text.size {
    // So the break that's found is the first.
    invariant has_no_break(text, at, units)

    if not follows_space(text, at) { continue }
    if ends_paragraph(text[..at])
        or (ends_sentence(text[..at], units) and opens_sentence(text[at..], units)) {
      return text[..at]
    }
  }

  text
}

pub fn keeps_its_place(new: Str, original: Str, units: UnitTable) -> Bool {
  claim result == can_stand_in(new, original, units)

  new != ""
    and first_sentence(new, units).size == new.size
    and (not new[0].is_space() or original == "" or original[0].is_space())
    and (opens_sentence(new, units) or not opens_sentence(original, units))
    and (ends_paragraph(new) or not ends_paragraph(original))
    and (ends_sentence(new, units) or not ends_sentence(original, units))
}

fn follows_space(text: Str, at: Size) -> Bool {
  require 0 < at < text.size
  claim result or not is_pause_at(text, at)

  text[at - 1].is_space() and not text[at].is_space()
}

fn ends_paragraph(text: Str) -> Bool {
  claim result == has_blank_line(text)

  text.bytes[text.trim_end().size..].count(byte => byte == '\n') > 1
}

fn ends_with_stop(text: Str) -> Bool {
  claim result == has_stop(text)

  words = text.trim_end()
  words.size < text.size and words.bytes is [.., '.' | '!' | '?']
}

fn ends_sentence(text: Str, units: UnitTable) -> Bool {
  claim result == has_full_stop(text, units)

  ends_with_stop(text) and last_abbreviation(text, units) is none
}

// Returns where the initial or title that ends the text starts. A hint of a change has to reach
// past the periods in "the U.S. Midwest" and "Dr. James E. Hansen". A unit isn't counted, since its
// conversion would move the end of the sentence.
//
// The spec functions call this and `end_of_opening`. Both return an optional and not a Bool,
// so that a proof needn't show that they return.
fn last_abbreviation(text: Str, units: UnitTable) -> Size? {
  stem = try text.trim_end().strip_suffix(".")
  (head, word) = unicode.split_suffix_where(stem, unicode.is_letter)
  is_initial = word.bytes is ['A'..='Z']
  is_title = word is "Dr" | "Mr" | "Mrs" | "Ms" | "Prof" | "Gov" | "Sen" | "St" | "Mt" | "vs"
  if not (is_initial or is_title) or units.ends_longer_spelling(stem, word.size) { return none }
  if (is_initial and head.ends_with(".")) or units.read_unit(word) is none {
    head.size
  } else {
    none
  }
}

fn opens_sentence(text: Str, units: UnitTable) -> Bool {
  claim result == opens(text, units)

  text.get(0) is some('A'..='Z') and end_of_opening(first_clause(text), units) is none
}

// Returns the text up to the first place where a sentence could end.
fn first_clause(text: Str) -> Str {
  claim result.bytes == text.bytes[..next_pause(text, 1)]

  for at in 1..text.size {
    if follows_space(text, at) and (ends_with_stop(text[..at]) or ends_paragraph(text[..at])) {
      return text[..at]
    }
  }

  text
}
