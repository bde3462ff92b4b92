// Recognizes an amount that's the total of a share, as in "300 out of 500 acres". The share counts
// the same unit, so converting the total alone would make it false.

import unicode
import ../numbers/ratio { Ratio }
import ./measurement { Amount }
import ./non_amounts
import ./prose
import ./spelled
import ./term { Term }

// `previous` is the last term before these amounts.
pub fn is_total(text: Str, previous: read Term?, amounts: [Amount]) -> Bool {
  [first, ..] = amounts else return false
  (head, is_after_in) = strip_link(text[..first.term.start]) else return false
  if not first.mention.unit.is_extent()
      or amounts.first_where(amount => amount.term.mention is not none)?.term.joint == "-" {
    return false
  }

  total = first.term.numeral.value()
  if strip_last_word(head, "dozen") is some(before) {
    return not total.is_below(count_of_dozens(before, previous).times(Ratio(12)))
  }

  share = previous else return false
  if not is_bare_number(head, share) { return false }

  number = share.numeral
  if number.has_fraction() and number.is_below_one() { return false }
  if is_after_in and number.scale == 0 and number.looks_like_year() { return false }

  // "Two point five" may be less than what was read of it, though "several hundred" can't be.
  (number.is_partial and not spelled.lacks_count(number)) or not total.is_below(number.value())
}

const determiners = prose.word_set("the every its their these those")

// Drops an ending such as "out of the" and the space around it, and says whether it was "in".
fn strip_link(text: Str) -> (Str, Bool)? {
  from text

  end = trim_gap(text)
  word = prose.last_word(end)
  rest = if determiners.has(word) { try strip_last_word(end, word) } else { end }
  if strip_last_word(rest, "in") is some(head) {
    // The "in" of "10in" is a unit.
    return if head.size + "in".size < rest.size { (head, true) } else { none }
  }

  head = try strip_last_word(rest, "of")
  (strip_last_word(head, "out") else head, false)
}

fn strip_last_word(text: Str, word: Str) -> Str? {
  from text

  if prose.last_word(text) == word { trim_gap(text[..text.size - word.size]) } else { none }
}

// Asterisks and underscores are Markdown's emphasis.
fn trim_gap(text: Str) -> Str {
  unicode.split_suffix_where(
    text,
    char => prose.is_space(char) or char is '\r' | '\n' | '*' | '_',
  ).0
}

// It's two in "two dozen", a half in "half a dozen" and one in "a dozen".
fn count_of_dozens(before: Str, previous: read Term?) -> Ratio {
  head = strip_last_word(before, "a") else before
  if previous is some(count) and is_bare_number(head, count) {
    count.numeral.value()
  } else {
    Ratio(1)
  }
}

// Says whether the text ends with this term's number, and that has no unit of its own.
fn is_bare_number(text: Str, own: Term) -> Bool {
  own.start + own.numeral.size() == text.size
    and own.last_part is none
    and not non_amounts.cannot_be_share(text, own)
}
