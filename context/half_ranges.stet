// Recognizes one end of a range whose other end shares its unit but wasn't read, as in "a dozen to
// 20 miles" or "from 5 miles to 10". A new unit would change the meaning of that end.

import unicode
import ../numbers/ratio { Ratio }
import ../reading/joining { link_words, loose_words }
import ../reading/link
import ../reading/measurement { Measurement }
import ../reading/non_amounts
import ../reading/numeral { number_words, read_numeral }
import ../reading/prose
import ../reading/spelled

pub fn is_half_of_range(found: Measurement) -> Bool {
  // "And a 5 lb bag" starts a phrase of its own.
  may_be_second = prose.words_before(found.before, 1) is not ["a" | "at"]
  precedes_bare_end(found)
    or (may_be_second and (follows_end_in_words(found) or follows_bare_end(found)))
}

fn follows_end_in_words(found: Measurement) -> Bool {
  before = prose.words_before(found.before, 8)
  at = before.first_items(6).find_where(word => not loose_words.has(word)) else return false
  if before[..at] is not [.., "to" | "or" | "and" | "by"] { return false }
  if before[at..] is ["dozen" | "half", ..] | ["hundred" | "thousand"] { return true }
  earlier = before[at + 1..]
  is_period = earlier is [word, ..] and non_amounts.leads_to_period(word)
  if spelled.bottom_named(before[at]) is none or is_period { return false }

  // A larger amount is where a fraction led, as in "fell by a third to 40 tons".
  if not Ratio(2).is_below(found.amounts[0].term.numeral.magnitude) { return true }

  // But not in "two and a quarter to just over 5 miles".
  (earlier is ["a" | "an", "and", ..] or (earlier is [top, ..] and number_words.has(top)))
    and link.read_link(joining.split_loose_gap(found.before).1) is none
}

// As in "5 to just over 10 miles", "~5–~10 miles" and "5 -10 miles".
fn follows_bare_end(found: Measurement) -> Bool {
  (head, gap) = joining.split_loose_gap(found.before)
  (earlier, digits) = if prose.last_word(head) == "" {
    unicode.split_suffix_where(head, unicode.is_digit)
  } else {
    spelled.split_last(head)
  }

  if digits == "" or non_amounts.cannot_start_range(head, digits, gap) { return false }

  // The word in "2 million" isn't a number of its own.
  if spelled.power_named(digits.lower_ascii()) is not none and prose.ends_with_digits(earlier) {
    return false
  }

  // A number before a plain link has already been judged to count something else.
  if link.read_link(gap) is not none { return false }
  joining.may_join_loosely(gap, found.amounts[0].term.numeral.sign)
}

// Returns where the first number starts, if only the words of a link may come before it.
fn start_of_number(text: Str) -> Size? {
  var rest = text
  loop {
    rest = unicode.split_prefix_where(
      rest,
      char => not (unicode.is_letter(char) or unicode.is_digit(char)),
    ).1
    if prose.starts_with_digit(rest) or spelled.read(rest) is not none {
      return text.size - rest.size
    }

    (word, later) = prose.split_word(rest)
    if not link_words.has(word) { return none }
    rest = later
  }
}

// As in "100 mm ± 2", "10 ft x 12." and "from 5 miles to 10 a day".
fn precedes_bare_end(found: Measurement) -> Bool {
  at = start_of_number(found.after) else return false
  joint = link.read_link(found.after[..at]) else return false
  end = read_numeral(found.after[at..]) else return false
  rest = found.after[at + end.size()..].trim_prefix("°")
  lead = prose.words_before(found.before, 3).filter(word => not prose.hedges.has(word))
  is_alone = prose.is_at_pause(rest) and not end.looks_like_year()
  is_single = found.amounts.size == 1
  match joint {
    :tolerance =>
      not rest.trim_start().starts_with("%") and prose.words_after(rest, 1) is not ["percent"]
    :to => is_alone or (is_single and lead is ["from", ..])
    :both => is_single and lead is ["between", ..]
    :either => is_alone
    :dash => is_alone and not found.after[..at].has(' ')
    // "Cut the 10 miles by half" has no second dimension.
    :times =>
      is_alone and not spelled.lacks_top(end) and found.last().mention.unit.row.quantity == :length
    :comma => false
  }
}
