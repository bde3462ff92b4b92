// Recognizes a list whose first numbers aren't linked to the rest, as in "75, 68 and 72°F". They
// may share its unit or count something else, so it can't be converted either way.

import unicode
import ./link
import ./measurement { Amount }
import ./prose
import ./term { Term, word_before }
import ./totals

// Returns how many of the last terms are in one list with the amounts that follow them.
pub fn count_unlinked(text: Str, terms: [Term], amounts: [Amount]) -> Size {
  is_temperature = amounts[0].mention.unit.row.quantity == :temperature
  var count = 0, next_start = amounts[0].term.start
  for index, own in reverse terms {
    if own.mention is not none or (own.has_bare_degrees() and not is_temperature) { break }
    is_listed = match link.read_link(text[own.end..next_start]) {
      some(:comma) => true
      some(:both | :either) => count == 0 and amounts.size == 1
      else => false
    }

    if not is_listed or is_no_amount(text, own, word_before(text, terms, index)) { break }
    count += 1
    next_start = own.start
  }

  // A range or a set of dimensions is one item.
  linked = 1 + amounts.count(amount => amount.link is some(:comma | :both | :either))
  if count + linked >= 3 { count } else { 0 }
}

// As in "day 3", "the third quarter", "no one", "$50" and "10:30".
fn is_no_amount(text: Str, own: Term, previous_word: Str) -> Bool {
  link.is_label(own, previous_word)
    or (own.numeral.is_spelled
      and own.numeral.has_fraction()
      and link.before_periods.has(previous_word))
    or link.is_pronoun(text[..own.end], "")
    or totals.is_price_or_code(text[..own.start], own)
    or ends_time_or_date(text[..own.start])
}

// Matches what comes before the last number of "10:30", "12/25/2020" or "2020-08-15".
fn ends_time_or_date(before: Str) -> Bool {
  (_, lead) = unicode.split_suffix_where(before, char => char is '0'..='9' | ':' | '/' | '-')
  prose.starts_with_digit(lead) and (lead.has(':') or lead.has('/') or lead.count("-") > 1)
}
