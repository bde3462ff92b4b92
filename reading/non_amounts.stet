// Recognizes a number that's no amount: a date, a label, a count, a pronoun, a period, an age, a
// price, a code or a time of day. The words for dates are in dates.stet.
//
// Which of those matter depends on where the number stands, so each place that asks has a function
// here, which says how it differs. The checks for each kind of number follow them. A number that
// comes after a unit, as in "1 foot 3 days ago", is compound.stet's to judge.

import unicode
import ../numbers/ratio { Ratio }
import ./dates
import ./link { Link, read_link }
import ./numeral { number_words, read_numeral }
import ./prose { word_set }
import ./spelled
import ./term { Term, word_before }

// `left` has no unit, and a link joins it to `right`. Prices, codes and times aren't looked for,
// since a measurement that starts inside one is dropped whole. `previous_word` comes before `left`.
pub fn cannot_share_unit(
  text: Str,
  previous_word: Str,
  left: Term,
  right: Term,
  link: Link,
) -> Bool {
  (head, gap) = (text[..left.end], text[left.end..right.start])
  is_date_or_label(left, previous_word)
    or is_dashed_label(head, gap)
    or is_pronoun(head, gap)
    or is_proportion(link, left, right, previous_word)
    or (link == :both and leads_to_age(previous_word))
}

// A comma, "and" or "or" follows this number, so there's no dash to show a label such as "Room
// 101". It isn't taken for an age, since "it was 75, 68 and 72°F" is a list.
pub fn cannot_be_listed(text: Str, own: Term, previous_word: Str) -> Bool {
  is_date_or_label(own, previous_word)
    or (own.numeral.is_spelled and own.numeral.has_fraction() and leads_to_period(previous_word))
    or is_pronoun(text[..own.end], "")
    or is_price_or_code(text[..own.start], own)
    or ends_time_or_date(text[..own.start])
}

// `head` ends with `number`, and `gap` is too loose to be a link, as in "5 to just over 10 miles".
// This goes by the text, since there may be no term, as in "day 05". Such a gap is weak evidence of
// a range, so whatever looks like a year is taken for one.
pub fn cannot_start_range(head: Str, number: Str, gap: Str) -> Bool {
  if read_numeral(number)?.looks_like_year() == true { return true }
  before = head[..head.size - number.size]
  previous_word = prose.words_before(before, 1).first() else ""
  is_in_code = prose.last_char(before) is some(last) and (last == ':' or unicode.is_letter(last))
  is_in_code
    or labels.has(previous_word)
    or dates.is_day(before, number)
    or is_dashed_label(head, gap)
    or is_pronoun(head, gap)
    or (leads_to_age(previous_word) and prose.words(gap) is ["and", ..])
}

// Just a space parts this number from one in words, as in "on day two ten miles", "in the third
// quarter five tons" and "each one five miles long". No link follows it, so "one" is a pronoun
// after more words than elsewhere. A label can't be what's already part of a longer number.
pub fn cannot_start_longer_number(text: Str, own: Term) -> Bool {
  if own.date_part == :day { return true }
  words = prose.words_before(text[..own.start], 2)
  nearest = words.first() else return false
  if own.numeral.digits.equals_no_case_ascii("one")
      and nearest != "a"
      and words.any(word => before_pronouns.has(word)) {
    return true
  }

  if spelled.lacks_top(own.numeral) {
    leads_to_period(nearest)
  } else {
    not own.numeral.is_partial and labels.has(nearest)
  }
}

// `head` ends with this number, and "in" or "of" comes next. A day or a label may pass for a
// share, which only costs a conversion. totals.stet rules out a year, but only before "in".
pub fn cannot_be_share(head: Str, own: Term) -> Bool {
  is_pronoun(head, "") or is_price_or_code(head[..own.start], own)
}

// Says whether the text ends with a date or a label, and a dash that ties it to what's next, as in
// "Jan 3-4 inches". `terms` are those of the text. After any other number that's no amount, the
// dash makes a code such as "2020-08-15", which has no finding.
pub fn ends_with_tied_label(text: Str, terms: [Term]) -> Bool {
  (head, dash) = unicode.split_suffix_where(text, char => char is '-' | '‑' | '–' | '−')
  if dash == "" or prose.ends_with_opening(text) { return false }
  if terms.last() is some(last) and last.end == head.size {
    // A date counts even with a unit, as in "Jan 21st".
    if last.date_part is not none { return true }
    if last.mention is none and is_date_or_label(last, word_before(text, terms, terms.size - 1)) {
      return true
    }
  }

  // No term ends "Jan 3rd" or "day 05".
  (lead, digits) = unicode.split_suffix_where(head, unicode.is_digit)
  dates.ends_with_month_and_day(head)
    or (digits != "" and prose.words_before(lead, 1).any(word => labels.has(word)))
}

const repetitions = word_set("sprints repeats reps intervals laps")

// Says whether `left` is how many times a length is repeated, as in "10 x 100 m sprints".
pub fn is_count(text: Str, left: Term, right: Term) -> Bool {
  is_bare_whole(text[left.start..left.end])
    and right.mention?.unit.row.quantity == :length
    and prose.words_after(text[right.end..], 1).any(word => repetitions.has(word))
    and read_link(text[left.end..right.start]) == :times
}

// A number after one of these always names something.
const labels = word_set("""
  day week year age aged turned step stage lap round page chapter section figure table item
  number route highway exit level mark model
  """)

// As in "from 3 miles in 1990 to 5 miles" and "day 3 to 5 miles".
fn is_date_or_label(own: Term, previous_word: Str) -> Bool {
  dates.is_bare_date(own, previous_word) or labels.has(previous_word)
}

// A size may follow these too, as in "each room 100-500 sq ft", so their labels need a spaced dash.
const labels_before_dash = word_set("room bedroom unit suite apartment lot option version")

const emphasis = ascii_set("*_")

// Says whether `head` ends with a label such as "Room 101", and `gap` starts with its dash.
fn is_dashed_label(head: Str, gap: Str) -> Bool {
  if not starts_with_spaced_dash(gap) { return false }
  (lead, number) = if prose.last_word(head) == "" {
    unicode.split_suffix_where(head, is_in_whole_number)
  } else {
    spelled.split_last(head)
  }

  (earlier, space) = unicode.split_suffix_where(lead, prose.is_blank)
  (_, noun) = unicode.split_suffix_where(earlier.trim_end_chars(emphasis), unicode.is_letter)
  is_bare_whole(number)
    and prose.skip_space(space) == ""
    and labels_before_dash.has(noun.lower_ascii())
}

fn starts_with_spaced_dash(text: Str) -> Bool {
  start = prose.skip_space(text)
  (dash, rest) = unicode.split_prefix_where(start, char => char is '-' | '–' | '—' | '−')
  start.size < text.size and dash != "" and prose.skip_space(rest).size < rest.size
}

fn is_bare_whole(text: Str) -> Bool {
  if spelled.read(text) is some(number) { return number.is_whole() and number.size() == text.size }
  text != ""
    and text.chars.all(is_in_whole_number)
    and (not text.has(',') or read_numeral(text)?.digits == text)
}

fn is_in_whole_number(char: Char) -> Bool { char is '0'..='9' | ',' }

// Says whether `head` ends as in "no one" or "the long one - 5 miles", and `gap` comes next.
fn is_pronoun(head: Str, gap: Str) -> Bool {
  if prose.last_word(head) != "one" { return false }
  earlier = prose.words_before(head[..head.size - "one".size], 2)
  is_aside = starts_with_spaced_dash(gap) or gap.starts_with("—") or gap.starts_with("--")
  earlier is ["no", ..]
    or (is_aside
      and not earlier.any(word => number_words.has(word))
      and earlier.any(word => prose.determiners.has(word) or word == "that"))
}

const before_pronouns = prose.determiners.union(word_set("another that which no any"))

const before_periods =
  word_set("first second third fourth last next final other this that each per")

// As in "the third quarter" and "the second half".
pub fn leads_to_period(word: Str) -> Bool { before_periods.has(word) }

// Says whether a fraction in words is part of something else, as in "reduce by half to 2 cups" and
// "rose a quarter to 500 tons".
fn is_proportion(link: Link, left: Term, right: Term, previous_word: Str) -> Bool {
  fraction = left.numeral
  is_fraction = fraction.is_spelled and fraction.has_fraction() and fraction.is_below_one()
  if not is_fraction { return false }
  if leads_to_period(previous_word) {
    return not (right.numeral.is_spelled and right.numeral.is_below_one())
  }

  if right.numeral.is_below_one() { return false }
  if previous_word is "by" | "in" { return true }
  may_be_range = right.numeral.magnitude.is_below(Ratio(10))
    and (link is :dash | :to | :either | :times or previous_word == "between")
  spelled.lacks_top(fraction) and not may_be_range
}

// "He was 25 and 180 lb" gives an age.
fn leads_to_age(word: Str) -> Bool { word is "is" | "was" | "am" | "s" | "m" }

// As in "$5", "M6" and "I-95".
fn is_price_or_code(before: Str, own: Term) -> Bool {
  prose.last_char(before) is some('$' | '£' | '€' | '¥')
    or (not own.numeral.is_spelled and prose.last_word(before.trim_suffix("-")) != "")
}

// Matches what comes before the last number of "10:30", "12/25/2020" or "2020-08-15".
fn ends_time_or_date(before: Str) -> Bool {
  (_, lead) = unicode.split_suffix_where(before, char => char is '0'..='9' | ':' | '/' | '-')
  prose.starts_with_digit(lead) and (lead.has(':') or lead.has('/') or lead.count("-") > 1)
}
