// Recognizes a number that's part of a date, as in "Aug. 5, 2020".

import unicode
import ../numbers/ratio { Ratio }
import ./numeral { digit_set, read_numeral }
import ./prose
import ./spelled
import ./term { Term }

pub type DatePart = day | year

// Returns the part of a date that a term's number is, going by the words before it. A year may have
// a unit, as in "in early 2019 miles of beach were closed", and so may the stones of "Aug. 21st".
pub fn part_of(text: Str, own: Term) -> DatePart? {
  (before, written) = (text[..own.start], text[own.start..own.end])
  if own.numeral.looks_like_year() {
    is_bare = own.mention is none and not own.has_bare_degrees() and own.numeral.scale == 0

    // Unlike a day, a year may be past a colon, a bracket or a dash, as in "January (2019)".
    is_after_month = is_bare
      and (follows_month(before, written)
        or prose.words_before(before, 1).any(word => months.has(word)))
    return if is_after_month or leads_to_year(before) { :year } else { none }
  }

  number = if written is "1st" | "21st" | "31st" { own.numeral.digits } else { written }
  if is_day(before, number) { :day } else { none }
}

// Says whether a number is a day, given the text before it.
pub fn is_day(before: Str, number: Str) -> Bool {
  // The hyphen is a sign in "Jan -5", and a joint in "Jan-5".
  has_sign = before.strip_suffix("-") is some(head) and prose.ends_with_opening(head)
  follows_month(before, number) and not has_sign and could_be_day(number)
}

// Matches "5", "05", "five" and "fourth", but not "5.0", "5°", "5 ft" or "five million".
fn could_be_day(number: Str) -> Bool {
  if number.parse_digits(10) is some(value) { return 1 <= value <= 31 }
  if ordinals.has(number.lower_ascii()) { return true }
  own = spelled.read(number) else return false
  own.size() == number.size
    and own.is_whole()
    and not own.is_below_one()
    and own.magnitude.is_below(Ratio(32))
}

const months = prose.word_set("""
  january february march april may june july august september october november december
  """)

const short_months = prose.word_set("jan feb mar apr may jun jul aug sep sept oct nov dec")

// Says whether a number comes right after a month, given the text before it.
fn follows_month(before: Str, number: Str) -> Bool {
  head = prose.trim_joint(before)

  // The capital shows that "in May. Five miles" is two sentences.
  stem = if number.get(0) is some('A'..='Z') { head } else { head.trim_suffix(".") }
  (_, word) = unicode.split_suffix_where(stem, unicode.is_letter)
  months.has(prose.last_word(head))
    or (word.get(0) is some('A'..='Z') and short_months.has(word.lower_ascii()))
}

// A number such as 2019 after one of these words is a year, unless its unit says otherwise.
fn leads_to_year(before: Str) -> Bool {
  head = prose.trim_joint(before)
  match prose.last_word(head) {
    "early" | "mid" | "late" | "fiscal" => true
    "of" => prose.words_before(head, 2) is [_, "start" | "beginning" | "end"]
    else => ends_with_month_and_day(prose.trim_joint(head.trim_suffix(",")))
  }
}

// These lead to amounts as well as to years, so `part_of` leaves them to the next two functions.
const before_years = prose.word_set("in since during until")

// Says whether a number that has no unit is a date. `previous_word` comes before it.
pub fn is_bare_date(own: Term, previous_word: Str) -> Bool {
  own.date_part is not none
    or (own.numeral.looks_like_year()
      and (before_years.has(previous_word) or previous_word == "by"))
}

// Says whether a number may be a year though a unit follows, as in "In 2019 miles of beach were
// closed". "By" doesn't count here, since it usually says how far, as in "missed by 1500 miles".
pub fn may_be_year(own: Term, before: Str) -> Bool {
  is_plural = own.mention?.form == :plural
  if own.date_part == :year { return is_plural or own.needs_context() }
  is_plural
    and own.numeral.looks_like_year()
    and prose.words_before(before, 1).any(word => before_years.has(word))
}

const ordinals = prose.word_set("""
  first second third fourth fifth sixth seventh eighth ninth tenth eleventh twelfth thirteenth
  fourteenth fifteenth sixteenth seventeenth eighteenth nineteenth twentieth thirtieth
  """)

// This bounds the search for a day, or each year of "2020-2020-…" would reread all the others.
const longest_day = "twenty-seventh".size

// The day may be written as "5", "5th", "5-6", "five" or "twenty-fifth".
pub fn ends_with_month_and_day(text: Str) -> Bool {
  (_, day) = unicode.split_suffix_where(
    text.last_bytes(longest_day),
    char => unicode.is_letter(char) or char is '0'..='9' | '-' | '–',
  )
  words = prose.words(day)
  is_in_month = if prose.starts_with_digit(day) {
    could_be_day(day[..day.bytes.skip(0, digit_set)])
      and words.all(word => word is "st" | "nd" | "rd" | "th")
  } else {
    (words.last() is some(last) and ordinals.has(last)) or could_be_day(day)
  }

  is_in_month and follows_month(text[..text.size - day.size], day)
}

// Says whether a year comes next, as it may after a day.
pub fn starts_with_year(after: Str) -> Bool {
  read_numeral(prose.skip_space(after.trim_prefix(",")))?.looks_like_year() == true
}
