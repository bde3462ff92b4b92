// Recognizes a number that's part of a date, as in "Aug. 5, 2020", and the dates that may describe
// a baseline, as in "the 1850-1900 average".

import unicode
import ../numbers/ratio { Ratio }
import ./numeral { digit_set, read_numeral }
import ./prose
import ./spelled
import ./term { Term }

pub type DatePart = day | year

// Returns the part of a date that a term's number is, going by the words before it. A year may have
// a unit, as in "in early 2019 miles of beach were closed", and so may the stones of "Aug. 21st".
pub fn part_of(text: Str, own: Term) -> DatePart? {
  (before, written) = (text[..own.start], text[own.start..own.end])
  if own.numeral.looks_like_year() {
    is_bare = own.mention is none and not own.has_bare_degrees() and own.numeral.scale == 0

    // Unlike a day, a year may be past a colon, a bracket or a dash, as in "January (2019)".
    is_after_month = is_bare
      and (follows_month(before, written)
        or prose.words_before(before, 1).any(word => months.has(word)))
    return if is_after_month or leads_to_year(before) { :year } else { none }
  }

  number = if written is "1st" | "21st" | "31st" { own.numeral.digits } else { written }
  if is_day(before, number) { :day } else { none }
}

// Says whether a number is a day, given the text before it.
pub fn is_day(before: Str, number: Str) -> Bool {
  // The hyphen is a sign in "Jan -5", and a joint in "Jan-5".
  has_sign = before.strip_suffix("-") is some(head) and prose.ends_with_opening(head)
  follows_month(before, number) and not has_sign and could_be_day(number)
}

// Matches "5", "05", "five" and "fourth", but not "5.0", "5°", "5 ft" or "five million".
fn could_be_day(number: Str) -> Bool {
  if number.parse_digits(10) is some(value) { return 1 <= value <= 31 }
  if ordinals.has(number.lower_ascii()) { return true }
  own = spelled.read(number) else return false
  own.size() == number.size
    and own.is_whole()
    and not own.is_below_one()
    and own.magnitude.is_below(Ratio(32))
}

const months = prose.word_set("""
  january february march april may june july august september october november december
  """)

const short_months = prose.word_set("jan feb mar apr may jun jul aug sep sept oct nov dec")

// Says whether a number comes right after a month, given the text before it.
fn follows_month(before: Str, number: Str) -> Bool {
  head = prose.trim_joint(before)

  // The capital shows that "in May. Five miles" is two sentences.
  stem = if number.get(0) is some('A'..='Z') { head } else { head.trim_suffix(".") }
  (_, word) = unicode.split_suffix_where(stem, unicode.is_letter)
  months.has(prose.last_word(head))
    or (word.get(0) is some('A'..='Z') and short_months.has(word.lower_ascii()))
}

fn leads_to_year(before: Str) -> Bool {
  head = prose.trim_joint(before)
  match prose.last_word(head) {
    "early" | "mid" | "late" | "fiscal" => true
    "of" => prose.words_before(head, 2) is [_, "start" | "beginning" | "end"]
    else => ends_with_month_and_day(prose.trim_joint(head.trim_suffix(",")))
  }
}

const ordinals = prose.word_set("""
  first second third fourth fifth sixth seventh eighth ninth tenth eleventh twelfth thirteenth
  fourteenth fifteenth sixteenth seventeenth eighteenth nineteenth twentieth thirtieth
  """)

// This bounds the search for a day, or each year of "2020-2020-…" would reread all the others.
const longest_day = "twenty-seventh".size

// The day may be written as "5", "5th", "5-6", "five" or "twenty-fifth".
pub fn ends_with_month_and_day(text: Str) -> Bool {
  (_, day) = unicode.split_suffix_where(
    text.last_bytes(longest_day),
    char => unicode.is_letter(char) or char is '0'..='9' | '-' | '–',
  )
  words = prose.words(day)
  is_in_month = if prose.starts_with_digit(day) {
    could_be_day(day[..day.bytes.skip(0, digit_set)])
      and words.all(word => word is "st" | "nd" | "rd" | "th")
  } else {
    (words.last() is some(last) and ordinals.has(last)) or could_be_day(day)
  }

  is_in_month and follows_month(text[..text.size - day.size], day)
}

// Says whether a year comes next, as it may after a day.
pub fn starts_with_year(after: Str) -> Bool {
  read_numeral(prose.skip_space(after.trim_prefix(",")))?.looks_like_year() == true
}

// Returns the text with a space for each date before the first number that isn't one.
pub fn without_dates(text: Str) -> Text {
  var out = "", rest = text
  while find_date(rest) is some(at) {
    later = strip_period(rest[at..]) else strip_years(rest[at..]) else break

    // The year in "over 2023 - a record" doesn't describe what follows.
    if prose.words_after(later, 1).any(word => prose.articles.has(word)) { break }
    head = without_qualifier(rest[..at])
    is_bracketed = head.ends_with("(") and later.starts_with(")")
    out.add("{if is_bracketed { head.trim_suffix("(") } else { head }} ")
    rest = if is_bracketed { later[1..] } else { strip_possessive(later) }
  }

  out + rest
}

// Returns where the first digit is, or any period in words before it, such as "thirty-year".
fn find_date(text: Str) -> Size? {
  var rest = text
  loop {
    rest = unicode.split_prefix_where(
      rest,
      char => not unicode.is_letter(char) and char is not '0'..='9',
    ).1
    if rest == "" { return none }
    if prose.starts_with_digit(rest)
        or (spelled.read(rest) is not none and strip_period(rest) is not none) {
      return text.size - rest.size
    }

    rest = prose.split_word(rest).1
  }
}

// Drops the first word of "pre-1900" or "late 19th century" from the end of the text.
fn without_qualifier(text: Str) -> Str {
  (head, word) =
    unicode.split_suffix_where(text.trim_end_chars(qualifier_joints), unicode.is_letter)
  if word.lower_ascii() is "pre" | "post" | "mid" | "early" | "late" { head } else { text }
}

const qualifier_joints = ascii_set(" -")

const periods = prose.word_set("hour day week month year yr decade century")

// Returns what follows "30-year", "20th century" or "10 years'" at the start of the text.
pub fn strip_period(text: Str) -> Str? {
  after_number = text[(try read_numeral(text)).size()..]
  has_ending = after_number.first_bytes(2).lower_ascii() is "st" | "nd" | "rd" | "th"
  (word, rest) = try prose.next_word(if has_ending { after_number[2..] } else { after_number })
  if periods.has(word) { return rest }

  // The plural in "over 3 days" only says how long.
  describes_noun = strip_possessive(rest) != rest or prose.words_after(rest, 1) is ["average"]
  if describes_noun and periods.has(word.trim_suffix("s")) { rest } else { none }
}

// Returns what follows "2016", "1980s", "1961–90" or "1850 to 1900" at the start of the text.
fn strip_years(text: Str) -> Str? {
  // The first four digits are read alone, or "1991/2020" would be a fraction.
  first = try read_numeral(text.first_bytes(4))
  if not first.looks_like_year() or prose.starts_with_digit(text[4..]) { return none }
  rest = text[first.size()..].trim_prefix("s")
  for link in ["-", "‑", "–", "—", "−", "/", "to", "through"] {
    end = prose.skip_space(prose.strip_phrase(prose.skip_space(rest), link) else continue)
    size = end.bytes.skip(0, digit_set)
    if size is 2 | 4 { return end[size..].trim_prefix("s") }
  }

  rest
}

// Skips the ending of "year's" or "years'", if the text starts with one.
fn strip_possessive(text: Str) -> Str {
  (text.strip_prefix("'") else text.strip_prefix("’") else return text).trim_prefix("s")
}
