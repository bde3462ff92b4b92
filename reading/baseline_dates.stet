// Recognizes the dates that may describe a baseline, as in "the 1850-1900 average".

import unicode
import ./numeral { digit_set, read_numeral }
import ./prose
import ./spelled

// Returns the text with a space for each date before the first number that isn't one.
pub fn without_dates(text: Str) -> Text {
  var out = "", rest = text
  while find_date(rest) is some(at) {
    later = strip_period(rest[at..]) else strip_years(rest[at..]) else break

    // The year in "over 2023 - a record" doesn't describe what follows.
    if prose.words_after(later, 1).any(word => prose.articles.has(word)) { break }
    head = without_qualifier(rest[..at])
    is_bracketed = head.ends_with("(") and later.starts_with(")")
    out.add("{if is_bracketed { head.trim_suffix("(") } else { head }} ")
    rest = if is_bracketed { later[1..] } else { strip_possessive(later) }
  }

  out + rest
}

// Returns where the first digit is, or any period in words before it, such as "thirty-year".
fn find_date(text: Str) -> Size? {
  var rest = text
  loop {
    rest = unicode.split_prefix_where(
      rest,
      char => not unicode.is_letter(char) and char is not '0'..='9',
    ).1
    if rest == "" { return none }
    if prose.starts_with_digit(rest)
        or (spelled.read(rest) is not none and strip_period(rest) is not none) {
      return text.size - rest.size
    }

    rest = prose.split_word(rest).1
  }
}

// Drops the first word of "pre-1900" or "late 19th century" from the end of the text.
fn without_qualifier(text: Str) -> Str {
  (head, word) =
    unicode.split_suffix_where(text.trim_end_chars(qualifier_joints), unicode.is_letter)
  if word.lower_ascii() is "pre" | "post" | "mid" | "early" | "late" { head } else { text }
}

const qualifier_joints = ascii_set(" -")

const periods = prose.word_set("hour day week month year yr decade century")

// Returns what follows "30-year", "20th century" or "10 years'" at the start of the text.
pub fn strip_period(text: Str) -> Str? {
  after_number = text[(try read_numeral(text)).size()..]
  has_ending = after_number.first_bytes(2).lower_ascii() is "st" | "nd" | "rd" | "th"
  (word, rest) = try prose.next_word(if has_ending { after_number[2..] } else { after_number })
  if periods.has(word) { return rest }

  // The plural in "over 3 days" only says how long.
  describes_noun = strip_possessive(rest) != rest or prose.words_after(rest, 1) is ["average"]
  if describes_noun and periods.has(word.trim_suffix("s")) { rest } else { none }
}

// Returns what follows "2016", "1980s", "1961–90" or "1850 to 1900" at the start of the text.
fn strip_years(text: Str) -> Str? {
  // The first four digits are read alone, or "1991/2020" would be a fraction.
  first = try read_numeral(text.first_bytes(4))
  if not first.looks_like_year() or prose.starts_with_digit(text[4..]) { return none }
  rest = text[first.size()..].trim_prefix("s")
  for link in ["-", "‑", "–", "—", "−", "/", "to", "through"] {
    end = prose.skip_space(prose.strip_phrase(prose.skip_space(rest), link) else continue)
    size = end.bytes.skip(0, digit_set)
    if size is 2 | 4 { return end[size..].trim_prefix("s") }
  }

  rest
}

// Skips the ending of "year's" or "years'", if the text starts with one.
fn strip_possessive(text: Str) -> Str {
  (text.strip_prefix("'") else text.strip_prefix("’") else return text).trim_prefix("s")
}
