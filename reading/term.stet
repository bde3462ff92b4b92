// Finds each number in a text, with the unit that follows it if there is one.

import unicode
import ../numbers/ratio { Ratio }
import ../units/standard_cues
import ../units/unit_table { Mention, UnitTable, is_half_of_mark }
import ./dates { DatePart }
import ./link
import ./numeral { Numeral, read_numeral }
import ./partial
import ./prose
import ./spelled

pub data Term {
  start: Size,
  end: Size,
  numeral: Numeral,
  // What stands between the number and its unit: a space, a hyphen or nothing.
  joint: Str = "",
  mention: Mention? = none,
  // Whether the unit ends with an abbreviation's period.
  has_period: Bool = false,
  // Whether the unit is singular whatever the amount, as in "1 3/4 of an inch" and "a mile and a
  // half".
  names_one_unit: Bool = false,
  // Whether its number is just the "a" of "six inches to a foot".
  is_article: Bool = false,
  last_part: Part? = none,
  date_part: DatePart? = none,
}

// The smallest part of a compound. `whole` is the sum of the parts before it, in the term's unit.
pub data Part {
  unit_size: Ratio,
  is_named: Bool,
  whole: Ratio,
  // Whether it or an earlier part may be an amount of its own, as in "a 50-foot 5/8-inch hose".
  may_be_separate: Bool = false,
}

// Says whether its unit is spelled like ordinary prose. The units of a compound vouch for each
// other.
pub fn Term.needs_context(self) -> Bool {
  mention = @mention else return false
  if @last_part?.is_named == true { return false }
  ambiguity = mention.unit.row.ambiguity
  is_among(mention, if @joint == "" { ambiguity.suffixes } else { ambiguity.words })
}

fn is_among(mention: Mention, spellings: [Text]) -> Bool {
  spellings.any(spelling => spelling.equals_no_case_ascii(mention.spelling))
}

// `articles` has the start of each term whose "a" stands for one.
pub fn find_terms(text: Str, articles: Set<Size>, units: UnitTable) -> List<Term> {
  from text, units

  var terms = List<Term>(), at = 0
  while at < text.size {
    if text[at] == ' ' {
      at += 1
    } else if read_term(text, at, terms.last(), units) is some(term) {
      at = term.end
      partial.push(text, edit terms, term)
    } else if articles.has(at) and read_article(text, at, units) is some(term) {
      at = term.end
      partial.push(text, edit terms, term)
    } else {
      at = next_start(text, at)
    }
  }

  terms
}

// Returns the next place where a number could start. None starts inside a word, such as "often".
pub fn next_start(text: Str, at: Size) -> Size {
  if text.slice(at, text.size) is some(rest) and prose.starts_with_letter(rest) {
    return at + unicode.split_prefix_where(rest, unicode.is_letter).0.size
  }

  max(at + 1, text.bytes.skip(at, numeral.digit_set))
}

// Reads "a", a space and a unit's singular name as one of that unit, if a range could end with it.
pub fn read_article(text: Str, start: Size, units: UnitTable) -> Term? {
  from text, units

  one = try numeral.read_article(try text.slice(start, text.size))
  if one.sign != "" and not allows_sign(text[..start], none) { return none }
  term = with_any_unit(text, start, one, units)
  mention = try term.mention
  if term.joint is "" | "-" or mention.form == :symbol or is_plural(mention) { return none }
  if mention.unit.is_extent() { Term { ..term, is_article: true } } else { none }
}

// Returns where the term that opens the text ends, if one does.
pub fn end_of_opening_term(text: Str, units: UnitTable) -> Size? {
  first = try read_term(text, 0, none, units)
  if first.start == 0 { first.end } else { none }
}

fn read_term(text: Str, start: Size, previous: read Term?, units: UnitTable) -> Term? {
  from text, units

  number = read_numeral(try text.slice(start, text.size))
    else return read_unit_and_half(text, start, units)
  if number.sign != "" and not allows_sign(text[..start], previous?.end) { return none }
  if is_unit_of_rate(text[..start], number) { return none }

  // The "a" of "a hundred-mile race" is the race's.
  is_adjective = number.has_article() and text.get(start + number.size()) == '-'
  if is_adjective and not ends_range(text[..start], previous) { return none }

  var term = with_any_unit(text, start, number, units)
  if first_of_two(text, term) is some(first) { return with_any_unit(text, start, first, units) }
  _ = add_half(text, edit term, units)
  term.date_part = dates.part_of(text, term)
  term
}

// "Between five hundred and two thousand feet" has two ends, though its words could be 502,000.
fn first_of_two(text: Str, term: Term) -> Numeral? {
  from text

  if not term.numeral.is_spelled { return none }
  written = text[term.start..term.start + term.numeral.size()]
  at = try find_and(written)
  if not follows_between(text[..term.start]) { return none }
  if prose.next_word(text[term.end..]) is some(("and" | "to", rest))
      and read_numeral(prose.skip_space(rest)) is not none {
    return none
  }

  first = try read_numeral(written[..at])
  second = try read_numeral(try prose.strip_phrase(written[at..], " and "))
  if first.magnitude.is_below(second.magnitude) { first } else { none }
}

fn find_and(text: Str) -> Size? {
  for at in 0..text.size {
    if prose.strip_phrase(text.slice(at, text.size) else continue, " and ") is not none {
      return at
    }
  }

  none
}

pub fn follows_between(before: Str) -> Bool {
  prose.words_before(before, 2).filter(word => not prose.hedges.has(word)) is ["between", ..]
}

// Reads "a mile and a half", where "a" stands for one.
fn read_unit_and_half(text: Str, start: Size, units: UnitTable) -> Term? {
  from text, units

  rest = try prose.strip_article(text[start..])
  if units.read_unit(prose.skip_space(rest)) is none { return none }
  digits = text[start..text.size - rest.size]
  one = Numeral { digits, is_spelled: true, magnitude: Ratio(1), step: Ratio(1) }
  var term = with_any_unit(text, start, one, units)
  is_adjective = text.get(term.end) == '-'
  if not add_half(text, edit term, units) { return none }

  // The "a" of "a mile-and-a-half walk" is the walk's.
  if is_adjective {
    term.start += digits.size + term.joint.size
    term.numeral.digits = ""
    term.joint = "-"
  }

  term
}

// Takes in an "and a half" after a whole amount's unit and returns true, if it belongs there.
fn add_half(text: Str, edit term: Term, units: UnitTable) -> Bool {
  if term.mention is none { return false }
  after_and = prose.strip_word(prose.past_joint(text[term.end..]), "and") else return false
  next = prose.past_joint(after_and)
  half = spelled.read(next) else return false
  if prose.words(half.digits) is not ["a", "half"] or not term.numeral.is_whole() { return false }

  // It isn't the unit's in "and a half-hour", "and a half teaspoon" or "and a half million".
  rest = next[half.size()..]
  if rest.starts_with("-")
      or prose.words_after(rest, 1)
        .any(word => word == "dozen" or spelled.power_named(word) is not none)
      or with_any_unit(text, text.size - next.size, half, units).mention is not none {
    return false
  }

  term.numeral.magnitude = term.numeral.magnitude.plus(Ratio(1, 2))
  term.numeral.step = Ratio(1, 2)
  term.end = text.size - rest.size
  term.names_one_unit = true
  true
}

fn with_any_unit(text: Str, start: Size, take number: Numeral, units: UnitTable) -> Term {
  end = start + number.size()
  after_article = past_article(text[end..], number)
  gap = after_article else text[end..]
  rest = gap.strip_prefix("-") else prose.skip_space(gap)
  follows_word = after_article is not none or (number.is_spelled and text[end - 1].is_letter())
  mention = read_unit(rest, number, follows_word, units)
    else return Term { start, end: end + size_of_bare_degrees(text[end..]), numeral: number }

  after = rest[mention.text.size..]
  has_period = is_abbreviation(mention) and starts_with_inner_period(after)
  Term {
    start,
    end: text.size - after.size + if has_period { 1 } else { 0 },
    numeral: number,
    joint: gap[..gap.size - rest.size],
    mention,
    has_period,
    names_one_unit: after_article is not none,
  }
}

// Skips the "of an" in "3/4 of an inch", or the "a" in "half a mile".
fn past_article(text: Str, number: Numeral) -> Str? {
  from text

  next = prose.past_joint(text)
  if prose.strip_word(next, "of") is some(rest) and number.has_fraction() {
    return prose.strip_article(prose.past_joint(rest))
  }

  is_half = number.is_spelled and number.magnitude.equals(Ratio(1, 2))
  if is_half { prose.strip_article(next) } else { none }
}

fn is_plural(mention: Mention) -> Bool {
  mention.form == :plural and not mention.unit.is_called(mention.spelling)
}

// Says whether a fraction and a link come last, as they do in "a quarter to a half-inch".
fn ends_range(before: Str, previous: read Term?) -> Bool {
  first = previous else return false
  first.mention is none
    and first.numeral.has_fraction()
    and link.read_link(before[first.end..]) is not none
}

// The unit after "per" is left alone, in "per thousand feet" too.
fn is_unit_of_rate(before: Str, number: Numeral) -> Bool {
  spelled.lacks_count(number) and prose.words_before(before, 1) is ["per"]
}

fn read_unit(text: Str, number: Numeral, follows_word: Bool, units: UnitTable) -> Mention? {
  from text, units

  mention = try units.read_unit(text)

  // As in "his second half yards".
  if spelled.lacks_top(number) and not number.has_article() and is_plural(mention) { return none }

  // After words, a symbol that ever needs context isn't a unit, as in "one in five".
  ambiguity = mention.unit.row.ambiguity
  is_prose = follows_word
    and mention.form == :symbol
    and (is_among(mention, ambiguity.words) or is_among(mention, ambiguity.suffixes))
  if is_prose { none } else { mention }
}

// The dash in "5-10" or "F-16" isn't a minus sign, but the last in "-10–-5" or "14°F/-10°C" is.
fn allows_sign(before: Str, previous_end: Size?) -> Bool {
  if previous_end is some(end) and before[end..] is "" | "–" | "/" { return end < before.size }
  prose.ends_with_opening(before.trim_suffix("/"))
}

// The first end of "50°–68°F" has degrees, and takes its scale from the second.
fn size_of_bare_degrees(text: Str) -> Size {
  rest =
    text.strip_prefix("°") else prose.strip_phrase(prose.skip_space(text), "degrees") else return 0

  // The rest of an angle such as 40° 5′ isn't feet and inches.
  past_minutes = strip_marked_number(rest, ["′", "'", "’"]) else return text.size - rest.size
  text.size - (strip_marked_number(past_minutes, seconds_marks) else past_minutes).size
}

const seconds_marks: List<Text> = ["\u{2033}"] + standard_cues.inch_marks

const decimal_set = ascii_set("0123456789.")

fn strip_marked_number(text: Str, marks: [Text]) -> Str? {
  from text

  number = prose.skip_space(text)
  if not prose.starts_with_digit(number) { return none }
  rest = number.trim_start_chars(decimal_set)
  mark = try marks.first_where(own => rest.starts_with(own))
  if is_half_of_mark(mark, rest[mark.size..]) { none } else { rest[mark.size..] }
}

pub fn Term.has_bare_degrees(self) -> Bool { @mention is none and @end > @start + @numeral.size() }

// Says whether a temperature's number has degrees of its own, with a scale or without.
pub fn Term.has_degrees(self) -> Bool { @mention is not none or @has_bare_degrees() }

fn is_abbreviation(mention: Mention) -> Bool {
  mention.form == :symbol and prose.last_char(mention.text) is some('a'..='z')
}

// Says whether there's a period here that plainly doesn't end the sentence.
fn starts_with_inner_period(text: Str) -> Bool {
  text.bytes is ['.', ',' | ';' | '-', ..] | ['.', ' ', 'a'..='z', ..]
}

// Returns the word before a term in lower case, or "" if there's none. The unit of an earlier term
// doesn't count, unless it may be prose.
pub fn word_before(text: Str, terms: [Term], index: Size) -> Text {
  start = if terms.get(index - 1) is some(earlier) and not earlier.needs_context() {
    earlier.end
  } else {
    0
  }

  prose.words_before(text[start..terms[index].start], 1).first() else ""
}
