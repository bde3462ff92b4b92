// Decides whether two neighboring numbers belong to one measurement. The words that may follow a
// link are in joining.stet.

import unicode
import ../numbers/ratio { Ratio }
import ../units/unit_table { Quantity }
import ./dates
import ./joining
import ./numeral
import ./prose
import ./spelled
import ./term { Term, word_before }

pub type Link = dash | to | times | both | either | comma | tolerance

// Says whether two numbers with this link may be the ends of a range, or two choices that are read
// as one is. Dimensions and tolerances aren't, and a comma only makes a list.
pub fn may_make_range(link: Link?) -> Bool { link is some(:dash | :to | :either | :both) }

table link_named(word: Str) -> Link? {
  "" or "–" or "—" or "−" or "~"              => :dash
  "to" or "up to" or "down to" or "through"   => :to
  "x" or "×" or "by"                          => :times
  "and" or ", and" or "&"                     => :both
  "or" or ", or" or "vs" or "vs." or "versus" => :either
  ","                                         => :comma
  "+/" or "give or take"                      => :tolerance
  else                                        => none
}

// Returns the link from `left` to `right`, whose unit is of this quantity. `next` is the link that
// follows `right`, if there's one, and `previous_word` comes before `left`.
pub fn between(
  text: Str,
  previous_word: Str,
  left: Term,
  right: Term,
  quantity: Quantity,
  next: Link?,
) -> Link? {
  gap = text[left.end..right.start]
  link = if right.numeral.is_tolerance() and prose.skip_space(gap) == "" {
    Link.tolerance
  } else {
    try read_link(gap)
  }

  // The 2 in "2 x 500 mL" is a count.
  if link == :times and quantity != :length { return none }
  if left.has_bare_degrees() and quantity != :temperature { return none }
  if left.date_part == :day { return none }

  is_linked = match left.mention {
    // The 14 in "7 lb 14 or 15 oz" takes its unit from the next, as a bare number does.
    some(own) if link == :either and left.last_part?.is_named == false => right.mention
        is some(other)
      and other.unit.row.quantity == own.unit.row.quantity
      and other.unit.row.system == own.unit.row.system
    some(own) => own.unit.row.quantity == quantity and joins_amounts(link, previous_word)
    none => not is_label(left, previous_word)
      and not is_dashed_label(text[..left.end], gap)
      and not is_pronoun(text[..left.end], gap)
      and not is_proportion(link, left, right, previous_word)
      and shares_unit(link, left, right, previous_word, next)
  }

  if is_linked { link } else { none }
}

// Hyphens around a link don't matter, as in "5- to 10-mile".
pub fn read_link(gap: Str) -> Link? {
  word = unicode.trim_where(gap, char => prose.is_space(char) or char is '-' | '\r' | '\n')
  if gap.count("\n") > 1 or (word == "" and not gap.has('-')) or gap == "," { return none }
  if numeral.tolerance_marks.has(unicode.trim(gap)) { return :tolerance }
  link = try link_in(word.lower_ascii())

  // A dash that starts a line is a bullet.
  if link == :dash and gap.trim_end().has('\n') { none } else { link }
}

fn link_in(phrase: Str) -> Link? {
  if phrase is ", maybe" | ", perhaps" | ", even" { return :either }
  qualifier = joining.linking_qualifiers.first_where(words => phrase.ends_with(words))
    else return link_named(phrase)
  link = link_named(phrase.trim_suffix(qualifier).trim_end())
  if link is some(:to | :both | :either) { link } else { none }
}

// Says whether two amounts that each have a unit need to keep to the same one.
fn joins_amounts(link: Link, previous_word: Str) -> Bool {
  match link {
    :dash | :to | :times | :tolerance => true
    :both => previous_word == "between"
    :either | :comma => false
  }
}

// Says whether a number without a unit takes the unit of the next.
fn shares_unit(link: Link, left: Term, right: Term, previous_word: Str, next: Link?) -> Bool {
  match link {
    :dash | :to | :times | :either | :tolerance => true
    :both => not leads_to_age(previous_word)
    :comma => next is some(:both | :either | :comma)
      and left.numeral.value().is_below(right.numeral.value())
  }
}

// As in "the third quarter" and "the second half".
pub const before_periods =
  prose.word_set("first second third fourth last next final other this that each per")

// Says whether a fraction in words is part of something else, as in "reduce by half to 2 cups" and
// "rose a quarter to 500 tons".
fn is_proportion(link: Link, left: Term, right: Term, previous_word: Str) -> Bool {
  fraction = left.numeral
  is_fraction = fraction.is_spelled and fraction.has_fraction() and fraction.is_below_one()
  if not is_fraction { return false }
  if before_periods.has(previous_word) {
    return not (right.numeral.is_spelled and right.numeral.is_below_one())
  }

  if right.numeral.is_below_one() { return false }
  if previous_word is "by" | "in" { return true }
  may_be_range = right.numeral.magnitude.is_below(Ratio(10))
    and (link is :dash | :to | :either | :times or previous_word == "between")
  spelled.lacks_top(fraction) and not may_be_range
}

// "He was 25 and 180 lb" gives an age.
pub fn leads_to_age(word: Str) -> Bool { word is "is" | "was" | "am" | "s" | "m" }

pub const labels = prose.word_set("""
  day week year age aged turned step stage lap round page chapter section figure table item
  number route highway exit level mark model
  """)

// Says whether a number names something, as in "from 3 miles in 1990 to 5 miles".
pub fn is_label(term: Term, previous_word: Str) -> Bool {
  dates.is_bare_date(term, previous_word) or labels.has(previous_word)
}

// Says whether the text ends with a date or a label, and a dash that ties it to what's next, as in
// "Jan 3-4 inches". `terms` are those of the text.
pub fn ends_with_tied_label(text: Str, terms: [Term]) -> Bool {
  (head, dash) = unicode.split_suffix_where(text, char => char is '-' | '‑' | '–' | '−')
  if dash == "" or prose.ends_with_opening(text) { return false }
  if terms.last() is some(last) and last.end == head.size {
    if last.date_part is not none { return true }
    if last.mention is none and is_label(last, word_before(text, terms, terms.size - 1)) {
      return true
    }
  }

  // No term ends "Jan 3rd" or "day 05".
  (lead, digits) = unicode.split_suffix_where(head, unicode.is_digit)
  dates.ends_with_month_and_day(head)
    or (digits != "" and prose.words_before(lead, 1).any(word => labels.has(word)))
}

// A size may follow these too, as in "each room 100-500 sq ft".
const labels_before_dash = prose.word_set("room bedroom unit suite apartment lot option version")

const emphasis = ascii_set("*_")

// Says whether `head` ends with a label such as "Room 101", and `gap` starts with its dash.
pub fn is_dashed_label(head: Str, gap: Str) -> Bool {
  if not starts_with_spaced_dash(gap) { return false }
  (lead, number) = if prose.last_word(head) == "" {
    unicode.split_suffix_where(head, is_in_whole_number)
  } else {
    spelled.split_last(head)
  }

  (earlier, space) = unicode.split_suffix_where(lead, prose.is_blank)
  (_, noun) = unicode.split_suffix_where(earlier.trim_end_chars(emphasis), unicode.is_letter)
  is_bare_whole(number)
    and prose.skip_space(space) == ""
    and labels_before_dash.has(noun.lower_ascii())
}

fn starts_with_spaced_dash(text: Str) -> Bool {
  start = prose.skip_space(text)
  (dash, rest) = unicode.split_prefix_where(start, char => char is '-' | '–' | '—' | '−')
  start.size < text.size and dash != "" and prose.skip_space(rest).size < rest.size
}

// Says whether `head` ends as in "no one" or "the long one - 5 miles", and `gap` comes next.
pub fn is_pronoun(head: Str, gap: Str) -> Bool {
  if prose.last_word(head) != "one" { return false }
  earlier = prose.words_before(head[..head.size - "one".size], 2)
  is_aside = starts_with_spaced_dash(gap) or gap.starts_with("—") or gap.starts_with("--")
  earlier is ["no", ..]
    or (is_aside
      and not earlier.any(word => numeral.number_words.has(word))
      and earlier.any(word => prose.determiners.has(word) or word == "that"))
}

const repetitions = prose.word_set("sprints repeats reps intervals laps")

// Says whether `left` is how many times a length is repeated, as in "10 x 100 m sprints".
pub fn is_count(text: Str, left: Term, right: Term) -> Bool {
  is_bare_whole(text[left.start..left.end])
    and right.mention?.unit.row.quantity == :length
    and prose.words_after(text[right.end..], 1).any(word => repetitions.has(word))
    and read_link(text[left.end..right.start]) == :times
}

fn is_bare_whole(text: Str) -> Bool {
  if spelled.read(text) is some(number) { return number.is_whole() and number.size() == text.size }
  text != ""
    and text.chars.all(is_in_whole_number)
    and (not text.has(',') or numeral.read_numeral(text)?.digits == text)
}

fn is_in_whole_number(char: Char) -> Bool { char is '0'..='9' | ',' }
