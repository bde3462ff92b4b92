// Recognizes a number that's only part of a longer or vaguer one in words, as in "two point five"
// and "several hundred". Its value isn't the writer's, so it must never be converted.

import unicode
import ../numbers/ratio { Ratio }
import ./non_amounts
import ./numeral { Numeral, number_words }
import ./prose { word_set }
import ./spelled { lacks_count, lacks_top, power_named }
import ./term { Term }

// Adds a term to those before it, or in place of the last if it goes on from that one's number.
pub fn push(text: Str, edit terms: List<Term>, take next: Term) {
  from text

  if terms.last() is some(previous) and goes_on(text, previous, next) {
    end = next.start + next.numeral.size()
    next.start = previous.start
    next.numeral = Numeral {
      digits: text[next.start..end],
      is_spelled: true,
      is_partial: true,
      magnitude: next.numeral.magnitude,
      step: next.numeral.step,
    }

    _ = terms.pop()
  } else if next.numeral.is_spelled {
    next.numeral.is_partial = is_incomplete(text, next)
  }

  terms.push(next)
}

fn is_incomplete(text: Str, own: Term) -> Bool {
  (before, written) = (text[..own.start], text[own.start..own.start + own.numeral.size()])
  prose.words(written).has("trillion")
    or (is_hyphenated(text, own) and may_start_with_count(written))
    or (lacks_top(own.numeral) and prose.last_word(written).ends_with("s"))
    or (starts_with_multiplier(own.numeral) and has_unread_count(before, own.numeral))
    or follows_point(before, own.numeral)
}

fn is_hyphenated(text: Str, own: Term) -> Bool { text.get(own.start + own.numeral.size()) == '-' }

// The "twenty" of "twenty five-gallon drums" may count them.
fn may_start_with_count(written: Str) -> Bool {
  (head, _) = unicode.split_suffix_where(written, char => not prose.is_blank(char))
  number_words.has(prose.last_word(unicode.trim(head)))
}

// As in "hundred" and "a million".
fn starts_with_multiplier(number: Numeral) -> Bool {
  lacks_count(number) or (number.has_article() and not number.has_fraction())
}

const vague_counts = word_set("""
  several few couple many some multi multiple numerous countless umpteen odd dozen tens hundreds
  """)

const unread_bottoms = word_set("fifth sixth seventh ninth eleventh twelfth twentieth hundredth")

fn has_unread_count(before: Str, number: Numeral) -> Bool {
  words = prose.words_before(before, 3)
  if words is ["of", word, ..] | ["a", "of", word] and is_bottom(word) { return true }
  if number.has_article() or words.first_items(1).any(word => prose.determiners.has(word)) {
    return false
  }

  words.first_items(2).any(word => vague_counts.has(word))
    or words.first_items(1).any(is_bottom)
    or prose.ends_with_digits(before)
}

fn is_bottom(word: Text) -> Bool {
  spelled.bottom_named(word) is not none or unread_bottoms.has(word.trim_suffix("s"))
}

const before_points = prose.hedges.union(word_set("nought naught oh is was by of to than minus"))

// Matches "about point five miles", but not "a vantage point five miles away".
fn follows_point(before: Str, number: Numeral) -> Bool {
  number.is_one_digit() and match prose.words_before(before, 2) {
    ["point"] | ["oh", "point"] => true
    ["point", word] => before_points.has(word)
    else => false
  }
}

// Says whether two neighboring numbers are parts of one.
fn goes_on(text: Str, previous: Term, next: Term) -> Bool {
  (first, second) = (previous.numeral, next.numeral)
  if previous.mention is not none or second.sign != "" { return false }
  if not first.is_spelled and not second.is_spelled { return false }
  gap = text[previous.end..next.start]
  if gap.count("\n") > 1 { return false }

  // The last word of "two thousand" leaves room for anything less than a thousand.
  power = power_named(prose.last_word(text[..previous.end])) else 0
  fits = power > 0 and second.magnitude.is_below(Ratio.power_of_ten(power))
  if gap.strip_prefix(",") is some(rest) {
    return fits
      and first.is_spelled
      and second.is_spelled
      and not second.magnitude.is_below(Ratio(100))
      and prose.skip_space(rest) == ""
  }

  if not prose.has_only_words(gap) { return false }
  words = prose.words(gap)
  if previous.has_bare_degrees() or words is ["below"] {
    return words is ["below" | "above"] and second.is_spelled and second.magnitude.sign() == 0
  }

  match words {
    [] if gap.has('-') => gap.starts_with("-") and (fits or is_joined(first, next))
    [] => is_next_word(text, first, next, fits) and not stands_apart(text, previous, second)
    ["and"] => fits or (first.is_whole() and is_bare_fraction(next))
    ["and", "a"] => fits and lacks_top(second)
    ["a"] | ["of"] | ["of", "a"] => first.has_fraction() and starts_with_multiplier(second)
    // "At one point 500 tons" has no decimal.
    ["point"] => second.is_spelled or not first.magnitude.equals(Ratio(1))
    ["point", "oh", ..] | ["oh"] => second.is_spelled
    else => false
  }
}

// A hyphen makes a range of "two-three miles", but not of "two-fifty miles" or "half-million".
fn is_joined(first: Numeral, next: Term) -> Bool {
  second = next.numeral
  if starts_with_multiplier(second) or is_bare_fraction(next) { return true }
  may_be_range = first.magnitude.is_below(second.magnitude)
    and not (Ratio(10).is_below(second.magnitude)
      and first.magnitude.times(Ratio(2)).is_below(second.magnitude))
  first.is_spelled and second.is_spelled and not may_be_range
}

// Matches "two fifty miles", but not the counts in "two fifteen-ounce cans" and "two 15 oz cans".
fn is_next_word(text: Str, first: Numeral, next: Term, fits: Bool) -> Bool {
  second = next.numeral
  if not second.is_spelled { return false }
  if second.has_article() {
    return first.has_fraction() and starts_with_multiplier(second)
  }

  if lacks_count(second) { return true }
  if is_hyphenated(text, next) { return first.is_partial or (fits and second.is_whole()) }
  first.is_spelled or fits or (is_bare_fraction(next) and not first.looks_like_year())
}

// The second has to be a number by itself, which "hundred" and "quarter" aren't.
fn stands_apart(text: Str, previous: Term, second: Numeral) -> Bool {
  not starts_with_multiplier(second)
    and not lacks_top(second)
    and non_amounts.cannot_start_longer_number(text, previous)
}

// As in "1 third of a mile" and "one and half cup".
fn is_bare_fraction(own: Term) -> Bool {
  own.mention is not none and lacks_top(own.numeral) and not own.numeral.has_article()
}
