// Reads a number that's written in words, and gives it the precision that its digits would have.

import unicode
import ../numbers/ratio { Ratio }
import ./numeral { Numeral, Scale, step_of_whole }
import ./prose { past_joint, split_word, strip_word }

const small_numbers: Map<Text, Int> = numbered("""
  zero one two three four five six seven eight nine ten eleven twelve thirteen fourteen fifteen
  sixteen seventeen eighteen nineteen twenty thirty forty fifty sixty seventy eighty ninety
  """)

// The words count in ones up to twenty, and then in tens.
fn numbered(words: Str) -> Map<Text, Int> {
  var values = Map<Text, Int>()
  for index, word in prose.words(words) {
    values[word] = if index <= 20 { index } else { (index - 18) * 10 }
  }

  values
}

// Returns the power of ten that a word such as "hundred" multiplies by.
pub fn power_named(word: Str) -> Size? {
  if word == "hundred" { 2 } else { Scale.from_name(word)?.power }
}

// Says whether it starts with a word such as "hundred".
pub fn lacks_count(number: Numeral) -> Bool {
  number.is_spelled
    and (number.digits == "" or power_named(split_word(number.digits).0) is not none)
}

// `rest` is the text after the number's last word.
data Whole { value: Int, rest: Str }

// Reads the number at the start of the text, or as much of it as makes one number.
pub fn read(text: Str) -> Numeral? {
  whole = try read_whole(text)
  written = text[..text.size - whole.rest.size]

  // "Three million" is 3 million, though "two thousand" is 2,000.
  (head, last) = unicode.split_suffix_where(written, unicode.is_letter)
  if power_named(last.lower_ascii()) is some(power) and power > 3 {
    count = whole.value / Int(10).pow(power)
    if count < 1000 {
      digits = unicode.split_suffix_where(head, char => not unicode.is_letter(char)).0
      var numeral = Numeral { ..of_whole(digits, count), scale_word: written[digits.size..] }
      numeral.set_scale(power)
      return numeral
    }
  }

  of_whole(written, whole.value)
}

fn of_whole(digits: Str, value: Int) -> Numeral {
  Numeral { digits, is_spelled: true, magnitude: Ratio(value), step: step_of_whole("{value}") }
}

fn read_whole(text: Str) -> Whole? {
  var total = 0, group = with_hundreds(try read_count(text), none)
  loop {
    (word, rest) = split_word(past_joint(group.rest))
    scale = Scale.from_name(word) else break
    if group.value is not 1..=999 { break }
    total += group.value * Int(10).pow(scale.power)
    next = read_small(past_and(rest)) else return Whole { value: total, rest }
    group = with_hundreds(next, scale.power)
    if not is_tail(group, scale.power) { return Whole { value: total, rest } }
  }

  Whole { value: total + group.value, rest: group.rest }
}

// The count is one in "a hundred" and "the last hundred".
fn read_count(text: Str) -> Whole? {
  if read_small(text) is some(small) { return small }
  rest = strip_word(text, "a") else text
  if power_named(split_word(past_joint(rest)).0) is none { none } else { Whole { value: 1, rest } }
}

// Reads a number from zero to ninety-nine.
fn read_small(text: Str) -> Whole? {
  (word, rest) = split_word(text)
  value = try small_numbers.get(word)
  (next, later) = split_word(past_joint(rest))
  if value >= 20 and small_numbers.get(next) is some(ones) and 1 <= ones <= 9 {
    return Whole { value: value + ones, rest: later }
  }

  Whole { value, rest }
}

// Reads on from the "two" of "two hundred and fifty". `limit` is the power of the last word such as
// "thousand" before it.
fn with_hundreds(count: Whole, limit: Size?) -> Whole {
  if count.value == 0 { return count }
  rest = strip_word(past_joint(count.rest), "hundred") else return count
  if read_small(past_and(rest)) is some(tail) and is_tail(tail, limit) {
    return Whole { value: count.value * 100 + tail.value, rest: tail.rest }
  }

  Whole { value: count.value * 100, rest }
}

// Says whether these words go on from the ones before them. The "three" of "two hundred and three
// hundred" starts a number of its own.
fn is_tail(tail: Whole, limit: Size?) -> Bool {
  if tail.value is not 1..=999 { return false }
  power = power_named(split_word(past_joint(tail.rest)).0) else return true
  power > 2 and not (limit is some(last) and power >= last)
}

fn past_and(text: Str) -> Str {
  next = past_joint(text)
  past_joint(strip_word(next, "and") else return next)
}
