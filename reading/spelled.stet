// Reads a number that's written in words, and gives it the precision that its digits would have.

import unicode
import ../numbers/ratio { Ratio }
import ./numeral { Numeral, Scale, step_of_whole }
import ./prose { past_joint, split_word, strip_article, strip_word }

const small_numbers: Map<Text, Int> = numbered("""
  zero one two three four five six seven eight nine ten eleven twelve thirteen fourteen fifteen
  sixteen seventeen eighteen nineteen twenty thirty forty fifty sixty seventy eighty ninety
  """)

// The words count in ones up to twenty, and then in tens.
fn numbered(words: Str) -> Map<Text, Int> {
  var values = Map<Text, Int>()
  for index, word in prose.words(words) {
    values[word] = if index <= 20 { index } else { (index - 18) * 10 }
  }

  values
}

// Returns the power of ten that a word such as "hundred" multiplies by.
pub fn power_named(word: Str) -> Size? {
  if word == "hundred" { 2 } else { Scale.from_name(word)?.power }
}

pub table bottom_named(word: Str) -> Int? {
  "half" or "halves"          => 2
  "third" or "thirds"         => 3
  "quarter" or "quarters" or "fourth" or "fourths" => 4
  "eighth" or "eighths"       => 8
  "tenth" or "tenths"         => 10
  "sixteenth" or "sixteenths" => 16
  else                        => none
}

// Says whether it's a fraction such as "half" or "a third".
pub fn lacks_top(number: Numeral) -> Bool {
  if not number.is_spelled { return false }
  rest = strip_article(number.digits) else number.digits
  bottom_named(split_word(past_joint(rest)).0) is not none
}

// Says whether it starts with a word such as "hundred".
pub fn lacks_count(number: Numeral) -> Bool {
  first = if number.digits == "" { number.scale_word } else { number.digits }
  number.is_spelled and power_named(split_word(first).0) is not none
}

// Splits off the whole number in words that ends the text, which is "" if there's none.
pub fn split_last(text: Str) -> (Str, Str) {
  var start = text.size, rest = text
  loop {
    (head, letters) = unicode.split_suffix_where(rest, unicode.is_letter)
    word = letters.lower_ascii()
    if not (small_numbers.has(word) or power_named(word) is not none or word is "a" | "and") {
      break
    }

    if read_whole(text[head.size..])?.rest == "" { start = head.size }
    rest = unicode.split_suffix_where(head, prose.is_blank).0.trim_suffix("-")
  }

  (text[..start], text[start..])
}

// `rest` is the text after the number's last word.
data Whole { value: Int, rest: Str }

// Reads the number at the start of the text, or as much of it as makes one number.
pub fn read(text: Str) -> Numeral? {
  if not starts_with_number_word(text) { return none }
  if read_fraction(text) is some(fraction) {
    return if stands_alone(fraction, text[fraction.size()..]) { fraction } else { none }
  }

  whole = try read_whole(text)
  written = text[..text.size - whole.rest.size]

  // "Three million" is 3 million, though "two thousand" is 2,000.
  (head, last) = unicode.split_suffix_where(written, unicode.is_letter)
  power = power_named(last.lower_ascii()) else 0
  if power > 3 {
    count = whole.value / Int(10).pow(power)
    if count < 1000 {
      digits = unicode.split_suffix_where(head, char => not unicode.is_letter(char)).0
      var numeral = Numeral { ..of_whole(digits, count), scale_word: written[digits.size..] }
      numeral.set_scale(power)
      return numeral
    }
  }

  // The half in "a million and a half" isn't half of one.
  numeral = of_whole(written, whole.value)
  if power >= 3 { numeral } else { with_fraction(text, numeral) else numeral }
}

// Every word of a text is tried, so this turns most away without copying them.
fn starts_with_number_word(text: Str) -> Bool {
  first = text[..text.bytes.skip(0, prose.ascii_letters)]
  rest = if first.equals_no_case_ascii("a") or first.equals_no_case_ascii("an") {
    past_joint(text[first.size..])
  } else {
    text
  }

  word = rest[..rest.bytes.skip(0, prose.ascii_letters)]
  if word.bytes.any(byte => byte is 'A'..='Z') {
    is_number_word(word.lower_ascii())
  } else {
    is_number_word(word)
  }
}

fn is_number_word(word: Str) -> Bool {
  small_numbers.has(word) or power_named(word) is not none or bottom_named(word) is not none
}

// Reads on from the whole number at the start of "two and a half", "2 and a half" or "two and 1/2".
pub fn with_fraction(text: Str, whole: Numeral) -> Numeral? {
  rest = past_joint(try strip_word(past_joint(text[whole.size()..]), "and"))
  if whole.magnitude.sign() == 0 or bottom_named(split_word(rest).0) is not none { return none }
  fraction = read_fraction(rest)
    else if whole.is_spelled { try numeral.read_fraction(rest) } else { return none }
  Numeral {
    digits: text[..text.size - rest.size + fraction.size()],
    is_spelled: true,
    magnitude: whole.magnitude.plus(fraction.magnitude),
    step: fraction.step,
  }
}

// Reads a proper fraction, such as "two-thirds", "an eighth" or "half".
pub fn read_fraction(text: Str) -> Numeral? {
  top = read_small(text) else Whole { value: 1, rest: strip_article(text) else text }
  (word, rest) = split_word(past_joint(top.rest))
  bottom = try bottom_named(word)
  if not 0 < top.value < bottom { return none }
  Numeral {
    digits: text[..text.size - rest.size],
    is_spelled: true,
    magnitude: Ratio(top.value, bottom),
    step: Ratio(1, bottom),
  }
}

// "A third" is a fraction before "of a", or where it may start a range, but not in "a third cup".
fn stands_alone(fraction: Numeral, after: Str) -> Bool {
  if not lacks_top(fraction) or prose.words(fraction.digits) is [.., "half" | "quarter"] {
    return true
  }

  match prose.words_after(after.trim_prefix(","), 2) {
    ["of", "a" | "an"] => true
    ["to" | "or" | "and", ..] => strip_article(fraction.digits) is not none
    [word, ..] => after.starts_with(",") and (word is "a" | "an" or small_numbers.has(word))
    [] => false
  }
}

fn of_whole(digits: Str, value: Int) -> Numeral {
  last = prose.last_word(digits)
  count = if last == "thousand" { value / 1000 } else { value }
  Numeral {
    digits,
    is_spelled: true,
    // "Five to a hundred" and "one to one hundred" share nothing.
    lends_hundred: count > 100 and closes_with_hundred(prose.words(digits)),
    lends_thousand: last == "thousand" and 1 < count < 1000,
    magnitude: Ratio(value),
    step: step_of_whole("{value}"),
  }
}

fn closes_with_hundred(words: [Text]) -> Bool {
  at = words.find_where(word => power_named(word) is not none) else return false
  words[at..] is ["hundred"] | ["hundred", "thousand"]
}

fn read_whole(text: Str) -> Whole? {
  var total = 0, group = with_hundreds(try read_count(text), none)
  loop {
    (word, rest) = split_word(past_joint(group.rest))
    scale = Scale.from_name(word) else break
    if group.value is not 1..=999 { break }
    total += group.value * Int(10).pow(scale.power)
    next = read_small(past_and(rest)) else return Whole { value: total, rest }
    group = with_hundreds(next, scale.power)
    if not is_tail(group, scale.power) { return Whole { value: total, rest } }
  }

  Whole { value: total + group.value, rest: group.rest }
}

// The count is one in "a hundred" and "the last hundred".
fn read_count(text: Str) -> Whole? {
  if read_small(text) is some(small) { return small }
  rest = strip_word(text, "a") else text
  if power_named(split_word(past_joint(rest)).0) is none { none } else { Whole { value: 1, rest } }
}

// Reads a number from zero to ninety-nine.
fn read_small(text: Str) -> Whole? {
  (word, rest) = split_word(text)
  value = try small_numbers.get(word)
  (next, later) = split_word(past_joint(rest))
  if value >= 20 and small_numbers.get(next) is some(ones) and 1 <= ones <= 9 {
    return Whole { value: value + ones, rest: later }
  }

  Whole { value, rest }
}

// Reads on from the "two" of "two hundred and fifty". `limit` is the power of the last word such as
// "thousand" before it.
fn with_hundreds(count: Whole, limit: Size?) -> Whole {
  if count.value == 0 { return count }
  rest = strip_word(past_joint(count.rest), "hundred") else return count
  if read_small(past_and(rest)) is some(tail) and is_tail(tail, limit) {
    return Whole { value: count.value * 100 + tail.value, rest: tail.rest }
  }

  Whole { value: count.value * 100, rest }
}

// Says whether these words go on from the ones before them. The "three" of "two hundred and three
// hundred" starts a number of its own, and that of "two hundred and three-quarters" is a top.
fn is_tail(tail: Whole, limit: Size?) -> Bool {
  (next, _) = split_word(past_joint(tail.rest))
  if tail.value is not 1..=999 or bottom_named(next) is not none { return false }
  power = power_named(next) else return true
  power > 2 and not (limit is some(last) and power >= last)
}

fn past_and(text: Str) -> Str {
  next = past_joint(text)
  past_joint(strip_word(next, "and") else return next)
}
