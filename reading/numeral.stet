// Reads a number as it's written in prose, and judges its precision from its digits.

import ../numbers/fraction { Fraction }
import ../numbers/ratio { Ratio }
import ./prose
import ./spelled

pub data Numeral {
  // The sign as it was written, such as "−" or "minus ", if there is one.
  sign: Str = "",
  // What follows the sign, such as "1,200.5", "2 1/2" or "twenty-six".
  digits: Str,
  // Whether any of those are words.
  is_spelled: Bool = false,
  // Whether it's part of a number that isn't read, so that its magnitude is wrong.
  is_partial: Bool = false,
  // A word such as " million" with the space before it, and the power of ten that multiplies the
  // digits. The 2 in "2 to 3 million" has the power without the word.
  scale_word: Str = "",
  scale: Size = 0,
  // Whether it closes with a "hundred" or "thousand" that an earlier number may share. "Three
  // hundred thousand" has both, and so does the "two" before it in a range.
  lends_hundred: Bool = false,
  lends_thousand: Bool = false,
  magnitude: Ratio,
  // The writer is taken to have rounded to the nearest multiple of this.
  step: Ratio,
} where step.sign() > 0

pub table Scale | power: Size {
  thousand      | 3
  million       | 6
  billion       | 9
  trillion      | 12
}

pub const scale_words = Set.of(Scale.all.map(scale => copy scale.name))

// These show that a number is there, even where it isn't read.
pub const number_words = prose.word_set("""
  zero one two three four five six seven eight nine ten eleven twelve thirteen fourteen fifteen
  sixteen seventeen eighteen nineteen twenty thirty forty fifty sixty seventy eighty ninety hundred
  thousand dozen half
  """)

pub const tolerance_marks: List<Text> = ["±", "+/-", "+/−", "+-"]

// Each comes before any other that it starts with.
const signs = tolerance_marks.map(mark => "{mark} ")
  + tolerance_marks
  + ["plus or minus ", "+", "-", "−", "–", "minus ", "negative "]

pub const digit_set = ascii_set("0123456789")

pub fn Numeral.is_tolerance(self) -> Bool {
  tolerance_marks.any(mark => @sign.starts_with(mark))
    or prose.strip_phrase(@sign, "plus") is not none
}

pub fn Numeral.is_negative(self) -> Bool { @sign is not "" | "+" and not @is_tolerance() }

pub spec fn Numeral.fraction(self) -> Fraction {
  Fraction.of(
    if @is_negative() { -@magnitude.top() } else { @magnitude.top() },
    @magnitude.bottom(),
  )
}

pub fn Numeral.value(self) -> Ratio {
  claim result.fraction() == @fraction()

  if @is_negative() { @magnitude.negated() } else { @magnitude }
}

pub fn Numeral.looks_like_year(self) -> Bool { @digits.to_int() is some(1000..=2200) }

pub fn Numeral.is_whole(self) -> Bool { @scale == 0 and not @step.is_below(Ratio(1)) }

// Says whether it ends with a fraction, as 3/4 and "two and a half" do.
pub fn Numeral.has_fraction(self) -> Bool {
  @scale == 0 and @step.is_below(Ratio(1)) and (@is_spelled or not @digits.has('.'))
}

pub fn Numeral.is_one_digit(self) -> Bool {
  if @is_spelled { @is_whole() and @magnitude.is_below(Ratio(10)) } else { @digits.size == 1 }
}

pub fn Numeral.is_below_one(self) -> Bool { @magnitude.is_below(Ratio(1)) }

// Says whether it starts with "a" or "an", as "a hundred" does.
pub fn Numeral.has_article(self) -> Bool {
  @sign == "" and prose.strip_article(@digits) is not none
}

pub fn Numeral.size(self) -> Size { @sign.size + @digits.size + @scale_word.size }

pub fn Numeral.set_scale(edit self, scale: Size) {
  require @scale == 0

  @scale = scale
  @magnitude = @magnitude.times(Ratio.power_of_ten(scale))
  @step = @step.times(Ratio.power_of_ten(scale))
}

// Multiplies it by a shared "hundred" or "thousand". It's then as precise as its digits would be.
pub fn Numeral.multiply(edit self, power: Size) {
  @magnitude = @magnitude.times(Ratio.power_of_ten(power))
  whole = @magnitude.nearest()
  @step = if @magnitude.equals(Ratio.whole(whole)) {
    step_of_whole(whole.decimal())
  } else {
    @step.times(Ratio.power_of_ten(power))
  }
}

// Reads the number at the start of the text.
pub fn read_numeral(text: Str) -> Numeral? {
  var numeral = try read_signed(text)
  if numeral.is_spelled { return numeral }
  after = text[numeral.size()..]
  word = after.strip_prefix("-") else prose.skip_space(after)
  for scale in Scale.all {
    rest = prose.strip_phrase(word, scale.name) else continue
    if prose.starts_with_letter(rest) { continue }
    numeral.scale_word = after[..after.size - rest.size]
    numeral.set_scale(scale.power)
  }

  numeral
}

fn read_signed(text: Str) -> Numeral? {
  if read_unsigned(text) is some(numeral) { return numeral }
  rest = try strip_sign(text)
  Numeral { ..try read_unsigned(rest), sign: text[..text.size - rest.size] }
}

// Reads the "a" or "an" at the start of the text as one, with any sign before it.
pub fn read_article(text: Str) -> Numeral? {
  unsigned = strip_sign(text) else text
  rest = try prose.strip_article(unsigned)
  Numeral {
    sign: text[..text.size - unsigned.size],
    digits: unsigned[..unsigned.size - rest.size],
    is_spelled: true,
    magnitude: Ratio(1),
    step: Ratio(1),
  }
}

fn strip_sign(text: Str) -> Str? {
  from text

  first = (try text.get(0)).lower_ascii()
  for sign in signs {
    if sign[0] == first and prose.strip_phrase(text, sign) is some(rest) { return rest }
  }

  none
}

fn read_unsigned(text: Str) -> Numeral? {
  if (try text.get(0)).is_letter() { return spelled.read(text) }
  if read_fraction(text) is some(fraction) { return fraction }
  point = end_of_whole_part(text)
  if text.get(point) == '.' and prose.starts_with_digit(text[point + 1..]) {
    end = text.bytes.skip(point + 1, digit_set)
    digits = text[..end]
    return Numeral {
      digits,
      magnitude: value_of(digits),
      step: Ratio.power_of_ten(point + 1 - end),
    }
  }

  // A padded number such as 007 is a code, or part of a date.
  if point == 0 or (point > 1 and text[0] == '0') { return none }
  whole = text[..point]
  rest = text[point..].strip_prefix("-")
    else prose.strip_phrase(text[point..], " and ")
    else prose.skip_space(text[point..])
  if read_fraction(rest) is some(fraction) {
    return Numeral {
      digits: text[..text.size - rest.size + fraction.size()],
      magnitude: value_of(whole).plus(fraction.magnitude),
      step: fraction.step,
    }
  }

  numeral = Numeral { digits: whole, magnitude: value_of(whole), step: step_of_whole(whole) }
  spelled.with_fraction(text, numeral) else numeral
}

// Commas only belong to a number if they mark off groups of three digits.
fn end_of_whole_part(text: Str) -> Size {
  var end = text.bytes.skip(0, digit_set)
  if end == 0 or end > 3 or text[0] == '0' { return end }
  while text.get(end) == ',' and text.bytes.skip(end + 1, digit_set) == end + 4 { end += 4 }
  end
}

// Trailing zeros only hold places, but the first two digits always count. So 10 is taken to the
// nearest 1, and 3,000 to the nearest 100.
pub fn step_of_whole(whole: Str) -> Ratio {
  digits = whole.replace(",", "")
  significant = max(digits.trim_end_chars("0").size, min(digits.size, 2))
  Ratio.power_of_ten(digits.size - significant)
}

fn value_of(digits: Str) -> Ratio {
  Ratio.parse(digits.replace(",", "")) else panic("only digits and a point were taken")
}

// Reads a proper fraction, such as "3/8" or "½". One such as 24/7 isn't an amount.
pub fn read_fraction(text: Str) -> Numeral? {
  first = try prose.first_char(text)
  if vulgar_fraction(first) is some((parts, whole)) {
    return Numeral {
      digits: text[..first.utf8_size()],
      magnitude: Ratio(parts, whole),
      step: Ratio(1, whole),
    }
  }

  if first is not '1'..='9' { return none }
  slash = text.bytes.skip(0, digit_set)
  rest = try (text[slash..].strip_prefix("/") else text[slash..].strip_prefix("\u{2044}"))
  size = rest.bytes.skip(0, digit_set)
  if size == 0 { return none }
  numerator = value_of(text[..slash])
  denominator = value_of(rest[..size])
  if not numerator.is_below(denominator) { return none }
  Numeral {
    digits: text[..text.size - rest.size + size],
    magnitude: numerator.over(denominator),
    step: Ratio(1).over(denominator),
  }
}

table vulgar_fraction(char: Char) -> (Int, Int)? {
  '½'  => (1, 2)
  '⅓'  => (1, 3)
  '⅔'  => (2, 3)
  '¼'  => (1, 4)
  '¾'  => (3, 4)
  '⅛'  => (1, 8)
  '⅜'  => (3, 8)
  '⅝'  => (5, 8)
  '⅞'  => (7, 8)
  else => none
}
