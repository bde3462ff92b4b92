// Writes a figure's digits, in such a way that they read back as the same number.

import big { Integer }
import ./fraction { Fraction, ten_to }
import ./rounding { Figure }

pub data Style { keeps_zeros: Bool = true, has_commas: Bool = false }

// The text is a decimal such as "1,200.50", with no sign, and has this value.
pub spec fn spells(text: [u8], value: Fraction) -> Bool {
  opaque

  point = text.find_where(byte => byte == '.') else text.size
  whole = text[..point].filter(byte => byte != ',')
  decimals = text[min(point + 1, text.size)..]
  whole.size > 0
    and are_digits(whole)
    and are_digits(decimals)
    and value_of(whole, decimals).equals(value)
}

spec fn are_digits(text: [u8]) -> Bool {
  every byte in text { '0' <= byte <= '9' }
}

spec fn value_of(whole: [u8], decimals: [u8]) -> Fraction {
  one = ten_to(decimals.size)
  Fraction.of(value_of_digits(whole, 10) * one + value_of_digits(decimals, 10), one)
}

pub fn unsigned(figure: Figure, style: Style = Style {}) -> Text {
  claim spells(result, figure.fraction().abs())

  size = figure.value().abs()
  parts = size.numerator.div_rem_floor(size.denominator) else panic("a denominator is never zero")
  whole = write_whole(parts.quotient, style.has_commas)
  decimals = write_decimals(parts.remainder, max(-figure.place, 0))
  kept = if style.keeps_zeros { decimals[..] } else { without_zeros(decimals) }
  text = "{whole}{if kept == "" { "" } else { "." }}{kept}"

  proof power_of_sum(10, kept.size, decimals.size - kept.size)
  proof parts_read_back(
    text,
    whole,
    kept,
    parts.quotient.value(),
    ten_to(decimals.size - kept.size),
    size.fraction(),
  )
  text
}

// Writes the two numbers of a compound.
pub fn compound(total: Figure, per_major: Integer) -> (Text, Text) {
  claim if total.split(per_major) returns (whole, rest) {
    spells(result.0, whole.fraction()) and spells(result.1, rest.fraction())
  }

  (major, minor) = total.split(per_major)
  (unsigned(major), unsigned(minor))
}

fn write_whole(number: Integer, has_commas: Bool) -> Text {
  proved require number.value() >= 0
  claim result.bytes.filter(byte => byte != ',') == signed_decimal(number.value())
  claim not result.bytes.has('.')

  proof decimal_without_commas(number.value())
  digits = number.decimal()
  if has_commas { digits.with_commas() } else { digits }
}

fn write_decimals(number: Integer, count: Size) -> Text {
  proved require 0 <= number.value() < ten_to(count)
  claim result.size == count
    and are_digits(result)
    and value_of_digits(result, 10) == number.value()

  if count == 0 { return "" }
  digits = number.decimal()
  proof has_few_digits(number.value(), count)
  proof digits_are_characters(digits)
  proof leading_zeros_add_nothing(count - digits.size, digits)
  digits.pad_start(count, '0')
}

fn without_zeros(decimals: Str) -> Str {
  claim result.bytes.is_prefix_of(decimals)
  claim value_of_digits(decimals, 10)
    == value_of_digits(result, 10) * ten_to(decimals.size - result.size)

  kept = decimals.trim_end_chars("0")
  proof trailing_zeros_multiply(decimals, kept.size)
  kept
}

proof fn digits_are_characters(digits: [u8]) {
  require are_digits(digits)
  claim digits.char_count() == digits.size
}

proof fn has_few_digits(number: Int, count: Int) {
  require count > 0 and 0 <= number < ten_to(count)
  claim signed_decimal(number).size <= count

  if number >= 10 { has_few_digits(number / 10, count - 1) }
}

proof fn leading_zeros_add_nothing(count: Int, digits: [u8]) {
  require count >= 0
  decreases count + digits.size
  claim value_of_digits(repeated_byte('0', count) + digits, 10) == value_of_digits(digits, 10)

  if digits.size > 0 {
    leading_zeros_add_nothing(count, digits[..digits.size - 1])
  } else if count > 0 {
    leading_zeros_add_nothing(count - 1, digits)
  }
}

proof fn trailing_zeros_multiply(digits: [u8], end: Int) {
  require 0 <= end <= digits.size and every at in end..digits.size { digits[at] == '0' }
  claim value_of_digits(digits, 10)
    == value_of_digits(digits[..end], 10) * ten_to(digits.size - end)

  if end < digits.size { trailing_zeros_multiply(digits[..digits.size - 1], end) }
}

// `dropped` is ten to the power of how many zeros were dropped.
proof fn parts_read_back(
  text: [u8],
  whole: [u8],
  decimals: [u8],
  number: Int,
  dropped: Int,
  value: Fraction,
) {
  require text == if decimals.size == 0 { whole } else { whole + ['.'] + decimals }
  require number >= 0 and whole.filter(byte => byte != ',') == signed_decimal(number)
  require not whole.has('.') and are_digits(decimals)
  require value.bottom == ten_to(decimals.size) * dropped
  require value.top == number * value.bottom + value_of_digits(decimals, 10) * dropped
  claim spells(text, value)
}
