// Writes a result in the style of its original.

import ../conversion { Conversion, Major }
import ../numbers/fraction { Fraction }
import ../numbers/printing { Style, spells }
import ../numbers/ratio { Ratio }
import ../numbers/rounding { Figure }
import ../reading/measurement { Amount, Measurement }
import ../reading/numeral { Numeral }
import ../reading/prose
import ../reading/scales
import ../reading/term { Term }
import ../units/unit_table { Unit }

pub fn write(original: Measurement, converted: Conversion) -> Text {
  require converted.figures.size == original.amounts.size

  if converted.major is some(major) {
    return write_compound(original, converted.figures[0], major, converted.unit)
  }

  keeps_scale = keeps_scale_words(original.amounts, converted.figures)
  write_series(original, converted.figures, converted.unit, keeps_scale)
}

// Writes each of the measurements that were converted together as the ends of a range.
pub fn write_ends(ends: [Measurement], converted: Conversion) -> List<Text> {
  keeps_scale = keeps_scale_words(ends.flat_map(end => end.amounts), converted.figures)
  var written = List<Text>(), at = 0
  for end in ends {
    figures = converted.figures[at..at + end.amounts.size]
    written.push(write_series(end, figures, converted.unit, keeps_scale))
    at += end.amounts.size
  }

  written
}

fn write_series(original: Measurement, figures: [Figure], unit: Unit, keeps_scale: Bool) -> Text {
  var out = ""
  for index, amount in original.amounts {
    number = write_number(figures[index], amount.term, keeps_scale)
    out.add(write_link(amount, out, number))
    out.add(number)
    if amount.term.mention is none { continue }
    out.add(write_unit(unit, amount, number, is_adjective(original, amount)))
  }

  out
}

// `total` counts the minor unit.
fn write_compound(original: Measurement, total: Figure, major: Major, minor: Unit) -> Text {
  (first, second) = printing.compound(total, major.parts)
  amount = original.last()
  stays_singular = is_adjective(original, amount)
  first
    + write_unit(major.unit, amount, first, stays_singular)
    + (if amount.term.joint == "-" { "-" } else { " " })
    + second
    + write_unit(minor, amount, second, stays_singular)
}

// Keeps the writer's link, unless it would give "-12--7" or "23 cmx33 cm".
fn write_link(amount: Amount, written: Str, number: Str) -> Text {
  if amount.link == :dash and not prose.starts_with_digit(number) { return " to " }
  if prose.starts_with_letter(amount.lead) and prose.last_char(written) is not some('0'..='9') {
    return " {on_one_line(amount.lead.trim())} "
  }

  on_one_line(amount.lead)
}

// A word such as "million" is kept, unless it would give "0.008 million", or "400 to 202 million"
// for a plain 400.
fn keeps_scale_words(amounts: [Amount], figures: [Figure]) -> Bool {
  for index, amount in amounts {
    scale = amount.term.numeral.scale
    if scale == 0 { continue }
    magnitude = figures[index].value().abs()
    if magnitude.is_below(Ratio.power_of_ten(scale)) { return false }
    if index > 0
        and scales.may_share_scale(amounts[index - 1].term, amount)
        and scales.looks_scaled(figures[index - 1].value().abs(), magnitude, amount) {
      return false
    }
  }

  true
}

fn write_number(figure: Figure, original: Term, keeps_scale: Bool) -> Text {
  // Between the sign and any word such as "million", the digits count how many of those there are.
  claim if write_sign(figure, original.numeral) returns sign
      and write_scale_word(original, keeps_scale) returns word {
    scale = if keeps_scale { original.numeral.scale } else { 0 }
    count = Fraction.at_place(figure.digits.value(), figure.place - scale).abs()
    sign.size + word.size <= result.size
      and result.starts_with(sign)
      and result.ends_with(word)
      and spells(result.bytes[sign.size..result.size - word.size], count)
  }

  place = if keeps_scale { figure.place - original.numeral.scale } else { figure.place }
  style = Style {
    keeps_zeros: original.numeral.digits.has('.') or original.last_part is not none,
    has_commas: not omits_commas(original.numeral),
  }

  write_sign(figure, original.numeral)
    + printing.unsigned(Figure { digits: figure.digits, place }, style)
    + write_scale_word(original, keeps_scale)
}

fn write_scale_word(original: Term, keeps_scale: Bool) -> Text {
  if not keeps_scale { return "" }

  // Nothing comes before the word in "a million-mile warranty" or "the first million miles".
  if prose.starts_with_letter(original.numeral.scale_word) {
    return (if original.joint == "-" { "-" } else { " " }) + original.numeral.scale_word
  }

  on_one_line(original.numeral.scale_word)
}

fn omits_commas(original: Numeral) -> Bool { original.digits.bytes.skip(0, numeral.digit_set) > 3 }

fn write_sign(figure: Figure, original: Numeral) -> Text {
  // The writer's own sign is only used where it means the right thing.
  claim if on_one_line(original.sign) returns own {
    if figure.digits.value() < 0 {
      result == "-" or (original.is_negative() and result == own)
    } else {
      result == "" or (not original.is_negative() and result == own)
    }
  }

  is_negative = figure.digits.sign() < 0
  if is_negative == original.is_negative() { return on_one_line(original.sign) }
  if is_negative { "-" } else { "" }
}

// The unit stays singular in "a 10-mile hike", "the 10 mile mark" and "a 1 mile walk".
fn is_adjective(original: Measurement, amount: Amount) -> Bool {
  if amount.term.joint == "-" { return true }
  if amount.mention.form != :singular { return false }
  (amount.term.last_part is none and amount.is_singular_for_many())
    or prose.words_before(original.before, 1) is ["a" | "an"]
}

// Writes the unit, and what joins it to its number.
fn write_unit(unit: Unit, original: Amount, number: Str, stays_singular: Bool) -> Text {
  joint = on_one_line(original.term.joint)
  if original.mention.form == :symbol and unit.row.symbols.first() is some(symbol) {
    // A mark such as ′ always touches its number, which says nothing of the writer's taste.
    can_touch = not symbol.has(' ')
      and (prose.starts_with_letter(original.mention.text) or not prose.starts_with_letter(symbol))
    return if joint == "" and not can_touch { " {symbol}" } else { joint + symbol }
  }

  name = unit.row.names[0]
  var word =
    in_case_of(original, if number == "1" or stays_singular { name.singular } else { name.plural })
  if original.mention.is_hyphenated() { word = word.replace(" ", "-") }
  "{if joint == "" { " " } else { joint }}{word}"
}

fn in_case_of(original: Amount, name: Str) -> Text {
  model = original.mention.text
  if original.mention.form == :symbol or model[0] is not 'A'..='Z' { return name }

  // The capital in "20 Celsius" is the name's own.
  spaced = model.replace("-", " ")
  if original.mention.unit.row.names.any(listed => listed.plural.replace("-", " ") == spaced) {
    return name
  }

  if model == model.upper_ascii() { return name.upper_ascii() }
  name.split(' ').map(word => capitalized(word)).join(" ")
}

fn capitalized(word: Str) -> Text {
  first = word.first_chars(1)
  if word == "per" { word } else { first.upper_ascii() + word[first.size..] }
}

// Turns each line break, and the indentation around it, into one space.
fn on_one_line(text: Str) -> Text {
  var out = ""
  for index, line in text.split('\n') {
    out = if index == 0 { line } else { "{out.trim_end()} {line.trim_start()}" }
  }

  out
}
