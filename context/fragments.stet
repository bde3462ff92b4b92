// Recognizes a measurement that may be only part of what the writer said, or that may have taken in
// a number that isn't its own. Converting one would give a wrong answer.

import unicode
import ../numbers/ratio { Ratio }
import ../reading/dates
import ../reading/link { may_make_range }
import ../reading/measurement { Amount, Measurement }
import ../reading/numeral { digit_set, number_words }
import ../reading/prose
import ../reading/spelled
import ../reading/term { follows_between }
import ./half_ranges { is_half_of_range }

pub fn may_be_misread(found: Measurement) -> Bool {
  is_half_of_range(found)
    or has_part_in_words(found)
    or may_lack_larger_part(found)
    or found.any_neighbors(may_continue_last_part)
    or may_lack_smaller_part(found)
    or found.amounts.any(amount => amount.term.last_part?.may_be_separate == true)
    or may_end_longer_number(found)
    or may_lack_sign(found)
    or dates.may_be_year(found.amounts[0].term, found.before)
    or may_be_day(found)
    or may_start_with_count(found)
    or found.amounts.any(may_be_pair)
    or may_have_exponent(found)
    or may_share_thousands(found)
    or found.any_neighbors(may_share_bottom)
    or may_be_two_ends(found)
}

// As in "a dozen feet 10 inches" and "3 miles and a quarter".
fn has_part_in_words(found: Measurement) -> Bool {
  if precedes_fraction(found) { return true }
  prose.words_before(found.before, 2) is ["foot" | "feet" | "pound" | "pounds" | "stone", word]
    and number_words.has(word)
}

fn precedes_fraction(found: Measurement) -> Bool {
  ("and", later) = prose.next_word(found.after) else return false
  next = prose.past_joint(later)
  fraction =
    spelled.read_fraction(next) else return prose.words_after(later, 2) is ["a", "half" | "quarter"]
  rest = next[fraction.size()..]
  match prose.words(fraction.digits) {
    // The half in "3 miles and a half-hour" is the hour's.
    ["a", "half"] => not rest.starts_with("-") or found.after.starts_with("-")
    ["a", "quarter"] => true
    else => prose.is_at_pause(rest)
      or (found.last().term.numeral.is_spelled and not spelled.lacks_top(fraction))
  }
}

// The second end of "5 ft 10–12 in" or "between 5 ft 10 and 11 in" probably has the feet too.
fn may_lack_larger_part(found: Measurement) -> Bool {
  [.., first, second] = found.amounts else return false
  part = first.term.last_part else return false
  not part.is_named
    and may_make_range(second.link)
    and second.mention.unit.size.equals(part.unit_size)
    and second.magnitude().is_below(first.magnitude())
}

// So does that of "5 ft 10 in to 11 in", but not that of "5 ft 10 in to 8 in" or "to 20 in".
fn may_continue_last_part(first: Amount, second: Amount) -> Bool {
  part = first.term.last_part else return false
  (larger_unit, end) = (first.mention.unit.size, second.signed_magnitude())
  may_make_range(second.link)
    and second.term.last_part is none
    and second.mention.unit.size.equals(part.unit_size)
    and first.magnitude().minus(part.whole.times(larger_unit)).is_below(end)
    and end.is_below(larger_unit)
}

// "1 m 80" and "two kilos five hundred" leave out their last unit.
fn may_lack_smaller_part(found: Measurement) -> Bool {
  amount = found.last()
  next = found.after.strip_prefix(" ") else return false
  rest = if spelled.read(next) is some(part) and part.is_whole() {
    next[part.size()..]
  } else {
    next.trim_start_chars(digit_set)
  }

  own = amount.term.numeral
  rest.size < next.size
    and (amount.mention.unit.is_called("m") or amount.mention.unit.is_called("kg"))
    and (own.digits.to_int() is not none or (own.is_spelled and own.is_whole()))
    and (prose.is_at_pause(rest) or prose.words_after(rest, 1) is ["tall"])
}

// "12 500 miles" may be one number, with a space between its groups of digits.
fn may_end_longer_number(found: Measurement) -> Bool {
  first = found.amounts[0].term.numeral
  (head, gap) = unicode.split_suffix_where(found.before, prose.is_space)
  (_, group) = unicode.split_suffix_where(head, unicode.is_digit)
  gap.char_count() == 1
    and 1 <= group.size <= 3
    and first.sign == ""
    and first.digits.bytes.skip(0, digit_set) == 3
}

// As in "− 5°C", "minus about 5°C" and "-10--5°C". Only a temperature's figure depends on its sign.
fn may_lack_sign(found: Measurement) -> Bool {
  if not found.is_temperature() { return false }
  if found.any_neighbors(may_share_sign) { return true }
  first = found.amounts[0].term.numeral
  if first.is_negative() {
    return found.amounts.any(amount => amount.lead != "-" and amount.lead.ends_with("-"))
      or found.amounts.any(amount => amount.lead.ends_with("−"))
  }

  unicode.trim(found.before).ends_with("−")
    or (first.has_article() and prose.words_before(found.before, 1) is ["minus" | "negative"])
    or (prose.words_before(found.before, 2) is [word, "minus" | "negative"]
      and prose.hedges.has(word))
}

// The word in "minus 10-15°C" may cover both ends. The mark in "-20–60°C" doesn't.
fn may_share_sign(first: Amount, second: Amount) -> Bool {
  first.term.numeral.is_negative()
    and prose.starts_with_letter(first.term.numeral.sign)
    and second.link == :dash
    and second.term.numeral.sign == ""
}

// As in "the weigh-in is Aug 21st, 2020".
fn may_be_day(found: Measurement) -> Bool {
  found.last().term.date_part == :day and dates.starts_with_year(found.after)
}

const containers =
  prose.word_set("bags bottles boxes cans containers jars packages packets packs tins")

// A recipe's "2 - 8 oz cans" are two cans.
fn may_start_with_count(found: Measurement) -> Bool {
  found.last().link == :dash
    and found.amounts[0].term.mention is none
    and prose.words_after(found.after, 1).any(word => containers.has(word))
}

// "68/72°F" and "50/60 lb" have the form of a fraction, but nobody would write that one.
fn may_be_pair(amount: Amount) -> Bool {
  (head, tail) = amount.term.numeral.digits.cut('/')
  bottom = (tail else return false).to_int() else return true
  (whole, numerator) = unicode.split_suffix_where(head, unicode.is_digit)
  top = numerator.to_int() else return true
  quantity = amount.mention.unit.row.quantity
  if quantity == :temperature { return (top, bottom) != (1, 2) }

  // Antlers are scored as "152 4/8 inches", but "4 and 6/8 lb" may list three sizes.
  follows_whole = whole != "" and prose.words(whole).is_empty()
  if follows_whole and (bottom <= 16 or bottom is 32 | 64) { return false }

  // A tire's tread is given in thirty-seconds, which aren't reduced.
  if quantity == :length and bottom == 32 and top <= 16 { return false }
  is_usual = bottom is 3 | 4 | 5 | 8 | 10 | 16 | 32 | 64 | 100 | 1000
    and (top.gcd(bottom) == 1 or amount.mention.form == :singular)
  top != 1 and not is_usual
}

// "1.5 x 10-3 m" has lost its superscript.
fn may_have_exponent(found: Measurement) -> Bool {
  found.amounts is [.., base, power]
    and base.link == :times
    and base.term.numeral.digits == "10"
    and base.term.mention is none
    and power.link == :dash
    and power.magnitude().is_below(base.magnitude())
}

// "5-6,000 ft" probably starts at 5,000.
fn may_share_thousands(found: Measurement) -> Bool {
  [first, second] = found.amounts else return false
  if first.term.mention is not none
      or not may_make_range(second.link)
      or not second.term.numeral.digits.ends_with(",000") {
    return false
  }

  thousands = first.magnitude().times(Ratio(1000))
  thousands.is_below(second.magnitude()) and second.magnitude().is_below(thousands.times(Ratio(3)))
}

// "Two or three tenths of a mile" starts at two tenths.
fn may_share_bottom(first: Amount, second: Amount) -> Bool {
  (top, fraction) = (first.term.numeral, second.term.numeral)
  fraction.is_spelled
    and first.term.mention is none
    and (may_make_range(second.link) or second.link == :comma)
    and top.is_whole()
    and top.magnitude.sign() > 0
    and fraction.is_below_one()
    and top.magnitude.times(fraction.step).is_below(fraction.magnitude)
}

// "Between one and three quarters of a mile" isn't one amount.
fn may_be_two_ends(found: Measurement) -> Bool {
  [amount] = found.amounts else return false
  amount.term.numeral.is_spelled
    and prose.words(amount.term.numeral.digits).has("and")
    and follows_between(found.before)
}
