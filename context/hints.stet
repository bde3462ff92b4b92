// Recognizes a small temperature whose sentence hints that it may be a change, as in "limit warming
// to 1.5°C". Words can't settle these, so they're refused and not guessed at.

import unicode
import ../numbers/ratio { Ratio }
import ../reading/measurement { Amount, Measurement }
import ../reading/prose
import ../units/unit_table { Unit }
import ./ambiguity
import ./existing_conversions
import ./temperature

// One of a sentence's measurements is a small temperature, and has a hint. `is_paired` marks those
// that already have a conversion.
pub spec fn is_hinted(found: [Measurement], is_paired: [Bool], index: Size) -> Bool {
  opaque

  index < found.size
    and is_small(found[index])
    and (has_later_hint(found[index])
      or has_hinting_word(found[index].before)
      or has_hint_among(found, is_paired, index))
}

// One of the first `count` measurements is a change, or has a hinting word before it.
spec fn has_hint_among(found: [Measurement], is_paired: [Bool], count: Int) -> Bool {
  any index in 0..min(count, found.size) {
    has_hinting_word(found[index].before) or is_change(found, is_paired, index)
  }
}

spec fn is_small(found: Measurement) -> Bool {
  opaque

  found.is_temperature() and every amount in found.amounts {
    value = amount.term.numeral.fraction()
    0 < value.top < value.bottom * if is_fahrenheit(amount.mention.unit) { 18 } else { 10 }
  }
}

pub fn mark_hinted(found: [Measurement], is_paired: [Bool]) -> List<Bool> {
  require is_paired.size == found.size
  claim result.size == found.size
  claim every index in 0..found.size { result[index] == is_hinted(found, is_paired, index) }

  var is_marked = List.filled(found.size, false), has_earlier_hint = false
  last = find_last_small(found) else return is_marked
  for index, current in found[..=last] {
    invariant index > last or has_earlier_hint == has_hint_among(found, is_paired, index)
    invariant every at in 0..found.size {
      is_marked[at] == (at < index and is_hinted(found, is_paired, at))
    }

    has_earlier_hint = has_earlier_hint or has_hinting_word(current.before)
    is_marked[index] =
      is_small_temperature(current) and (has_earlier_hint or has_later_hint(current))
    has_earlier_hint = has_earlier_hint or (index < last and is_change(found, is_paired, index))
  }

  is_marked
}

// No hint needs to be looked for after this one.
fn find_last_small(found: [Measurement]) -> Size? {
  claim if result is some(last) { last < found.size }
  claim every at in (result else -1) + 1..found.size { not is_small(found[at]) }

  for index in reverse 0..found.size {
    if is_small_temperature(found[index]) { return index }
  }

  none
}

fn has_later_hint(found: Measurement) -> Bool {
  prose.words_after(found.after, 1) is ["above" | "below"]
}

// A change that has been converted still counts, or a second run would find no hint.
fn is_change(found: [Measurement], is_paired: [Bool], index: Size) -> Bool {
  found[index].is_temperature()
    and (is_paired[index] or not ambiguity.may_be_prose(found[index]))
    and temperature.has_change(found[index], existing_conversions.text_after(found, index))
}

fn is_small_temperature(found: Measurement) -> Bool {
  claim result == is_small(found)

  found.is_temperature() and found.amounts.all(is_small_amount)
}

pub fn is_small_amount(amount: Amount) -> Bool {
  value = amount.term.numeral.value()
  value.sign() > 0
    and value.is_below(Ratio(if is_fahrenheit(amount.mention.unit) { 18 } else { 10 }))
}

// Its size doesn't tell, since a caller's table may have any base unit.
fn is_fahrenheit(unit: Unit) -> Bool {
  unit.is_called("°F") or unit.row.names.any(name => prose.words(name.singular).has("fahrenheit"))
}

fn has_hinting_word(text: Str) -> Bool {
  var rest = text
  while rest != "" {
    if prose.words_before(rest, 2) is ["warming", ..]
        | ["rise" | "increase", "a" | "an" | "the" | "temperature"] {
      return true
    }

    (head, _) = unicode.split_suffix_where(rest, unicode.is_letter)
    rest = unicode.split_suffix_where(head, char => not unicode.is_letter(char)).0
  }

  false
}
