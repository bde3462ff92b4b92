// Recognizes a small temperature whose sentence hints that it may be a change, as in "limit warming
// to 1.5°C". Words can't settle these, so they're refused and not guessed at.

import unicode
import ../numbers/ratio { Ratio }
import ../reading/measurement { Amount, Measurement }
import ../reading/prose
import ../units/unit_table { Unit }
import ./ambiguity
import ./repeats
import ./temperature

// Marks each of a sentence's measurements that's a small temperature with a hint. `is_paired` marks
// those that already have a conversion.
pub fn mark_doubtful(found: [Measurement], is_paired: [Bool]) -> List<Bool> {
  require is_paired.size == found.size

  var is_doubtful = List.filled(found.size, false), has_earlier_hint = false
  last = found.find_last_where(is_small_temperature) else return is_doubtful
  for index, current in found[..=last] {
    has_earlier_hint = has_earlier_hint or has_hinting_word(current.before)
    is_doubtful[index] = is_small_temperature(current)
      and (has_earlier_hint or prose.words_after(current.after, 1) is ["above" | "below"])

    if has_earlier_hint or index == last or not current.is_temperature() { continue }

    // A change that has been converted still counts, or a second run would find no hint.
    has_earlier_hint = (is_paired[index] or not ambiguity.may_be_prose(current))
      and temperature.has_change(current, repeats.text_after(found, index))
  }

  is_doubtful
}

fn is_small_temperature(found: Measurement) -> Bool {
  found.is_temperature() and found.amounts.all(is_small)
}

fn is_small(amount: Amount) -> Bool {
  value = amount.term.numeral.value()
  value.sign() > 0
    and value.is_below(Ratio(if is_fahrenheit(amount.mention.unit) { 18 } else { 10 }))
}

// Its size doesn't tell, since a caller's table may have any base unit.
fn is_fahrenheit(unit: Unit) -> Bool {
  unit.is_called("°F") or unit.row.names.any(name => prose.words(name.singular).has("fahrenheit"))
}

fn has_hinting_word(text: Str) -> Bool {
  var rest = text
  while rest != "" {
    if prose.words_before(rest, 2) is ["warming", ..]
        | ["rise" | "increase", "a" | "an" | "the" | "temperature"] {
      return true
    }

    (head, _) = unicode.split_suffix_where(rest, unicode.is_letter)
    rest = unicode.split_suffix_where(head, char => not unicode.is_letter(char)).0
  }

  false
}
