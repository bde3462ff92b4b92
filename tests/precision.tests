// Converts drawn measurements, and measures what's printed against the model.

import remeasure { System }
import ./helpers { converted }
import ./model { Drawn, Model, Printed, Stated, Written, expect_close, read_back }

// Returns the conversion of a phrase. The word that's put after it shows that "in" or "st" is a
// unit.
fn result_of(phrase: Str, unit: Model, system: System) -> Text {
  cue = if unit.quantity == :mass { " heavier" } else { " wide" }
  output = converted(phrase + cue, system, :replace)
  output.strip_suffix(cue) else panic("{output}")
}

fn checked(result: Str, original: Stated, system: System) -> Printed {
  found = read_back(result)
  expect found.unit.system == system
  expect_close(found, original)
  found
}

test "the model has every standard unit" {
  for row in remeasure.standard_rows() {
    expect Model.all.any(unit => unit.symbol == (row.symbols.first() else row.names[0].plural))
  }
}

test "an amount in any form and unit stays within half of its last digit" (drawn: Drawn) {
  for unit in Model.all {
    (amount, system) = (Stated { number: drawn.number(), unit }, unit.other_system())
    _ = checked(result_of("{amount}", unit, system), amount, system)
  }
}

fn expect_sound_range(first: Stated, second: Stated) {
  system = first.unit.other_system()
  result = result_of("{first} to {second}", first.unit, system)
  [left, right] = result.split_text(" to ").list() else panic("{result}")
  (start, end) = (checked(left, first, system), checked(right, second, system))
  expect start.unit == end.unit

  (was_start, was_end) = (first.value_in(start.unit), second.value_in(start.unit))
  if was_start < was_end { expect start.value < end.value }
  if was_start > was_end { expect start.value > end.value }
}

test "a range keeps one unit, its precision and its order" (low: Written, far: Written?) {
  // Ends that differ only in their last digit are the likeliest to meet.
  high = far else Written { ..low, digits: low.digits - low.digits.sign() }
  for unit in Model.all {
    expect_sound_range(
      Stated { number: low.number(), unit },
      Stated { number: high.number(), unit },
    )
  }
}
