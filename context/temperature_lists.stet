// Recognizes a temperature that may share its neighbor's cue, as in "10°F or 20°F warmer".

import ../reading/measurement { Measurement }
import ./existing_conversions
import ./temperature

// Marks each temperature that's read as a level, but is listed with a change.
pub fn mark_mixed(found: [Measurement]) -> List<Bool> {
  claim result.size == found.size

  var is_mixed = List.filled(found.size, false), start = 0
  while start < found.size {
    members = run_from(found, start)
    if is_list(found, members) and members.any(index => is_change(found, index)) {
      for index in members { is_mixed[index] = not is_change(found, index) }
    }

    start = existing_conversions.next_after(found, members[members.size - 1])
  }

  is_mixed
}

// Returns the measurement at `start`, and the temperatures that commas, "and" or "or" join to it.
fn run_from(found: [Measurement], start: Size) -> List<Size> {
  var members: List<Size> = [start], last = start
  while found[last].is_temperature()
      and gap_after(found, last) is "," | "and" | "or" | ", and" | ", or"
      and found.get(existing_conversions.next_after(found, last))?.is_temperature() == true {
    last = existing_conversions.next_after(found, last)
    members.push(last)
  }

  members
}

// "68°F, 9°F warmer" and "68°F, or 9°F warmer" aren't lists.
fn is_list(found: [Measurement], members: [Size]) -> Bool {
  [.., previous, _] = members else return false
  gap = gap_after(found, previous)
  gap is "and" | "or" or (gap != "," and members.size > 2)
}

fn gap_after(found: [Measurement], index: Size) -> Str {
  existing_conversions.text_after(found, index).trim()
}

fn is_change(found: [Measurement], index: Size) -> Bool {
  temperature.has_cue(found[index], existing_conversions.text_after(found, index))
}
