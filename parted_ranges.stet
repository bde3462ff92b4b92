// Keeps both ends of "0.5 miles to just over 1 mile" in one unit. Those words part the ends into
// two measurements, which would otherwise each pick their own.

import ./context/destinations
import ./context/fragments
import ./context/temperature
import ./conversion
import ./finding { Finding, Outcome }
import ./reading/joining
import ./reading/measurement { Measurement }
import ./units/unit_table { System, UnitTable }
import ./writing/wording

// Converts the ends of each such range together, or else leaves them all alone.
pub fn align(
  text: Str,
  found: [Measurement],
  edit findings: List<Finding>,
  units: UnitTable,
  system: System,
) {
  require findings.size == found.size
  claim only_revises(findings, old findings)

  var start = 0
  while start < found.size {
    end = end_of_range(text, found, start)
    if end > start + 1 {
      outcomes = together(text, found[start..end], findings[start..end], units, system)
      for index in start..end {
        if findings[index].outcome is :converted(_) {
          findings[index].outcome = outcomes[index - start]
        }
      }
    }

    start = end
  }
}

// The findings are in the same places, and nothing is converted that wasn't before.
pub spec fn only_revises(new: [Finding], original: [Finding]) -> Bool {
  new.size == original.size and every index in 0..new.size {
    new[index].start == original[index].start
      and new[index].end == original[index].end
      and (new[index].outcome is not :converted(_) or original[index].outcome is :converted(_))
  }
}

fn end_of_range(text: Str, found: [Measurement], start: Size) -> Size {
  for index in start + 1..found.size {
    (first, second) = (found[index - 1], found[index])
    link = joining.parted_link(text, first, second) else return index
    if destinations.judge_parted(first, link, second) == :destination { return index }
  }

  found.size
}

// Returns an outcome for each end, given what it would have by itself.
fn together(
  text: Str,
  ends: [Measurement],
  apart: [Finding],
  units: UnitTable,
  system: System,
) -> List<Outcome> {
  if apart.first_where(own => own.outcome is not :converted(_) | :already_in_system) is some(left) {
    return List.filled(ends.size, left.outcome)
  }

  unclear = List.filled(ends.size, Outcome.unclear)
  whole = joined(text, ends)
  if fragments.may_be_misread(whole) { return unclear }
  senses = temperature.senses(whole) else return unclear
  if destinations.stays_undecided(ends, whole, senses) { return unclear }
  all = conversion.convert(whole.amounts, senses, units, system)
    else panic("each end has a unit to become")

  // An end that's in the target system stays as written, so its unit has to suit the others.
  if ends.any(
    end => end.is_in(system) and end.amounts.any(amount => amount.mention.unit.id != all.unit.id)
  ) {
    return unclear
  }

  wording.write_ends(ends, all).map(written => Outcome.converted(written))
}

// Returns the measurement that would have been read without the words between its ends.
fn joined(text: Str, ends: [Measurement]) -> Measurement {
  from ends

  var amounts = copy ends[0].amounts
  for index in 1..ends.size {
    at = amounts.size
    amounts.extend(ends[index].amounts)
    amounts[at].link = joining.parted_link(text, ends[index - 1], ends[index])
  }

  Measurement { amounts, before: ends[0].before, after: ends[ends.size - 1].after }
}
