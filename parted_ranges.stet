// Keeps both ends of "half a mile to just over a mile" in one unit. Those words part the ends into
// two measurements, which would otherwise each pick their own.

import ./conversion { Conversion }
import ./finding { Finding, Outcome }
import ./reading/articles
import ./reading/measurement { Measurement }
import ./units/restating { Sense }
import ./units/unit_table { System, UnitTable }
import ./writing/wording

// Converts the ends of each such range together, or else leaves them all alone.
pub fn align(
  text: Str,
  found: [Measurement],
  edit findings: List<Finding>,
  units: UnitTable,
  system: System,
) {
  require findings.size == found.size
  claim only_revises(findings, old findings)

  var start = 0
  while start < found.size {
    end = end_of_range(text, found, start)
    if end > start + 1 {
      outcomes = together(found[start..end], findings[start..end], units, system)
      for index in start..end {
        if findings[index].outcome is :converted(_) {
          findings[index].outcome = outcomes[index - start]
        }
      }
    }

    start = end
  }
}

// The findings are in the same places, and nothing is converted that wasn't before.
pub spec fn only_revises(new: [Finding], original: [Finding]) -> Bool {
  new.size == original.size and every index in 0..new.size {
    new[index].start == original[index].start
      and new[index].end == original[index].end
      and (new[index].outcome is not :converted(_) or original[index].outcome is :converted(_))
  }
}

fn end_of_range(text: Str, found: [Measurement], start: Size) -> Size {
  for index in start + 1..found.size {
    (first, second) = (found[index - 1].last(), found[index].amounts[0])
    has_article = first.term.is_article or second.term.is_article
    if not (has_article and articles.are_ends(text, first, second)) { return index }
  }

  found.size
}

// Returns an outcome for each end, given what it would have by itself.
fn together(
  ends: [Measurement],
  apart: [Finding],
  units: UnitTable,
  system: System,
) -> List<Outcome> {
  if apart.first_where(own => own.outcome is not :converted(_) | :already_in_system) is some(left) {
    return List.filled(ends.size, left.outcome)
  }

  amounts = ends.flat_map(end => end.amounts)
  senses = amounts.map(amount => if amount.is_tolerance() { Sense.change } else { Sense.level })
  all = conversion.convert(amounts, senses, units, system)
    else panic("each end has a unit to become")

  // An end that's in the target system stays as written, so its unit has to suit the others.
  if ends.any(
    end => end.is_in(system) and end.amounts.any(amount => amount.mention.unit.id != all.unit.id)
  ) {
    return List.filled(ends.size, Outcome.unclear)
  }

  var outcomes = List<Outcome>(), at = 0
  for end in ends {
    figures = copy all.figures[at..at + end.amounts.size]
    outcomes.push(:converted(wording.write(end, Conversion { unit: all.unit, figures })))
    at += end.amounts.size
  }

  outcomes
}
