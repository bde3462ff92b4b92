// Tells a range of changes from a change and its destination, which is the temperature that it led
// to. Both have the form "5°F to 70°F".
//
// The two amounts are either linked in one measurement, or parted by words such as "just over".
// That and the words before them give what the second is:
//
//              After "rose" or the like         After "a rise of" or the like
//     Linked   A destination, unless it's near  The end of a range
//     Parted   A destination                    A destination, unless it's near
//
// A near one may be either, so it's refused.

import ../numbers/ratio { Ratio }
import ../reading/link { Link }
import ../reading/measurement { Amount, Measurement }
import ../reading/prose { word_set }
import ../units/restating { Sense }
import ./hints
import ./temperature

// What the second amount is to the first.
pub type Role = range_end | destination | undecided

// A greater second amount is near if it's small, or less than this many times the first. Both
// limits are rules of thumb. The first refuses "fell 10°F to 30°F" and converts "rose 9°F to 68°F".
// The second has to be lower to convert "a drop of 20°F to just under 50°F".
const linked_limit = 5
const parted_limit = 2

// `lead` has the words before the measurement, nearest first, which make its first amount a change.
pub fn judge_linked(found: Measurement, lead: [Text]) -> Role {
  claim if result == :destination {
    found.amounts.size == 2 and not found.amounts[1].is_tolerance()
  }

  [first, second] = found.amounts else return :range_end
  if second.link != :to or second.is_tolerance() or not first.term.has_degrees() {
    return :range_end
  }

  if lead is ["of", ..] { return :range_end }

  // The first amount's sign is ignored here, so "changed by -20°F to 30°F" is near.
  is_within_limit = not second.term.numeral.is_negative()
    and is_a_little_more(first.magnitude(), second.magnitude(), linked_limit)
  if is_within_limit or rises_to_small(first, second) { :undecided } else { :destination }
}

// One of these leads to a temperature, which "swings" or "a difference" doesn't.
const moves =
  word_set("rise drop fall increase decrease jump decline reduction change warming cooling")

// `link` would join the two measurements, but for the words before the second.
pub fn judge_parted(earlier: Measurement, link: Link?, later: Measurement) -> Role {
  if link != :to or temperature.is_level(earlier) or temperature.has_cue(later, later.after) {
    return :range_end
  }

  lead = temperature.lead_of(earlier)
  if lead is not ["of", ..] { return :destination }
  if not lead.first_items(6).any(word => moves.has(word)) { return :range_end }

  (first, second) = (earlier.last(), later.amounts[0])
  is_within_limit =
    is_a_little_more(first.signed_magnitude(), second.signed_magnitude(), parted_limit)
  if not (is_within_limit or rises_to_small(first, second)) { return :destination }
  if second.is_tolerance() { :range_end } else { :undecided }
}

// Says whether a parted range's second end is undecided, even when the range is read `whole`, with
// these senses. That may make it a temperature, and a closing "above normal" covers every end.
pub fn stays_undecided(ends: [Measurement], whole: Measurement, senses: [Sense]) -> Bool {
  (second, last) = (ends[0].amounts.size, ends[ends.size - 1])
  senses[second] == :change
    and judge_parted(ends[0], whole.amounts[second].link, ends[1]) == :undecided
    and not temperature.has_cue(last, last.after)
}

fn is_a_little_more(first: Ratio, second: Ratio, limit: Int) -> Bool {
  first.is_below(second) and second.is_below(first.times(Ratio(limit)))
}

// As in "will rise by 1.1°C to 6.4°C".
fn rises_to_small(first: Amount, second: Amount) -> Bool {
  hints.is_small_amount(second) and first.signed_magnitude().is_below(second.signed_magnitude())
}
