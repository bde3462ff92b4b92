// Finds where "a foot" stands for one foot, which is only at an end of a range.

import ../numbers/ratio { Ratio }
import ../units/unit_table { UnitTable }
import ./joining
import ./measurement { Amount, Measurement }
import ./prose
import ./term { read_article }

// Returns where each such end starts. `found` is what the text holds without them.
pub fn find_ends(text: Str, found: [Measurement], units: UnitTable) -> Set<Size> {
  var starts = Set<Size>()
  if found.is_empty() { return starts }
  for index in 0..=found.size {
    earlier: read Measurement? = found.get(index - 1)
    later: read Measurement? = found.get(index)
    (start, stop) = (earlier?.end() else 0, later?.start() else text.size)

    // Most text has no link beside a measurement, and needn't be read again.
    gap = text[start..stop]
    may_join = (earlier is not none and joining.may_start_with_link(gap))
      or (later is not none and joining.may_end_with_link(gap))
    if not may_join { continue }
    ends = read_all(text[..stop], start, units)

    // An end that's read can be joined to another, as in "an inch to a foot to 18 inches".
    if earlier is some(previous) {
      for at, end in ends {
        if not are_ends(text, ends.get(at - 1) else previous.last(), end) { break }
        starts.add(end.term.start)
      }
    }

    if later is some(next) {
      for at, end in reverse ends {
        if not are_ends(text, end, ends.get(at + 1) else next.amounts[0]) { break }
        starts.add(end.term.start)
      }
    }
  }

  starts
}

// Reads each "a foot" and the like, from `start` to the end of the text.
fn read_all(text: Str, start: Size, units: UnitTable) -> List<Amount> {
  from text, units

  var ends = List<Amount>(), at = start
  while at < text.size {
    if read_article(text, at, units) is some(own) and own.mention is some(mention) {
      at = own.end
      ends.push(Amount { term: own, mention })
    } else {
      at = term.next_start(text, at)
    }
  }

  ends
}

// Reads the "a foot" of "a foot (30 centimeters)", given the measurement in its bracket. It isn't
// found with the others, since brackets have parted it from the rest of its range.
pub fn read_converted_end(text: Str, aside: Measurement, units: UnitTable) -> Measurement? {
  from text, units

  start = aside.start() - aside.before.size
  stop = start + (try aside.before.strip_suffix(" (")).size
  var ends = read_all(text[..stop], start, units)
  end = try ends.pop()
  after = text[end.term.end..aside.start()]
  if after[prose.tail_size(after)..] != " (" { return none }
  Measurement { before: text[start..end.term.start], after, amounts: [end] }
}

// Says whether two amounts are joined as a range is, and are close enough to be one. The "a" of
// "through a foot" or "- a foot" is never taken for a number.
fn are_ends(text: Str, first: Amount, second: Amount) -> Bool {
  joining.read_join(text, first, second) is some(:to | :between_and)
    and not first.magnitude().times(Ratio(20)).is_below(second.magnitude())
    and not second.magnitude().times(Ratio(20)).is_below(first.magnitude())
    and not first.signed_magnitude().equals(second.signed_magnitude())
    and not is_rounded_from(first, second)
    and not is_rounded_from(second, first)
}

// Matches what follows "A foot" in "A foot (30 centimeters) to just over 18 inches". That has to
// open a sentence as it did before it was converted.
pub fn has_conversion_before_link(after: Str) -> Bool {
  inside = after.strip_prefix(" (") else return false
  inside.cut(')').1 is some(rest) and prose.words_after(rest, 2).has("to")
}

// "90 centimeters to a yard" gives one length twice. It's what "3 feet to a yard" becomes, so a
// second run mustn't take it for a range.
fn is_rounded_from(figure: Amount, whole: Amount) -> Bool {
  if not whole.term.is_article or figure.mention.unit.row.system == whole.mention.unit.row.system {
    return false
  }

  // A result's last zero may only hold a place.
  (number, unit) = (figure.term.numeral, figure.mention.unit)
  tens = number.magnitude.over(number.step.times(Ratio(10)))
  is_round = number.is_whole() and tens.equals(Ratio.whole(tens.nearest()))
  step = number.step.times(unit.size).times(Ratio(if is_round { 10 } else { 1 }))
  allowance = step.times(Ratio(1, 2)).min(whole.magnitude().times(Ratio(1, 20)))
  not allowance.is_below(figure.signed_magnitude().distance_to(whole.signed_magnitude()))
}
