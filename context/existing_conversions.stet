// Recognizes measurements that already have a conversion, from the writer or from an earlier run.

import ../numbers/ratio { Ratio }
import ../reading/joining { link_words }
import ../reading/measurement { Amount, Measurement }
import ../reading/numeral { scale_words }
import ../reading/prose
import ../units/restating { Sense }

// Marks both sides of each such pair, so that neither is converted in either direction.
pub fn mark_pairs(found: [Measurement]) -> List<Bool> {
  claim result.size == found.size

  var is_paired = found.map(each_found => is_dashed_pair(each_found))
  for second in 1..found.size {
    if end_of_aside(found, second - 1) is some(last) {
      for index in second - 1..=last { is_paired[index] = true }
    } else if is_restated(found, second - 1) {
      is_paired[second - 1] = true
      is_paired[second] = true
    }
  }

  is_paired
}

// Returns the text after a measurement, and after any conversion in brackets that follows it. So
// "3°C (5.4°F) warmer" can be read as "3°C warmer" was.
pub fn text_after(found: [Measurement], index: Size) -> Str {
  last = end_of_aside(found, index) else return found[index].after
  found[last].after.trim_prefix(".")[1..]
}

// Returns the index that follows a measurement, and any conversion in brackets after it.
pub fn next_after(found: [Measurement], index: Size) -> Size {
  (end_of_aside(found, index) else index) + 1
}

// Returns the measurements beside one that give its conversion, or that it's the conversion of.
pub fn counterparts(found: [Measurement], index: Size) -> [Measurement] {
  if end_of_aside(found, index) is some(last) { return found[index + 1..=last] }
  if is_restated(found, index) { return found[index + 1..index + 2] }
  is_second =
    index > 0 and (end_of_aside(found, index - 1) is not none or is_restated(found, index - 1))
  found[(if is_second { index - 1 } else { index })..index]
}

// As in "10 miles, or about 16 km".
fn is_restated(found: [Measurement], index: Size) -> Bool {
  found.get(index + 1) is some(next)
    and offers_equivalent(next.before)
    and agree(found[index], next)
}

// "10 miles - 16 km" has the form of a range.
fn is_dashed_pair(found: Measurement) -> Bool {
  [first, second] = found.amounts else return false
  second.link == :dash
    and not found.is_in(first.mention.unit.row.system)
    and are_alike(first, second)
}

const brackets = ascii_set("()[]")
const opening_brackets = ascii_set("([")
const sentence_ends = ascii_set(".!?")

const equating_words =
  prose.hedges.union(prose.word_set("or is are equals equal i e c ca that s which"))

const aside_words = equating_words.union(link_words).union(scale_words)

// Looks for a bracket right after a measurement that holds nothing but measurements in another
// system, and returns the index of its last. The values needn't agree, as in "1 cup (120 g)". This
// is the form that we write.
fn end_of_aside(found: [Measurement], original: Size) -> Size? {
  after = found[original].after
  opening = prose.skip_space(after[prose.tail_size(after)..].trim_prefix("."))
  if opening.get(0) is not some('(' | '[') { return none }
  for index in original + 1..found.size {
    inside = found[index]
    gap = if index == original + 1 { opening[1..] } else { inside.before }
    if not has_only(gap, aside_words) or not may_restate(found[original], inside) { return none }

    if inside.after.trim_prefix(".").get(0) is some(')' | ']') { return index }
  }

  none
}

// Says whether the text between two measurements could mean "in other words", as do "/", ", or
// about" and " tall (".
fn offers_equivalent(gap: Str) -> Bool {
  (outside, inside) = gap.trim_prefix(".").cut_in(opening_brackets)
  if outside.find_in(sentence_ends) is not none or outside.count("\n") > 1 { return false }
  if inside is some(lead) {
    return prose.words(outside).size <= 3
      and outside.find_in(brackets) is none
      and has_only(lead, equating_words)
  }

  not outside.is_blank() and has_only(outside, equating_words)
}

fn has_only(gap: Str, allowed: Set<Text>) -> Bool {
  gap.find_in(brackets) is none and prose.words(gap).all(word => allowed.has(word))
}

// Cooks give a weight for a volume.
fn may_restate(a: Measurement, b: Measurement) -> Bool {
  (own, other) = (a.last().mention.unit.row.quantity, b.last().mention.unit.row.quantity)
  differ_in_system(a, b) and (own == other or (own is :volume | :mass and other is :volume | :mass))
}

fn differ_in_system(a: Measurement, b: Measurement) -> Bool {
  system = a.last().mention.unit.row.system
  not a.is_in(system) or not b.is_in(system)
}

fn agree(a: Measurement, b: Measurement) -> Bool {
  if a.amounts.size != b.amounts.size or not differ_in_system(a, b) { return false }
  for index, amount in a.amounts {
    if not are_alike(amount, b.amounts[index]) { return false }
  }

  true
}

// Writers round freely, so this allows a tenth of the amount as well as half its step.
fn are_alike(a: Amount, b: Amount) -> Bool {
  if a.mention.unit.row.quantity != b.mention.unit.row.quantity { return false }
  stated = b.term.numeral
  allowance = stated.magnitude.times(Ratio(1, 10)).plus(stated.step.times(Ratio(1, 2)))
  Sense.all.any(sense => distance(a, b, sense).is_below(allowance))
}

// Returns whether `b` converts `a` as a level or as a change, or none if it does neither.
pub fn sense_between(a: Amount, b: Amount) -> Sense? {
  if not are_alike(a, b) { return none }
  is_change = a.is_tolerance() or distance(a, b, :change).is_below(distance(a, b, :level))
  if is_change { :change } else { :level }
}

fn distance(a: Amount, b: Amount, sense: Sense) -> Ratio {
  exact = restating.exactly(a.term.numeral.value(), a.mention.unit, b.mention.unit, sense)
  exact.distance_to(b.term.numeral.value())
}
