// Finds the measurements in a text, by their form alone.

import unicode
import ../numbers/ratio { Ratio }
import ../units/unit_table { Mention, System, UnitTable }
import ./articles
import ./baseline_dates { strip_period }
import ./compound { merge_compounds }
import ./grouping { Group }
import ./link { Link }
import ./prose
import ./term { Term, find_terms }

// One number of a measurement, and the unit that it counts.
pub data Amount {
  term: Term,
  // The term's own unit, or else the next that's written.
  mention: Mention,
  // How it's joined to the amount before it, and by what text.
  link: Link? = none,
  lead: Str = "",
}

pub fn Amount.is_tolerance(self) -> Bool { @link == :tolerance or @term.numeral.is_tolerance() }

// As in "the 10 mile mark".
pub fn Amount.is_singular_for_many(self) -> Bool {
  @mention.form == :singular
    and not @term.names_one_unit
    and Ratio(1).is_below(@term.numeral.magnitude)
}

// Returns the size of the amount in base units, ignoring its sign.
pub fn Amount.magnitude(self) -> Ratio { @term.numeral.magnitude.times(@mention.unit.size) }

pub fn Amount.signed_magnitude(self) -> Ratio { @term.numeral.value().times(@mention.unit.size) }

// A single amount, a range, a list or a set of dimensions.
//
// `before` and `after` reach only as far as the neighboring measurements. So converting one doesn't
// change the context of another, and a second run decides as the first did. The one exception
// is a date after a temperature, since the "21st" of "above the 21st-century mean" reads as stones.
pub data Measurement {
  amounts: List<Amount>,
  before: Str,
  after: Str,
  // Whether it follows a count, as in "10 x 100 m sprints". That's no part of the measurement.
  is_counted: Bool = false,
  refusal: Refusal? = none,
} where amounts.size > 0

// Why a measurement can't be converted, because of the numbers before it. If several apply, it has
// the first. One that touches the text before it is usually part of a code, and isn't found, unless
// its refusal `may_touch`.
pub table Refusal | may_touch: Bool {
  // Its first numbers are only listed with the rest, as in "highs:75, 68 and 72°F".
  loose_list      | true
  // A dash ties it to a date or a label, which may be its first end, as in "Jan 3-4 inches".
  tied            | true
  // It follows its share, as in "300 out of 500 acres".
  total           | false
}

pub fn Measurement.last(self) -> read Amount { @amounts[@amounts.size - 1] }
pub fn Measurement.start(self) -> Size { @amounts[0].term.start }
pub fn Measurement.end(self) -> Size { @last().term.end }

pub fn Measurement.is_temperature(self) -> Bool {
  @last().mention.unit.row.quantity == :temperature
}

pub fn Measurement.is_partial(self) -> Bool {
  @amounts.any(amount => amount.term.numeral.is_partial)
}

pub fn Measurement.is_in(self, system: System) -> Bool {
  @amounts.all(amount => amount.mention.unit.row.system == system)
}

// Says whether any amount and the one after it pass a test.
pub fn Measurement.any_neighbors(self, passes: fn(Amount, Amount) -> Bool) -> Bool {
  for index in 1..@amounts.size {
    if passes(@amounts[index - 1], @amounts[index]) { return true }
  }

  false
}

pub fn find_measurements(text: Str, units: UnitTable) -> List<Measurement> {
  found = gather(text, find_terms(text, Set(), units), units)
  ends = articles.find_ends(text, found, units)
  if ends.is_empty() { found } else { gather(text, find_terms(text, ends, units), units) }
}

// Returns where the number and unit that open the text end, if it opens with those.
pub fn end_of_opening(text: Str, units: UnitTable) -> Size? {
  if term.end_of_opening_term(text, units) is some(end) { return end }
  article = try term.read_article(text, 0, units)
  is_end = articles.has_conversion_before_link(text[article.end..])
    or find_measurements(text, units).first()?.start() == 0
  if is_end { article.end } else { none }
}

fn gather(text: Str, take parts: List<Term>, units: UnitTable) -> List<Measurement> {
  from text, parts, units

  var found = List<Measurement>(), previous_end: Size? = none
  terms = merge_compounds(text, parts, units)
  for Group { amounts, is_counted, refusal } in take grouping.group(text, terms) {
    before = text[(found.last()?.end() else 0)..amounts[0].term.start]
    after = text[amounts[amounts.size - 1].term.end..]
    starts_cleanly = is_counted
      or refusal?.may_touch == true
      or amounts[0].term.numeral.is_partial
      or if found.is_empty() { prose.ends_with_opening(before) } else { separates(before) }

    touches_previous = replace(edit previous_end, text.size - after.size) == amounts[0].term.start
    if touches_previous or not starts_cleanly or continues_unit(after, units) { continue }
    if edit found.last() is some(previous) { previous.after = before }
    found.push(Measurement { amounts, before, after, is_counted, refusal })
  }

  for index in 0..found.size {
    if found[index].is_temperature() { found[index].after = past_dates(text, found, index) }
  }

  found
}

// Returns the text from one measurement to the next that isn't the start of a date.
fn past_dates(text: Str, found: [Measurement], index: Size) -> Str {
  from text

  next = found[index + 1..].first_where(later => strip_period(text[later.start()..]) is none)
  text[found[index].end()..(next?.start() else text.size)]
}

fn separates(gap: Str) -> Bool {
  gap is "/" | ")/" or (gap != "" and prose.ends_with_opening(gap))
}

// Says whether the unit is only the start of one that the table lacks, as in "5 lb/ft", "30 ft-lb"
// or "9 meters squared".
fn continues_unit(after: Str, units: UnitTable) -> Bool {
  first = prose.first_char(after) else return false
  if unicode.is_digit(first) or unicode.is_letter(first) or first is '²' | '³' | '^' | '·' | '⋅' {
    return true
  }

  // An oven's "400°F/gas 6" isn't a rate.
  if first is '/' | '.' and prose.starts_with_letter(after[1..]) {
    return prose.words_after(after[1..], 1) is not ["gas" | "fan"]
  }

  next = after.strip_prefix("-") else prose.skip_space(after)
  if next.starts_with("squared") or next.starts_with("cubed") { return true }
  prose.starts_with_letter(next)
    and units.read_unit(next) is some(mention)
    and not plain_words.has(mention.text.lower_ascii())
}

// After another unit, these are prose, as in "5 ft in all" and "a 12 oz cup".
const plain_words = prose.word_set("in cup cups pint pints yard yards stone")
