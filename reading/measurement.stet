// Finds the measurements in a text, by their form alone.

import unicode
import ../numbers/ratio { Ratio }
import ../units/unit_table { Mention, System, UnitTable }
import ./articles
import ./baseline_dates { strip_period }
import ./compound { merge_compounds }
import ./link { Link }
import ./loose_lists
import ./non_amounts
import ./prose
import ./term { Term, find_terms, word_before }
import ./totals

// One number of a measurement, and the unit that it counts.
pub data Amount {
  term: Term,
  // The term's own unit, or else the next that's written.
  mention: Mention,
  // How it's joined to the amount before it, and by what text.
  link: Link? = none,
  lead: Str = "",
  // Whether it follows a count, as in "10 x 100 m sprints". That's no part of the measurement.
  is_counted: Bool = false,
  // Whether it follows its share, as in "300 out of 500 acres". That's no part of it either.
  is_total: Bool = false,
  // Whether it's only listed with the rest, and may count something else, as in "75, 68 and 72°F".
  is_unlinked: Bool = false,
  // Whether a dash ties it to a date or a label, which may be its first end, as in "Jan 3-4
  // inches".
  is_tied: Bool = false,
}

pub fn Amount.is_tolerance(self) -> Bool { @link == :tolerance or @term.numeral.is_tolerance() }

// As in "the 10 mile mark".
pub fn Amount.is_singular_for_many(self) -> Bool {
  @mention.form == :singular
    and not @term.names_one_unit
    and Ratio(1).is_below(@term.numeral.magnitude)
}

// Returns the size of the amount in base units, ignoring its sign.
pub fn Amount.magnitude(self) -> Ratio { @term.numeral.magnitude.times(@mention.unit.size) }

pub fn Amount.signed_magnitude(self) -> Ratio { @term.numeral.value().times(@mention.unit.size) }

// A single amount, a range, a list or a set of dimensions.
//
// `before` and `after` reach only as far as the neighboring measurements. So converting one doesn't
// change the context of another, and a second run decides as the first did. The one exception
// is a date after a temperature, since the "21st" of "above the 21st-century mean" reads as stones.
pub data Measurement { amounts: List<Amount>, before: Str, after: Str } where amounts.size > 0

pub fn Measurement.last(self) -> read Amount { @amounts[@amounts.size - 1] }
pub fn Measurement.start(self) -> Size { @amounts[0].term.start }
pub fn Measurement.end(self) -> Size { @last().term.end }

pub fn Measurement.is_temperature(self) -> Bool {
  @last().mention.unit.row.quantity == :temperature
}

pub fn Measurement.is_partial(self) -> Bool {
  @amounts.any(amount => amount.term.numeral.is_partial)
}

pub fn Measurement.is_total(self) -> Bool { @amounts[0].is_total }

pub fn Measurement.is_loose_list(self) -> Bool { @amounts[0].is_unlinked }

pub fn Measurement.is_tied(self) -> Bool { @amounts[0].is_tied }

pub fn Measurement.is_in(self, system: System) -> Bool {
  @amounts.all(amount => amount.mention.unit.row.system == system)
}

// Says whether any amount and the one after it pass a test.
pub fn Measurement.any_neighbors(self, passes: fn(Amount, Amount) -> Bool) -> Bool {
  for index in 1..@amounts.size {
    if passes(@amounts[index - 1], @amounts[index]) { return true }
  }

  false
}

pub fn find_measurements(text: Str, units: UnitTable) -> List<Measurement> {
  found = gather(text, find_terms(text, Set(), units), units)
  ends = articles.find_ends(text, found, units)
  if ends.is_empty() { found } else { gather(text, find_terms(text, ends, units), units) }
}

// Returns where the number and unit that open the text end, if it opens with those.
pub fn end_of_opening(text: Str, units: UnitTable) -> Size? {
  if term.end_of_opening_term(text, units) is some(end) { return end }
  article = try term.read_article(text, 0, units)
  is_end = articles.has_conversion_before_link(text[article.end..])
    or find_measurements(text, units).first()?.start() == 0
  if is_end { article.end } else { none }
}

fn gather(text: Str, take parts: List<Term>, units: UnitTable) -> List<Measurement> {
  from text, parts, units

  var found = List<Measurement>(), previous_end: Size? = none
  terms = merge_compounds(text, parts, units)
  for amounts in take group(text, terms) {
    before = text[(found.last()?.end() else 0)..amounts[0].term.start]
    after = text[amounts[amounts.size - 1].term.end..]
    starts_cleanly = amounts[0].is_counted
      or amounts[0].is_unlinked
      or amounts[0].is_tied
      or amounts[0].term.numeral.is_partial
      or if found.is_empty() { prose.ends_with_opening(before) } else { separates(before) }

    touches_previous = replace(edit previous_end, text.size - after.size) == amounts[0].term.start
    if touches_previous or not starts_cleanly or continues_unit(after, units) { continue }
    if edit found.last() is some(previous) { previous.after = before }
    found.push(Measurement { amounts, before, after })
  }

  for index in 0..found.size {
    if found[index].is_temperature() { found[index].after = past_dates(text, found, index) }
  }

  found
}

// Returns the text from one measurement to the next that isn't the start of a date.
fn past_dates(text: Str, found: [Measurement], index: Size) -> Str {
  from text

  next = found[index + 1..].first_where(later => strip_period(text[later.start()..]) is none)
  text[found[index].end()..(next?.start() else text.size)]
}

// Gathers the terms that are linked. It works backward, since a series ends with its unit.
fn group(text: Str, take terms: List<Term>) -> List<List<Amount>> {
  var groups = List<List<Amount>>()
  while terms.pop() is some(last) {
    mention = last.mention else continue
    var amounts = List<Amount>(), first = Amount { term: last, mention }
    while terms.last() is some(left) {
      first.is_counted = non_amounts.is_count(text, left, first.term)
      if first.is_counted { break }
      quantity = first.mention.unit.row.quantity
      first.link = link.between(
        text,
        word_before(text, terms, terms.size - 1),
        left,
        first.term,
        quantity,
        amounts.last()?.link,
      ) else break
      first.lead = text[left.end..first.term.start]
      var earlier = Amount { term: left, mention: left.mention else first.mention }
      share_closing_words(edit earlier.term, first)
      if shares_scale(earlier.term, first) {
        earlier.term.numeral.set_scale(first.term.numeral.scale)
      }

      amounts.push(replace(edit first, earlier))
      _ = terms.pop()
    }

    amounts.push(first)
    amounts.reverse()
    unlinked = terms.split_off(terms.size - loose_lists.count_unlinked(text, terms, amounts))
    if not unlinked.is_empty() {
      amounts = unlinked.map(own => Amount {
        term: own,
        mention: amounts[0].mention,
        is_unlinked: true,
      }) + amounts
    }

    amounts[0].is_total = totals.is_total(text, terms.last(), amounts)
    amounts[0].is_tied = non_amounts.ends_with_tied_label(text[..amounts[0].term.start], terms)
    groups.push(amounts)
  }

  groups.reverse()
  groups
}

// The "two" in "two or three hundred" is hundreds too, as it would be millions.
fn share_closing_words(edit left: Term, right: Amount) {
  next = right.term.numeral
  if left.mention is not none or left.has_bare_degrees() or left.numeral.scale > 0 { return }
  if left.numeral.is_negative() != next.is_negative() { return }
  if next.lends_hundred and looks_like_hundreds(left.numeral.magnitude, right) {
    left.numeral.multiply(2)
    left.numeral.lends_hundred = true
  }

  if next.lends_thousand and looks_multiplied(left.numeral.magnitude, 3, next.magnitude, right) {
    left.numeral.multiply(3)
    left.numeral.lends_thousand = true
  }
}

fn looks_like_hundreds(count: Ratio, right: Amount) -> Bool {
  next = right.term.numeral
  power = 2 + next.scale + if next.lends_thousand { 3 } else { 0 }
  if not count.is_below(Ratio(100)) { return false }
  if count.times(Ratio.power_of_ten(power)).is_below(next.magnitude) { return true }

  // Nobody says "twenty hundred", so "twenty to three hundred" doesn't fall from 2,000.
  tens = count.over(Ratio(10))
  is_round = tens.equals(Ratio.whole(tens.nearest()))
  power == 2 and not is_round and looks_multiplied(count, power, next.magnitude, right)
}

fn shares_scale(left: Term, right: Amount) -> Bool {
  may_share_scale(left, right)
    and looks_scaled(left.numeral.magnitude, right.term.numeral.magnitude, right)
}

pub fn may_share_scale(left: Term, right: Amount) -> Bool {
  left.mention is none and left.numeral.scale == 0 and right.term.numeral.scale > 0
}

// The 2 in "2 to 3 million" is millions too, and the 500 in "500 to 2 million" isn't. `next` is the
// magnitude of `right`, or of its result.
pub fn looks_scaled(own: Ratio, next: Ratio, right: Amount) -> Bool {
  looks_multiplied(own, right.term.numeral.scale, next, right)
}

fn looks_multiplied(own: Ratio, power: Size, next: Ratio, right: Amount) -> Bool {
  scaled = own.times(Ratio.power_of_ten(power))
  if not own.is_below(Ratio(1000)) { return scaled.is_below(next) }
  right.is_tolerance() or scaled.is_below(next.times(Ratio(10)))
}

fn separates(gap: Str) -> Bool {
  gap is "/" | ")/" or (gap != "" and prose.ends_with_opening(gap))
}

// Says whether the unit is only the start of one that the table lacks, as in "5 lb/ft", "30 ft-lb"
// or "9 meters squared".
fn continues_unit(after: Str, units: UnitTable) -> Bool {
  first = prose.first_char(after) else return false
  if unicode.is_digit(first) or unicode.is_letter(first) or first is '²' | '³' | '^' | '·' | '⋅' {
    return true
  }

  // An oven's "400°F/gas 6" isn't a rate.
  if first is '/' | '.' and prose.starts_with_letter(after[1..]) {
    return prose.words_after(after[1..], 1) is not ["gas" | "fan"]
  }

  next = after.strip_prefix("-") else prose.skip_space(after)
  if next.starts_with("squared") or next.starts_with("cubed") { return true }
  prose.starts_with_letter(next)
    and units.read_unit(next) is some(mention)
    and not plain_words.has(mention.text.lower_ascii())
}

// After another unit, these are prose, as in "5 ft in all" and "a 12 oz cup".
const plain_words = prose.word_set("in cup cups pint pints yard yards stone")
