// Merges the parts of a compound, such as "5 ft 10 in", into one term in its largest unit.

import ../numbers/ratio { Ratio }
import ../units/unit_table { Mention, UnitTable }
import ./link
import ./numeral { Numeral }
import ./prose
import ./spelled
import ./term { Part, Term }

pub fn merge_compounds(text: Str, take terms: List<Term>, units: UnitTable) -> List<Term> {
  var merged = List<Term>()
  for index, right in terms {
    later = terms[index + 1..]
    if edit merged.last() is some(left) and absorb(text, edit left, right, later, units) {
      continue
    }

    merged.push(right)
  }

  for index in 1..merged.size {
    part = inherited_part(text, merged[index - 1], merged[index]) else continue
    var end = Term { ..merged[index - 1], start: merged[index].start, last_part: none }
    if add_part(edit end, merged[index], part) { merged[index] = end }
  }

  merged
}

// Adds `right` to `left` and returns true, if it's the next part of a compound.
fn absorb(text: Str, edit left: Term, right: Term, later: [Term], units: UnitTable) -> Bool {
  major = left.mention else return false
  if left.date_part == :day { return false }
  if right.has_bare_degrees() or is_exponent(left, major, right) { return false }
  is_whole = not left.numeral.step.times(major.unit.size).is_below(size_of_last_unit(left, major))
  if not is_whole or right.numeral.sign != "" or major.unit.row.quantity == :temperature {
    return false
  }

  whole = left.numeral.magnitude
  if right.mention is some(minor) and not is_preposition(text, right) {
    return continues(text, left, major, right, minor)
      and add_part(edit left, right, Part { unit_size: minor.unit.size, is_named: true, whole })
  }

  bare = Term {
    start: right.start,
    end: right.start + right.numeral.size(),
    numeral: right.numeral,
  }

  if left.last_part is not none or not implies_subunit(text, left, major, bare, later) {
    return false
  }

  subunit = units.subunit(major.unit) else return false
  add_part(edit left, bare, Part { unit_size: subunit.size, is_named: false, whole })
}

// "5 ft2" is an area, though "5ft2" and "12'2" are heights.
fn is_exponent(left: Term, major: Mention, right: Term) -> Bool {
  left.end == right.start
    and right.numeral.digits is "2" | "3"
    and prose.starts_with_letter(major.text)
    and not (left.joint == "" and left.numeral.digits.size == 1)
    and not (right.joint == "" and right.mention is not none)
}

fn size_of_last_unit(compound: Term, major: Mention) -> Ratio {
  compound.last_part?.unit_size else major.unit.size
}

// Returns false, and changes nothing, unless the part is less than one of the unit before it.
fn add_part(edit left: Term, right: Term, part: Part) -> Bool {
  major = left.mention else return false
  limit = size_of_last_unit(left, major)
  if not part.unit_size.is_below(limit)
      or not right.numeral.magnitude.times(part.unit_size).is_below(limit) {
    return false
  }

  scale = part.unit_size.over(major.unit.size)
  left.numeral.magnitude = part.whole.plus(right.numeral.magnitude.times(scale))
  left.numeral.step = right.numeral.step.times(scale)
  left.numeral.is_partial = left.numeral.is_partial or right.numeral.is_partial
  left.end = right.end
  left.has_period = right.has_period
  may_be_separate = left.last_part?.may_be_separate == true
    or (major.unit.row.quantity == :length
      and (is_lone_fraction(right.numeral)
        or limit.over(part.unit_size).equals(Ratio(feet_in_mile))))
  left.last_part = Part { ..part, may_be_separate }
  true
}

// Feet right after miles may be a height, as in "flew 300 miles 3,000 feet above the sea". They're
// known by their sizes, since a caller's table may spell them in any way.
const feet_in_mile = 5280

// The fraction in "6 ft 0 1/2 in" isn't alone.
fn is_lone_fraction(number: Numeral) -> Bool {
  number.has_fraction() and number.is_below_one() and not number.digits.starts_with("0")
}

// As in "6 ft 2 in his socks" and "6 ft 2 in height".
fn is_preposition(text: Str, part: Term) -> Bool {
  part.mention?.text == "in"
    and part.joint != ""
    and not part.has_period
    and prose.next_word(text[part.end..]) is some((word, _))
    and (prose.determiners.has(word) or word is "height" | "length")
}

// Says whether a term with a unit is the next part of a compound.
fn continues(text: Str, left: Term, major: Mention, right: Term, minor: Mention) -> Bool {
  (larger, smaller) = (major.unit.row, minor.unit.row)
  if smaller.quantity != larger.quantity or smaller.system != larger.system { return false }

  // "The 1st 5 lb" isn't a stone and five pounds.
  previous_word = prose.words_before(text[..left.start], 1).first() else ""
  if text[left.start..left.end] == "1st" and prose.determiners.has(previous_word) { return false }

  // The capital shows that "5 ft. Two inches fell" is two sentences.
  if text[left.end..].starts_with(".") and text[right.start] is 'A'..='Z' { return false }

  is_usual = is_subunit(major, minor)
  is_plain = is_usual
    and (not right.needs_context() or (major.form == :symbol) == (minor.form == :symbol))
    and not prose.starts_with_digit(prose.skip_space(text[right.end..]))
  gap = prose.skip_space(
    text[left.end..right.start].trim_prefix(if major.form == :symbol { "." } else { "" })
  )
  if gap is "-" | "- " {
    return is_usual and not text[left.end..right.start].has('\n')
  }

  if gap.strip_prefix(",") is some(rest) { return is_plain and prose.skip_space(rest) == "" }
  if gap.strip_prefix("and") is some(rest) {
    return is_plain and prose.skip_space(rest) == "" and previous_word != "between"
  }

  // The period in "5 km. 300 m of it" ends a sentence, and a new line may be a new item.
  gap == "" and (is_usual or text[left.end..right.start].chars.all(char => prose.is_space(char)))
}

const after_height = prose.word_set("tall high long wide deep in to or and but with by x")

// Says whether a bare number counts the subunit, as in "6 foot 2" but not "lift 5 lb 8 times".
fn implies_subunit(text: Str, left: Term, major: Mention, bare: Term, later: [Term]) -> Bool {
  gap = text[left.end..bare.start]
  if not (if left.joint == "-" {
    gap == "-"
  } else {
    gap.chars.all(char => prose.is_space(char))
  }) {
    return false
  }

  if counts_times(text, bare) or spelled.lacks_top(bare.numeral) { return false }

  if bare.numeral.is_spelled and gap != "-" and is_pronoun(text, left, bare) { return false }
  if gap is not "" | "-" and (describes_thing(text, bare) or counts_time(text, bare, later)) {
    return false
  }

  // The other end of a range may say what it counts, as in "7 lb 8-10 oz".
  if later.first() is some(end) and link.may_make_range(link.read_link(text[bare.end..end.start])) {
    if end.mention is some(minor) and is_subunit(major, minor) { return true }
    if counts_times(text, end) { return false }
  }

  after = text[bare.end..]
  next = prose.first_char(prose.skip_space(after)) else return true
  if next is '.' | ',' | ';' | '!' | '?' | '(' | ')' | '\r' | '\n' { return true }

  // Before a word, it has to look like a person's height.
  if major.unit.row.quantity != :length or not left.numeral.is_one_digit() { return false }
  (word, _) = prose.next_word(after) else return next is '-' | '–' | '×'
  after_height.has(word) or gap == "" or major.form == :singular
}

const after_pronoun = prose.word_set("and or but with for is was")

// As in "buy the 5 lb one."
fn is_pronoun(text: Str, left: Term, bare: Term) -> Bool {
  after = text[bare.end..]
  bare.numeral.digits.lower_ascii() == "one"
    and prose.words_before(text[..left.start], 1).any(word => prose.determiners.has(word))
    and (prose.is_at_pause(after)
      or prose.words_after(after, 1).any(word => after_pronoun.has(word)))
}

// As in "a 6 foot three-legged stool" and "an 8 foot 2-by-4", but not "6 foot 2-tall".
fn describes_thing(text: Str, bare: Term) -> Bool {
  after = text[bare.end..]
  after.starts_with("-")
    and not after.starts_with("- ")
    and prose.words_after(after, 1) is [word]
    and (word is "by" | "x" or not after_height.has(word))
    and spelled.read(after[1..]) is none
}

const time_units =
  prose.word_set("second sec minute min hour hr day week wk fortnight month mo year yr")

// As in "rose 1 foot 3 days ago" or "3 or 4 days ago", but not "6 foot 2 - 25 years old".
fn counts_time(text: Str, bare: Term, later: [Term]) -> Bool {
  if starts_with_time_unit(text[bare.end..]) { return true }
  end = later.first() else return false
  gap = text[bare.end..end.start]
  (gap is "-" | "–" or link.read_link(gap) is some(:to | :either))
    and end.mention is none
    and starts_with_time_unit(text[end.end..])
}

fn starts_with_time_unit(text: Str) -> Bool {
  prose.words_after(text, 1).any(word => time_units.has(word.trim_suffix("s")))
    and not prose.starts_new_statement(text)
}

fn counts_times(text: Str, count: Term) -> Bool {
  count.mention is none and prose.words_after(text[count.end..], 1) is ["times"]
}

// The range "5 ft 10–11 in" ends at 5 ft 11 in, so its second end takes the feet of the first.
fn inherited_part(text: Str, left: Term, right: Term) -> Part? {
  part = try left.last_part
  (major, minor) = (try left.mention, try right.mention)
  if part.is_named or not is_subunit(major, minor) or right.numeral.sign != "" { return none }

  // "And" isn't among these, since "5 ft 10 and 11 in" may be two amounts. That one is refused.
  if link.read_link(text[left.end..right.start]) is not some(:dash | :to | :either) { return none }
  Part { ..part, is_named: true }
}

fn is_subunit(major: Mention, minor: Mention) -> Bool {
  major.unit.row.subunit is some(label) and minor.unit.is_called(label)
}
