// Decides whether two neighboring numbers belong to one measurement. The words that may follow a
// link are in joining.stet.

import unicode
import ../units/unit_table { Quantity }
import ./joining
import ./non_amounts
import ./numeral
import ./prose
import ./term { Term }

pub type Link = dash | to | times | both | either | comma | tolerance

// Says whether two numbers with this link may be the ends of a range, or two choices that are read
// as one is. Dimensions and tolerances aren't, and a comma only makes a list.
pub fn may_make_range(link: Link?) -> Bool { link is some(:dash | :to | :either | :both) }

table link_named(word: Str) -> Link? {
  "" or "–" or "—" or "−" or "~"              => :dash
  "to" or "up to" or "down to" or "through"   => :to
  "x" or "×" or "by"                          => :times
  "and" or ", and" or "&"                     => :both
  "or" or ", or" or "vs" or "vs." or "versus" => :either
  ","                                         => :comma
  "+/" or "give or take"                      => :tolerance
  else                                        => none
}

// Returns the link from `left` to `right`, whose unit is of this quantity. `next` is the link that
// follows `right`, if there's one, and `previous_word` comes before `left`.
pub fn between(
  text: Str,
  previous_word: Str,
  left: Term,
  right: Term,
  quantity: Quantity,
  next: Link?,
) -> Link? {
  gap = text[left.end..right.start]
  link = if right.numeral.is_tolerance() and prose.skip_space(gap) == "" {
    Link.tolerance
  } else {
    try read_link(gap)
  }

  // The 2 in "2 x 500 mL" is a count.
  if link == :times and quantity != :length { return none }
  if left.has_bare_degrees() and quantity != :temperature { return none }
  if left.date_part == :day { return none }

  is_linked = match left.mention {
    // The 14 in "7 lb 14 or 15 oz" takes its unit from the next, as a bare number does.
    some(own) if link == :either and left.last_part?.is_named == false => right.mention
        is some(other)
      and other.unit.row.quantity == own.unit.row.quantity
      and other.unit.row.system == own.unit.row.system
    some(own) => own.unit.row.quantity == quantity and joins_amounts(link, previous_word)
    none => not non_amounts.cannot_share_unit(text, previous_word, left, right, link)
      and shares_unit(link, left, right, next)
  }

  if is_linked { link } else { none }
}

// Hyphens around a link don't matter, as in "5- to 10-mile".
pub fn read_link(gap: Str) -> Link? {
  word = unicode.trim_where(gap, char => prose.is_space(char) or char is '-' | '\r' | '\n')
  if gap.count("\n") > 1 or (word == "" and not gap.has('-')) or gap == "," { return none }
  if numeral.tolerance_marks.has(unicode.trim(gap)) { return :tolerance }
  link = try link_in(word.lower_ascii())

  // A dash that starts a line is a bullet.
  if link == :dash and gap.trim_end().has('\n') { none } else { link }
}

fn link_in(phrase: Str) -> Link? {
  if phrase is ", maybe" | ", perhaps" | ", even" { return :either }
  qualifier = joining.linking_qualifiers.first_where(words => phrase.ends_with(words))
    else return link_named(phrase)
  link = link_named(phrase.trim_suffix(qualifier).trim_end())
  if link is some(:to | :both | :either) { link } else { none }
}

// Says whether two amounts that each have a unit need to keep to the same one.
fn joins_amounts(link: Link, previous_word: Str) -> Bool {
  match link {
    :dash | :to | :times | :tolerance => true
    :both => previous_word == "between"
    :either | :comma => false
  }
}

// Says whether a number without a unit takes the unit of the next.
fn shares_unit(link: Link, left: Term, right: Term, next: Link?) -> Bool {
  match link {
    :dash | :to | :times | :both | :either | :tolerance => true
    :comma => next is some(:both | :either | :comma)
      and left.numeral.value().is_below(right.numeral.value())
  }
}
