// Says what may stand between the ends of a range: a link such as "to", and the words after it.
//
// Those words are in three lists, and a new one belongs wherever it should have that effect:
// - A `linking` qualifier is read as part of the link, so "5 to about 10 miles" is one measurement.
//   Add one only if a bare number before it is sure to share the unit.
// - A `parting` word leaves two measurements that are converted together, if each end has its own
//   unit, as in "0.5 miles to barely 1 mile".
// - A `loose` word shows that a bare number may be the first end, so "5 to a minimum of 10 miles"
//   is refused. A wrong one only costs a conversion, so this list can be generous.
//
// The second and third lists take in the words of the first, but neither takes in the other. A word
// that should have both effects goes in both, as "sometimes" does.

import unicode
import ./link { Link }
import ./measurement { Amount, Measurement }
import ./prose { word_set }
import ./term { follows_between }

// A link takes just one of these.
pub const linking_qualifiers = prose.hedges.keys() + [
  "more than", "less than", "as much as", "as high as", "as low as", "over", "under", "maybe",
  "perhaps", "even",
]

const linking_words = word_set(linking_qualifiers.join(" "))

// Any run of these may follow a link.
const parting_words = linking_words.union(word_set("""
  a little bit slightly somewhat well barely not quite no at least most near close up upwards upward
  to of in excess far long many deep possibly sometimes
  """))

// These only count whole, since "to an 11-quart pot" and "to a large 3-quart pot" make no range.
const parting_phrases: List<Text> = ["as large as", "a maximum of", "an estimated"]

const words_in_phrases = word_set(parting_phrases.join(" "))

// Every word that one measurement may have between its numbers, including those of a sign.
pub const link_words = linking_words.union(
  word_set("to up down through x by and or vs versus give take plus minus negative")
)

pub const loose_words = link_words.union(word_set("""
  thru until till at least most well upwards upward of far long many little close near a maximum
  minimum max possibly sometimes
  """))

// How two amounts that each have a unit are joined, apart from any parting words.
pub table Join | link: Link {
  // This includes "up to" and "down to".
  to           | :to
  between_and  | :both
  through      | :to
  dash         | :dash
}

// Returns how two amounts are joined, if they measure the same thing and have the form of a range.
pub fn read_join(text: Str, first: Amount, second: Amount) -> Join? {
  if first.mention.unit.row.quantity != second.mention.unit.row.quantity { return none }
  gap = text[first.term.end..second.term.start]
  words = prose.words(gap)
  match words {
    ["to", ..] if is_worded(gap, words[1..]) => :to
    ["up" | "down", "to", ..] if is_worded(gap, words[2..]) => :to
    ["and", ..] if follows_between(text[..first.term.start]) and is_worded(gap, words[1..]) =>
      :between_and
    // Unlike the others, this allows no punctuation in the gap, even where a link would.
    ["through", ..] if prose.has_only_words(gap) and are_parting(words[1..]) => :through
    else => if is_dashed(gap, words, first, second) { :dash } else { none }
  }
}

// `words` are those of the gap that follow its link.
fn is_worded(gap: Str, words: [Text]) -> Bool {
  are_parting(words) and (prose.has_only_words(gap) or link.read_link(gap) is not none)
}

// A dash may also lead to an aside, as in "5 miles - nearly 500 feet of it uphill" and "20°F - at
// least 30°F below normal".
fn is_dashed(gap: Str, words: [Text], first: Amount, second: Amount) -> Bool {
  (mark, rest) =
    unicode.split_prefix_where(gap, char => not unicode.is_letter(char) and char is not '*' | '_')
  link.read_link(mark) == :dash
    and prose.tail_size(gap) == 0
    and prose.has_only_words(rest)
    and are_parting(words)
    and words is not ["at" | "in"]
    and first.mention.unit.row.quantity != :temperature
    and first.signed_magnitude().is_below(second.signed_magnitude())
}

fn are_parting(words: [Text]) -> Bool {
  var rest = " {words.join(" ")} "
  for phrase in parting_phrases { rest = rest.replace(" {phrase} ", " ") }
  rest.words().all(word => parting_words.has(word))
}

// Returns the link that would make one range of two neighbors, but for its parting words.
pub fn parted_link(text: Str, earlier: Measurement, later: Measurement) -> Link? {
  (first, second) = (earlier.last(), later.amounts[0])
  join = try read_join(text, first, second)
  if first.term.date_part == :day or leads_to_thing(text, first, second) { return none }
  join.link
}

// "Add 2 cups to a 3-quart pot" has no range, and nor does "to a deep 3-quart pot".
fn leads_to_thing(text: Str, first: Amount, second: Amount) -> Bool {
  words = prose.words(text[first.term.end..second.term.start])
  words is [.., "a"] or (words is [.., "a", _] and second.term.joint == "-")
}

// This and the next are quick tests for where a join by "to" or "between … and" can't be.
pub fn may_start_with_link(gap: Str) -> Bool {
  rest = unicode.split_prefix_where(gap, char => not unicode.is_letter(char)).1
  prose.split_word(rest).0 is "to" | "up" | "down" | "and"
}

pub fn may_end_with_link(gap: Str) -> Bool {
  var rest = gap
  loop {
    head = unicode.split_suffix_where(rest, char => not unicode.is_letter(char)).0
    word = prose.last_word(head)
    if word is "to" | "and" { return true }
    if not parting_words.has(word) and not words_in_phrases.has(word) { return false }
    rest = head[..head.size - word.size]
  }
}

const loose_marks = "*_+~≈<>≤≥-–".char_list()

// Splits off the loose words and marks at the end of the text.
pub fn split_loose_gap(text: Str) -> (Str, Str) {
  var head = text
  loop {
    head = unicode.split_suffix_where(head, char => prose.is_blank(char) or loose_marks.has(char)).0
    (earlier, word) = unicode.split_suffix_where(head, unicode.is_letter)
    if not loose_words.has(word.lower_ascii()) { return (head, text[head.size..]) }
    head = earlier
  }
}

// Says whether such a gap opens as a range's would. `sign` is that of the number after it, which
// may really be the dash, as in "5 -10 miles".
pub fn may_join_loosely(gap: Str, sign: Str) -> Bool {
  words = prose.words(gap)
  if not words.all(word => loose_words.has(word)) { return false }
  if words is ["to" | "or" | "and" | "through" | "thru" | "until" | "till", ..] { return true }
  marks = gap + sign
  not marks.has('\n') and prose.first_char(marks.trim_start()) is some('-' | '–')
}
