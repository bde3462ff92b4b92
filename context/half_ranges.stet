// Recognizes one end of a range whose other end shares its unit but wasn't read, as in "five to 10
// miles" or "from 5 miles to 10". A new unit would change the meaning of that end.

import unicode
import ../reading/link
import ../reading/measurement { Measurement }
import ../reading/numeral { digit_set, number_words, read_numeral }
import ../reading/prose

pub fn is_half_of_range(found: Measurement) -> Bool {
  // "And a 5 lb bag" starts a phrase of its own.
  may_be_second = prose.words_before(found.before, 1) is not ["a" | "at"]
  precedes_bare_end(found)
    or (may_be_second and (follows_end_in_words(found) or follows_bare_end(found)))
}

// These may stand between the two ends, as well as the words of a link that can be read.
const loose_words = prose.word_set("""
  thru until till at least most well upwards upward of far long many little close near a maximum
  minimum max possibly sometimes
  """)

fn may_join(word: Str) -> Bool { link.link_words.has(word) or loose_words.has(word) }

fn follows_end_in_words(found: Measurement) -> Bool {
  before = prose.words_before(found.before, 6)
  at = before.find_where(word => not may_join(word)) else return false
  number_words.has(before[at]) and before[..at] is [.., "to" | "or" | "and" | "by"]
}

const joining_marks = "*_+~≈<>≤≥-–".char_list()

// As in "5 to just over 10 miles", "~5–~10 miles" and "5 -10 miles".
fn follows_bare_end(found: Measurement) -> Bool {
  (head, gap) = unicode.split_suffix_where(
    found.before,
    char => unicode.is_letter(char) or prose.is_blank(char) or joining_marks.has(char),
  )
  (earlier, digits) = unicode.split_suffix_where(head, unicode.is_digit)
  if digits == "" or read_numeral(digits)?.looks_like_year() == true { return false }
  previous_word = prose.words_before(earlier, 1).first() else ""
  is_part_of_code =
    prose.last_char(earlier) is some(last) and (last == ':' or unicode.is_letter(last))
  if is_part_of_code or link.labels.has(previous_word) or link.is_dashed_label(head, gap) {
    return false
  }

  // A number before a plain link has already been judged to count something else.
  if link.read_link(gap) is not none { return false }
  words = prose.words(gap)
  if not words.all(word => may_join(word)) { return false }
  match words {
    ["to" | "or" | "through" | "thru" | "until" | "till", ..] => true
    ["and", ..] => not link.leads_to_age(previous_word)
    else => {
      marks = gap + found.amounts[0].term.numeral.sign
      not marks.has('\n') and prose.first_char(marks.trim_start()) is some('-' | '–')
    }
  }
}

// As in "100 mm ± 2", "10 ft x 12." and "from 5 miles to 10 a day".
fn precedes_bare_end(found: Measurement) -> Bool {
  at = found.after.find_in(digit_set) else return false
  joint = link.read_link(found.after[..at]) else return false
  end = read_numeral(found.after[at..]) else return false
  rest = found.after[at + end.size()..].trim_prefix("°")
  lead = prose.words_before(found.before, 3).filter(word => not prose.hedges.has(word))
  is_alone = prose.is_at_pause(rest) and not end.looks_like_year()
  is_single = found.amounts.size == 1
  match joint {
    :tolerance =>
      not rest.trim_start().starts_with("%") and prose.words_after(rest, 1) is not ["percent"]
    :to => is_alone or (is_single and lead is ["from", ..])
    :both => is_single and lead is ["between", ..]
    :either => is_alone
    :dash => is_alone and not found.after[..at].has(' ')
    :times => is_alone and found.last().mention.unit.row.quantity == :length
    :comma => false
  }
}
