// Gathers a text's terms into the groups that become its measurements.

import ./link
import ./loose_lists
import ./measurement { Amount, Refusal }
import ./non_amounts
import ./scales
import ./term { Term, word_before }
import ./totals

// A measurement, before the text around it has been looked at.
pub data Group { amounts: List<Amount>, is_counted: Bool, refusal: Refusal? = none }

// This works backward, since a series ends with its unit.
pub fn group(text: Str, take terms: List<Term>) -> List<Group> {
  var groups = List<Group>()
  while terms.pop() is some(last) {
    mention = last.mention else continue
    var own = take_linked(text, edit terms, Amount { term: last, mention })
    own.refusal = if take_loose_list(text, edit terms, edit own.amounts) {
      :loose_list
    } else {
      refusal_after(text, terms, own.amounts)
    }

    groups.push(own)
  }

  groups.reverse()
  groups
}

// Returns an amount with those that are linked to it, whose terms it takes from the end of `terms`.
fn take_linked(text: Str, edit terms: List<Term>, take last: Amount) -> Group {
  var amounts = List<Amount>(), first = last, is_counted = false
  while terms.last() is some(left) {
    is_counted = non_amounts.is_count(text, left, first.term)
    if is_counted { break }
    previous_word = word_before(text, terms, terms.size - 1)
    quantity = first.mention.unit.row.quantity
    first.link =
      link.between(text, previous_word, left, first.term, quantity, amounts.last()?.link) else break
    first.lead = text[left.end..first.term.start]
    var earlier = Amount { term: left, mention: left.mention else first.mention }
    scales.share(edit earlier.term, first)
    amounts.push(replace(edit first, earlier))
    _ = terms.pop()
  }

  amounts.push(first)
  amounts.reverse()
  Group { amounts, is_counted }
}

// Moves the last terms to the front of the amounts and returns true, if they're in one list.
fn take_loose_list(text: Str, edit terms: List<Term>, edit amounts: List<Amount>) -> Bool {
  count = loose_lists.count_unlinked(text, terms, amounts)
  if count == 0 { return false }
  unlinked = terms.split_off(terms.size - count)
  amounts = unlinked.map(own => Amount { term: own, mention: amounts[0].mention }) + amounts
  true
}

// `earlier` are the terms before these amounts.
fn refusal_after(text: Str, earlier: [Term], amounts: [Amount]) -> Refusal? {
  if non_amounts.ends_with_tied_label(text[..amounts[0].term.start], earlier) { return :tied }
  if totals.is_total(text, earlier.last(), amounts) { :total } else { none }
}
