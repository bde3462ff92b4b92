// Recognizes a list whose first numbers aren't linked to the rest, as in "75, 68 and 72°F". They
// may share its unit or count something else, so it can't be converted either way.

import ./link
import ./measurement { Amount }
import ./non_amounts { cannot_be_listed }
import ./term { Term, word_before }

// Returns how many of the last terms are in one list with the amounts that follow them.
pub fn count_unlinked(text: Str, terms: [Term], amounts: [Amount]) -> Size {
  is_temperature = amounts[0].mention.unit.row.quantity == :temperature
  var count = 0, next_start = amounts[0].term.start
  for index, own in reverse terms {
    if own.mention is not none or (own.has_bare_degrees() and not is_temperature) { break }
    is_listed = match link.read_link(text[own.end..next_start]) {
      some(:comma) => true
      some(:both | :either) => count == 0 and amounts.size == 1
      else => false
    }

    if not is_listed or cannot_be_listed(text, own, word_before(text, terms, index)) { break }
    count += 1
    next_start = own.start
  }

  // A range or a set of dimensions is one item.
  linked = 1 + amounts.count(amount => amount.link is some(:comma | :both | :either))
  if count + linked >= 3 { count } else { 0 }
}
