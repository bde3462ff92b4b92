// Lets a number share the "hundred", "thousand" or "million" of the one that it's linked to.

import ../numbers/ratio { Ratio }
import ./measurement { Amount }
import ./term { Term }

// Multiplies `left` by each such word of `right` that it seems to share.
pub fn share(edit left: Term, right: Amount) {
  share_closing_words(edit left, right)
  if shares_scale(left, right) { left.numeral.set_scale(right.term.numeral.scale) }
}

// The "two" in "two or three hundred" is hundreds too, as it would be millions.
fn share_closing_words(edit left: Term, right: Amount) {
  next = right.term.numeral
  if left.mention is not none or left.has_bare_degrees() or left.numeral.scale > 0 { return }
  if left.numeral.is_negative() != next.is_negative() { return }
  if next.lends_hundred and looks_like_hundreds(left.numeral.magnitude, right) {
    left.numeral.multiply(2)
    left.numeral.lends_hundred = true
  }

  if next.lends_thousand and looks_multiplied(left.numeral.magnitude, 3, next.magnitude, right) {
    left.numeral.multiply(3)
    left.numeral.lends_thousand = true
  }
}

fn looks_like_hundreds(count: Ratio, right: Amount) -> Bool {
  next = right.term.numeral
  power = 2 + next.scale + if next.lends_thousand { 3 } else { 0 }
  if not count.is_below(Ratio(100)) { return false }
  if count.times(Ratio.power_of_ten(power)).is_below(next.magnitude) { return true }

  // Nobody says "twenty hundred", so "twenty to three hundred" doesn't fall from 2,000.
  tens = count.over(Ratio(10))
  is_round = tens.equals(Ratio.whole(tens.nearest()))
  power == 2 and not is_round and looks_multiplied(count, power, next.magnitude, right)
}

fn shares_scale(left: Term, right: Amount) -> Bool {
  may_share_scale(left, right)
    and looks_scaled(left.numeral.magnitude, right.term.numeral.magnitude, right)
}

pub fn may_share_scale(left: Term, right: Amount) -> Bool {
  left.mention is none and left.numeral.scale == 0 and right.term.numeral.scale > 0
}

// The 2 in "2 to 3 million" is millions too, and the 500 in "500 to 2 million" isn't. `next` is the
// magnitude of `right`, or of its result.
pub fn looks_scaled(own: Ratio, next: Ratio, right: Amount) -> Bool {
  looks_multiplied(own, right.term.numeral.scale, next, right)
}

fn looks_multiplied(own: Ratio, power: Size, next: Ratio, right: Amount) -> Bool {
  scaled = own.times(Ratio.power_of_ten(power))
  if not own.is_below(Ratio(1000)) { return scaled.is_below(next) }
  right.is_tolerance() or scaled.is_below(next.times(Ratio(10)))
}
