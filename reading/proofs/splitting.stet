// Shows that a text's breaks stay where they are when the text after a break is changed.

part of splitting

// The first sentence of a text is a sentence by itself too, and opens as the text does.
pub proof fn first_stands_alone(previous: [u8], text: [u8], end: Int, units: UnitTable) {
  require is_first_end(text, end, units)
  claim is_first_end(text[..end], end, units)
  claim if is_break(previous, text, units) { is_break(previous, text[..end], units) }

  if end < text.size {
    breaks_stay(text[..end], text[end..], units)
    opening_stays(text[..end], text[end..], units)
  }
}

pub proof fn first_end_stays(text: [u8], more: [u8], end: Int, units: UnitTable) {
  require is_first_end(text, end, units) and has_pause(text) and starts_word(more)
  require end < text.size or is_break(text, more, units)
  claim is_first_end(text + more, end, units)

  breaks_stay(text, more, units)
}

proof fn breaks_stay(text: [u8], more: [u8], units: UnitTable) {
  require has_pause(text) and starts_word(more)
  claim every at in 1..text.size {
    is_break_at(text + more, at, units) == is_break_at(text, at, units)
  } by {
    break_stays(text, more, at, units)
  }
}

proof fn break_stays(text: [u8], more: [u8], at: Int, units: UnitTable) {
  require has_pause(text) and starts_word(more) and 0 < at < text.size
  claim is_break_at(text + more, at, units) == is_break_at(text, at, units)

  if starts_word(text[at..]) {
    // What follows `at` ends with a pause too, so its opening can't depend on `more`.
    pause_is_at_the_end(text, at)
    opening_stays(text[at..], more, units)
  }
}

proof fn pause_is_at_the_end(text: [u8], at: Int) {
  require 0 <= at < text.size and not text[at].is_space()
  claim has_pause(text[at..]) == has_pause(text)
}

proof fn opening_stays(text: [u8], more: [u8], units: UnitTable) {
  require has_pause(text) and starts_word(more)
  claim opens(text + more, units) == opens(text, units)
}
