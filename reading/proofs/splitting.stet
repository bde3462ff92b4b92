// Shows that a text's breaks stay where they are when the text after a break is changed.

part of splitting

// The first sentence of a text is a sentence by itself too, and opens as the text does.
pub proof fn first_stands_alone(previous: [u8], text: [u8], end: Int, units: UnitTable) {
  require is_first_end(text, end, units)
  claim is_first_end(text[..end], end, units)
  claim if is_break(previous, text, units) { is_break(previous, text[..end], units) }

  if end < text.size {
    prove text[..end] + text[end..] == text
    breaks_stay(text[..end], text[end..], units)
    opening_stays(text[..end], text[end..])
  }
}

pub proof fn first_end_stays(text: [u8], more: [u8], end: Int, units: UnitTable) {
  require is_first_end(text, end, units) and has_pause(text) and starts_word(more)
  require end < text.size or is_break(text, more, units)
  claim is_first_end(text + more, end, units)

  breaks_stay(text, more, units)
  if end < text.size {
    break_stays(text, more, end, units)
  } else {
    prove (text + more)[..end] == text and (text + more)[end..] == more
    prove is_break_at(text + more, end, units)
  }
}

proof fn breaks_stay(text: [u8], more: [u8], units: UnitTable) {
  require has_pause(text) and starts_word(more)
  claim every at in 1..text.size {
    is_break_at(text + more, at, units) == is_break_at(text, at, units)
  } by {
    break_stays(text, more, at, units)
  }
}

proof fn break_stays(text: [u8], more: [u8], at: Int, units: UnitTable) {
  require has_pause(text) and starts_word(more) and 0 < at < text.size
  claim is_break_at(text + more, at, units) == is_break_at(text, at, units)

  prove (text + more)[..at] == text[..at] and (text + more)[at..] == text[at..] + more

  if starts_word(text[at..]) {
    pause_is_at_the_end(text, at)
    opening_stays(text[at..], more)
  }
}

pub proof fn pause_is_at_the_end(text: [u8], at: Int) {
  require 0 <= at < text.size and not text[at].is_space()
  claim has_pause(text[at..]) == has_pause(text)

  spec end = end_of_words(text)
  prove end_of_words(text[at..]) == end - at
  prove text[at..][end - at..] == text[end..]
}

proof fn opening_stays(text: [u8], more: [u8]) {
  require has_pause(text) and starts_word(more)
  claim opens(text + more) == opens(text)

  next_pause_stays(text, more, 1)
  prove (text + more)[..next_pause(text, 1)] == text[..next_pause(text, 1)]
}

proof fn next_pause_stays(text: [u8], more: [u8], at: Int) {
  require has_pause(text) and starts_word(more) and 0 < at <= text.size
  decreases text.size - at
  claim next_pause(text + more, at) == next_pause(text, at)

  prove (text + more)[..at] == text[..at]

  if at < text.size { next_pause_stays(text, more, at + 1) }
}
