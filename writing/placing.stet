// Puts conversions into the text.

import ../finding { Finding, has_conversion }
import ../reading/numeral { digit_set }
import ../reading/prose

// Whether a conversion follows its original, or takes its place.
pub type Placement = parentheses | replace

pub fn apply(text: Str, findings: [Finding], placement: Placement) -> Text {
  claim has_conversion(findings) or result == text

  var out = "", done = 0
  for found in findings {
    :converted(conversion) = found.outcome else continue
    match placement {
      :parentheses => {
        end = found.end + prose.tail_size(text[found.end..])
        out.add("{text[done..end]} ({conversion})")
        done = end
      }
      :replace => {
        out.add(text[done..found.start])
        fit_article(edit out, conversion)
        out.add(conversion)
        done = found.end
      }
    }
  }

  out + text[done..]
}

// Changes an article at the end of `out` to suit a number, so that "a 5-mile hike" becomes "an
// 8-kilometer hike".
fn fit_article(edit out: Text, number: Str) {
  head = out.strip_suffix(" ") else return
  stem = head.trim_suffix("n")
  is_article = if stem.strip_suffix("a") is some(before) {
    prose.ends_with_opening(before)
  } else {
    // The A in "Plan A" isn't one.
    stem.strip_suffix("A") is some(before) and starts_sentence(before)
  }

  if not is_article { return }
  out.truncate(stem.size)
  out.add(if starts_with_vowel(number) { "n " } else { " " })
}

fn starts_sentence(before: Str) -> Bool {
  prose.ends_with_opening(before)
    and prose.last_char(before.trim_end_chars(" ")) is none
      | some('.' | '!' | '?' | '\n' | '"' | '“')
}

// Eight, eighty, eleven and eighteen do, and so do their hundreds and thousands.
fn starts_with_vowel(number: Str) -> Bool {
  is_teen = number.bytes.skip(0, digit_set) % 3 == 2
  number.starts_with("8") or (is_teen and number.first_bytes(2) is "11" | "18")
}
