// The rest of the text stays as it was written.

import random
import remeasure { System }
import ./helpers { to_metric, units }
import ./jumble { draw, jumbles }

test "in any jumble, parentheses are all that's added" (seed: u64) {
  for text in jumbles(seed) {
    for system in [System.metric, System.customary] {
      var output = remeasure.convert(text, units, system, :parentheses)
      for found in remeasure.find(text, units, system) {
        :converted(conversion) = found.outcome else continue
        expect output[found.end..].trim_prefix("-long").starts_with(" ({conversion})")
        output = output[..found.end] + output[found.end..].replace_first(" ({conversion})", "")
      }

      expect output == text
    }
  }
}

// Swaps an "a" for an "an", or the reverse, if that's the last word of a text.
fn with_other_article(text: Str) -> Text {
  for (article, other) in [("a ", "an "), ("an ", "a "), ("A ", "An "), ("An ", "A ")] {
    head = text.strip_suffix(article) else continue
    if head.bytes is not [.., 'a'..='z' | 'A'..='Z'] { return head + other }
  }

  text
}

test "in any jumble, replacing changes only the measurements and their articles" (seed: u64) {
  for text in jumbles(seed) {
    for system in [System.metric, System.customary] {
      output = remeasure.convert(text, units, system, :replace)
      var rest = output[..], done = 0
      for found in remeasure.find(text, units, system) {
        :converted(conversion) = found.outcome else continue
        gap = text[done..found.start]
        rest = rest.strip_prefix(gap + conversion)
          else rest.strip_prefix(with_other_article(gap) + conversion)
          else panic("{text} became {output}")
        done = found.end
      }

      expect rest == text[done..]
    }
  }
}

const phrases: List<(Text, Text)> = [
  ("10 miles", "16 kilometers"),
  ("5 ft 10 in", "1.78 m"),
  ("2 to 9 ft", "0.6 to 2.7 m"),
  ("9x13-inch", "23x33-centimeter"),
  ("minus 4°F", "minus 20°C"),
  ("93 million mi", "150 million km"),
  ("½ lb", "230 g"),
]

const openings = "(|“|*|é |\t|\r\n|\n\n  |— |Plan A |via |than |about |Dr. Ng's |the U.S. |No. 7: "
const closings = ") |” |* |; |. |.\n\n|? |… |-long |, é | in all | and more |\u{a0}—"

// This doesn't rely on `find`, which could be wrong about where a measurement starts or ends.
test "replacing keeps the marks, spaces and words on both sides" (seed: u64) {
  var rng = random.new(seed), text = "", expected = ""
  for _ in 0..=rng.below(6) {
    (opening, closing) = (draw(edit rng, openings), draw(edit rng, closings))
    (phrase, result) = phrases[rng.below(phrases.size)]
    text.add("Then {opening}{phrase}{closing}")
    expected.add("Then {opening}{result}{closing}")
  }

  expect to_metric(text) == expected
}

test "an article suits the sound of the new number" {
  (miles, kilometers, takes_an) = each(
    ("5", "8", true),
    ("7", "11", true),
    ("11", "18", true),
    ("50", "80", true),
    ("6,800", "10,900", false),
    ("11,000", "18,000", true),
    ("1", "1.6", false),
    ("70", "113", false),
    ("0.7", "1.1", false),
  )
  article = each("a", "an", "A", "An")
  fitted = article[..1] + if takes_an { "n" } else { "" }
  expect to_metric("{article} {miles} mi trip") == "{fitted} {kilometers} km trip"
}
