// Works out what a sentence's measurements are compared by, to tell a repeat from a first mention.

import unicode
import ./context/repeats
import ./finding { Finding }
import ./reading/measurement { Measurement }
import ./reading/prose

// How a measurement and its conversion are written, apart from capitals and the kind of space.
pub data Wording { original: Text, conversion: Text }

// A measurement that has a conversion, or would get one. Its findings are `start..end`.
pub data Phrase { start: Size, end: Size, wording: Wording, needs_conversion: Bool }

// There's a finding for each measurement.
pub fn find_all(text: Str, found: [Measurement], findings: [Finding]) -> List<Phrase> {
  var phrases = List<Phrase>()
  for index, own in findings {
    phrases.push(Phrase {
      start: index,
      end: index + 1,
      wording: wording_of(text, found, index, own.outcome) else continue,
      needs_conversion: own.outcome is :converted(_),
    })
  }

  phrases
}

// This has to be the same before and after the conversion is put in parentheses.
fn wording_of(text: Str, found: [Measurement], index: Size, outcome: finding.Outcome) -> Wording? {
  own = found[index]
  original = folded(text[own.start()..own.end()])
  if outcome is :converted(conversion) {
    return Wording { original, conversion: folded(conversion) }
  }

  last = try repeats.end_of_aside(found, index)

  // The period of "5 ft. long" isn't read with its unit once a bracket follows.
  Wording {
    original: if own.after.starts_with(".") { original + "." } else { original },
    conversion: folded(text[found[index + 1].start()..found[last].end()]),
  }
}

fn folded(text: Str) -> Text {
  unicode.lower(unicode.split_where(text, prose.is_blank).filter(word => word != "").join(" "))
}
