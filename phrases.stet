// Works out what a sentence's measurements are compared by, to tell a repeat from a first mention.
//
// That has to be the same before and after they're converted. But parentheses can change what's
// read, as in "10 x 100 m (330 ft) sprints", so phrases are found in the sentence without them.

import unicode
import ./context/existing_conversions
import ./conversion
import ./finding { Finding }
import ./reading/articles
import ./reading/joining { parted_link }
import ./reading/measurement { Measurement, find_measurements }
import ./reading/prose
import ./units/restating { Sense }
import ./units/unit_table { System, UnitTable }
import ./writing/wording

// How a phrase and its conversions are written, apart from capitals and the kind of space.
pub data Wording { original: Text, conversions: List<Text> }

// What's compared whole: a measurement, or the ends of a range that words such as "just over" part.
pub data Phrase {
  // This has each conversion as we'd write it by itself, which a writer's own may not be.
  usual: Wording,
  // This has what its parentheses say. It serves where they can't be read as its conversion.
  written: Wording,
  // The index of each of its findings that would be converted.
  pending: List<Size>,
}

pub data Span { start: Size, end: Size }

// A sentence without its conversions in parentheses, and every conversion that it has or would get.
pub type Stripped { pub readonly text: Text, glosses: List<Gloss> }

// A conversion of what ends at this place in the stripped text.
data Gloss { at: Size, written: Text? = none, usual: Text? = none, pending: Size? = none }

// `findings` are those of `found`.
pub fn strip(
  text: Str,
  found: [Measurement],
  findings: [Finding],
  units: UnitTable,
  system: System,
) -> Stripped {
  var out = "", done = 0, glosses = List<Gloss>()
  for index, own in found {
    if findings[index].outcome is :converted(converted) {
      written = folded(converted)
      usual = if is_joined(text, found, index) or is_joined(text, found, index + 1) {
        reworded(own, find_measurements(converted, units), units, system) else written
      } else {
        written
      }

      glosses.push(Gloss { at: out.size + own.end() - done, written, usual, pending: index })
    } else if not own.is_in(system) {
      usual =
        reworded(own, existing_conversions.counterparts(found, index), units, system) else continue
      glosses.push(Gloss { at: out.size + own.end() - done, usual })
    } else if end_in_parentheses(found[index..], system) is some(end) {
      out.add(text[done..own.start() - " (".size])
      usual = if articles.read_converted_end(text, own, units) is some(article) {
        reworded(article, found[index..=index], units, system)
      } else {
        none
      }

      glosses.push(Gloss { at: out.size, written: folded(text[own.start()..end]), usual })
      done = end + ")".size
    }
  }

  Stripped { text: out + text[done..], glosses }
}

// If the first measurement opens parentheses whose measurements are all in this system, returns
// where their last ends.
fn end_in_parentheses(found: [Measurement], system: System) -> Size? {
  if not found[0].before.ends_with(" (") { return none }
  last =
    try found.first_where(own => not own.is_in(system) or own.after.has('(') or own.after.has(')'))
  rest = try last.after.strip_prefix(")")

  // Ours never touch the next word, and taking these out would join it to the one before.
  is_touching = prose.starts_with_letter(rest) or prose.starts_with_digit(rest)
  if last.is_in(system) and not is_touching { last.end() } else { none }
}

// Returns the conversion that's given for a measurement as we'd write it, if the two agree. Its
// figures say whether a temperature was taken for a change, whatever words are near.
fn reworded(own: Measurement, given: [Measurement], units: UnitTable, system: System) -> Text? {
  stated = given.filter(other => other.is_in(system)).flat_map(other => other.amounts)
  var senses = List<Sense>()
  for index, amount in own.amounts {
    senses.push(try existing_conversions.sense_between(amount, try stated.get(index)))
  }

  folded(wording.write(own, try conversion.convert(own.amounts, senses, units, system)))
}

// Returns where the phrases of a stripped text are, given its measurements.
pub fn find_spans(text: Str, found: [Measurement]) -> List<Span> {
  var spans = List<Span>()
  for index, own in found {
    if is_joined(text, found, index) {
      spans[spans.size - 1].end = own.end()
    } else {
      spans.push(Span { start: own.start(), end: own.end() })
    }
  }

  spans
}

// Says whether there's a measurement at this index that goes on from the one before, in one range.
fn is_joined(text: Str, found: [Measurement], index: Size) -> Bool {
  0 < index < found.size and parted_link(text, found[index - 1], found[index]) is not none
}

// Returns the phrases that have a conversion, or would get one.
pub fn Stripped.phrases(self, spans: [Span]) -> List<Phrase> {
  var phrases = List<Phrase>()
  for span in spans {
    end = span.end + prose.tail_size(@text[span.end..])
    later = @glosses[@glosses.partition_point(gloss => gloss.at <= span.start)..]
    own = later[..later.partition_point(gloss => gloss.at <= end)]
    if own.is_empty() { continue }
    original = folded(@text[span.start..span.end])
    phrases.push(Phrase {
      written: Wording { original, conversions: own.filter_map(gloss => gloss.written) },
      usual: Wording { original, conversions: own.filter_map(gloss => gloss.usual) },
      pending: own.filter_map(gloss => gloss.pending),
    })
  }

  phrases
}

fn folded(text: Str) -> Text {
  unicode.lower(unicode.split_where(text, prose.is_blank).filter(word => word != "").join(" "))
}
