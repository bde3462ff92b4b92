// Works out what a sentence's measurements are compared by, to tell a repeat from a first mention.
//
// That has to be the same before and after they're converted. But parentheses can change what's
// read, as in "10 x 100 m (330 ft) sprints", so phrases are found in the sentence without them.

import unicode
import ./context/repeats
import ./conversion
import ./finding { Finding }
import ./reading/articles
import ./reading/measurement { Amount, Measurement }
import ./reading/prose
import ./units/restating { Sense }
import ./units/unit_table { System, UnitTable }
import ./writing/wording

// How a phrase and its conversions are written, apart from capitals and the kind of space.
pub data Wording { original: Text, conversions: List<Text> }

// What's compared whole: a measurement, or the ends of a range that words such as "just over" part.
pub data Phrase {
  // This has its conversions as we'd write them, which a writer's own may not be.
  usual: Wording,
  // This has what its parentheses say. It keeps the unit that a parted range's ends got together.
  written: Wording,
  // The index of each of its findings that would be converted.
  pending: List<Size>,
}

pub data Span { start: Size, end: Size }

// A sentence without its conversions in parentheses, and every conversion that it has or would get.
pub type Stripped { pub readonly text: Text, glosses: List<Gloss> }

// A conversion of what ends at this place in the stripped text.
data Gloss { at: Size, written: Text? = none, usual: Text? = none, pending: Size? = none }

// `findings` are those of `found`.
pub fn strip(
  text: Str,
  found: [Measurement],
  findings: [Finding],
  units: UnitTable,
  system: System,
) -> Stripped {
  var out = "", done = 0, glosses = List<Gloss>()
  for index, own in found {
    if findings[index].outcome is :converted(converted) {
      written = folded(converted)
      glosses.push(Gloss {
        at: out.size + own.end() - done,
        written,
        usual: written,
        pending: index,
      })
    } else if not own.is_in(system) {
      usual = reworded(own, repeats.counterparts(found, index), units, system) else continue
      glosses.push(Gloss { at: out.size + own.end() - done, usual })
    } else if end_in_parentheses(found[index..], system) is some(end) {
      out.add(text[done..own.start() - " (".size])
      usual = if articles.read_converted_end(text, own, units) is some(article) {
        reworded(article, found[index..=index], units, system)
      } else {
        none
      }

      glosses.push(Gloss { at: out.size, written: folded(text[own.start()..end]), usual })
      done = end + ")".size
    }
  }

  Stripped { text: out + text[done..], glosses }
}

// If the first measurement opens parentheses whose measurements are all in this system, returns
// where their last ends.
fn end_in_parentheses(found: [Measurement], system: System) -> Size? {
  if not found[0].before.ends_with(" (") { return none }
  last =
    try found.first_where(own => not own.is_in(system) or own.after.has('(') or own.after.has(')'))
  rest = try last.after.strip_prefix(")")

  // Ours never touch the next word, and taking these out would join it to the one before.
  is_touching = prose.starts_with_letter(rest) or prose.starts_with_digit(rest)
  if last.is_in(system) and not is_touching { last.end() } else { none }
}

// Returns the conversion that's given for a measurement as we'd write it, if the two agree. Its
// figures say whether a temperature was taken for a change, whatever words are near.
fn reworded(own: Measurement, given: [Measurement], units: UnitTable, system: System) -> Text? {
  stated = given.filter(other => other.is_in(system)).flat_map(other => other.amounts)
  var senses = List<Sense>()
  for index, amount in own.amounts {
    senses.push(try repeats.sense_between(amount, try stated.get(index)))
  }

  folded(wording.write(own, try conversion.convert(own.amounts, senses, units, system)))
}

// Returns where the phrases of a stripped text are, given its measurements.
pub fn find_spans(text: Str, found: [Measurement]) -> List<Span> {
  var spans = List<Span>()
  for index, own in found {
    if index > 0 and are_ends(text, found[index - 1].last(), own.amounts[0]) {
      spans[spans.size - 1].end = own.end()
    } else {
      spans.push(Span { start: own.start(), end: own.end() })
    }
  }

  spans
}

fn are_ends(text: Str, first: Amount, second: Amount) -> Bool {
  if first.term.is_article or second.term.is_article {
    return articles.are_ends(text, first, second)
  }

  // "Add 2 cups to a 3-quart pot" has no range.
  first.mention.unit.row.quantity == second.mention.unit.row.quantity
    and articles.are_joined(text, first, second)
    and prose.words_before(text[..second.term.start], 1) is not ["a"]
}

// Returns the phrases that have a conversion, or would get one.
pub fn Stripped.phrases(self, spans: [Span]) -> List<Phrase> {
  var phrases = List<Phrase>()
  for span in spans {
    end = span.end + prose.tail_size(@text[span.end..])
    later = @glosses[@glosses.partition_point(gloss => gloss.at <= span.start)..]
    own = later[..later.partition_point(gloss => gloss.at <= end)]
    if own.is_empty() { continue }
    original = folded(@text[span.start..span.end])
    phrases.push(Phrase {
      written: Wording { original, conversions: own.filter_map(gloss => gloss.written) },
      usual: Wording { original, conversions: own.filter_map(gloss => gloss.usual) },
      pending: own.filter_map(gloss => gloss.pending),
    })
  }

  phrases
}

fn folded(text: Str) -> Text {
  unicode.lower(unicode.split_where(text, prose.is_blank).filter(word => word != "").join(" "))
}
