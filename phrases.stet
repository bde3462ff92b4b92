// Works out what a sentence's measurements are compared by, to tell a repeat from a first mention.

import unicode
import ./context/repeats
import ./conversion
import ./finding { Finding }
import ./reading/articles
import ./reading/measurement { Measurement }
import ./reading/prose
import ./units/restating { Sense }
import ./units/unit_table { System, UnitTable }
import ./writing/wording

// How a phrase and its conversions are written, apart from capitals and the kind of space. This has
// to be the same before and after those conversions are put in parentheses.
pub data Wording { original: Text = "", conversions: List<Text> = [] }

// What's compared whole: a measurement, or the ends of a range that words such as "just over" part.
pub data Phrase {
  wording: Wording = Wording {},
  // Its conversions as we'd write them, which a writer's own may not be.
  usual: List<Text> = [],
  // The index of each of its findings that would be converted.
  pending: List<Size> = [],
}

pub fn Phrase.usual_wording(self) -> Wording {
  Wording { original: @wording.original, conversions: @usual }
}

// Returns the phrases that have a conversion, or would get one. `findings` are those of `found`.
pub fn find_all(
  text: Str,
  take found: List<Measurement>,
  findings: [Finding],
  units: UnitTable,
  system: System,
) -> List<Phrase> {
  all = with_converted_ends(text, found, units)
  var phrases = List<Phrase>(), phrase = Phrase {}, index = 0
  while index < all.size {
    own = all[index]
    phrase.wording.original.add(folded(text[own.start()..own.end()]))
    at = findings.partition_point(other => other.start < own.start())
    if findings[at].start == own.start() and findings[at].outcome is :converted(converted) {
      phrase.wording.conversions.push(folded(converted))
      phrase.usual.push(folded(converted))
      phrase.pending.push(at)
    } else if not own.is_in(system) {
      if repeats.end_of_aside(all, index) is some(last) {
        // The period of "5 ft. long" isn't read with its unit once a bracket follows.
        if own.after.starts_with(".") { phrase.wording.original.add(".") }
        phrase.wording.conversions.push(folded(text[all[index + 1].start()..all[last].end()]))
      }

      if reworded(own, repeats.counterparts(all, index), units, system) is some(usual) {
        phrase.usual.push(folded(usual))
      }
    }

    if link_to_next(text, all, index) is some(link) {
      phrase.wording.original.add(" {folded(link)} ")
      index = repeats.next_after(all, index)
    } else {
      whole = replace(edit phrase, Phrase {})
      if whole.wording.conversions.size > 0 or whole.usual.size > 0 { phrases.push(whole) }
      index += 1
    }
  }

  phrases
}

// Returns the conversion that's given for a measurement as we'd write it, if the two agree. Its
// figures say whether a temperature was taken for a change, whatever words are near.
fn reworded(own: Measurement, given: [Measurement], units: UnitTable, system: System) -> Text? {
  stated = given.filter(other => other.is_in(system)).flat_map(other => other.amounts)
  var senses = List<Sense>()
  for index, amount in own.amounts {
    senses.push(try repeats.sense_between(amount, try stated.get(index)))
  }

  wording.write(own, try conversion.convert(own.amounts, senses, units, system))
}

fn with_converted_ends(
  text: Str,
  take found: List<Measurement>,
  units: UnitTable,
) -> List<Measurement> {
  from text, found, units

  var all = List<Measurement>()
  for own in take found {
    if articles.read_converted_end(text, own, units) is some(end) {
      if edit all.last() is some(previous) { previous.after = end.before }
      before = end.after
      all.push(end)
      all.push(Measurement { ..own, before })
    } else {
      all.push(own)
    }
  }

  all
}

// Returns the words that make a range of a measurement and the next, if any do.
fn link_to_next(text: Str, found: [Measurement], index: Size) -> Str? {
  from found

  next = try found.get(repeats.next_after(found, index))
  (first, second) = (found[index].last(), next.amounts[0])
  after = repeats.text_after(found, index)
  gap = after[prose.tail_size(after)..]
  if not articles.are_joined(text, first, gap, second) { return none }
  is_range = if first.term.is_article or second.term.is_article {
    articles.are_close(first, second)
  } else {
    // "Add 2 cups to a 3-quart pot" has none.
    prose.words_before(gap, 1) is not ["a"]
  }

  if is_range { gap } else { none }
}

fn folded(text: Str) -> Text {
  unicode.lower(unicode.split_where(text, prose.is_blank).filter(word => word != "").join(" "))
}
