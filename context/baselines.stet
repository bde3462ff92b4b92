// Recognizes what a change of temperature is measured from, as in "2°C above the 30-year average".

import ../reading/baseline_dates
import ../reading/numeral { digit_set }
import ../reading/prose { word_set }

const baselines = word_set("""
  normal norm average averages mean usual freezing boiling ambient industrial preindustrial levels
  record baseline temperature temperatures point setpoint target
  """)

// These suggest a baseline without naming one, which is enough after "above" or "below".
const pointers = word_set("room that last yesterday")

// These name one after a pointer, as in "last week's high".
const marks = word_set("""
  high highs low lows peak maximum minimum max min highest lowest warmest hottest coldest
  level limit threshold mark figure value reading forecast temp
  """)

const stretches = word_set("""
  minute hour day night morning afternoon evening week weekend fortnight month quarter season year
  decade century spring summer autumn fall winter period time span stretch spell interval heatwave
  """)

const conditions = word_set("condition circumstance pressure operation use load water heat rain")

// These go on from a stretch of time to a baseline, as in "the summer daily average".
const qualifiers = word_set("daily monthly annual seasonal global long round ago earlier")

const phrase_ends = word_set("""
  and or but as at by for from in of on to with when while where which after before since during
  despite amid across near above below over under
  """)

const time_leads = word_set("last this that next all most some every each")
const counts = word_set("two three four five six seven eight nine ten few")

// The text follows a temperature, and starts with "above", "below", "over" or "under".
pub fn is_comparison(text: Str) -> Bool {
  undated = baseline_dates.without_dates(text)
  nearest = prose.words_after(undated, 5)
  if not nearest.any(word => baselines.has(word))
      and not prose.words_after(text, 5).any(word => pointers.has(word)) {
    return false
  }

  if nearest is ["above" | "below", ..] { return true }

  // "Over" and "under" also say when, where and in what conditions.
  words = clause_words(undated)
  is_doubled = words is [_, "or" | "and", "above" | "below" | "over" | "under", ..]
  names_baseline(words[if is_doubled { 3 } else { 1 }..])
}

// Returns the words of a clause, with "several" for a count, and without the "year's" of "last
// year's average".
fn clause_words(text: Str) -> List<Text> {
  plain = text.replace("’", "'").replace("s' ", "'s ")
  var words = List<Text>(), rest = plain[..]
  loop {
    next = prose.skip_space(rest)
    if prose.starts_with_digit(next) {
      words.push("several")
      rest = next.trim_start_chars(digit_set)
    }

    (word, later) = prose.next_word(rest) else return words
    rest = later.trim_prefix("'s")
    if later.starts_with("'s") and not is_baseline(word) { continue }
    words.push(if counts.has(word) { "several" } else { word })
  }
}

// Says whether the phrase that these words start with is a baseline.
fn names_baseline(words: [Text]) -> Bool {
  // The noun is understood in "that of 2016" and "last year's".
  if words is ["that" | "last"] | ["that", "of", ..] { return true }
  for at, word in words {
    later = words[at + 1..]
    if word == "preindustrial" or words[at..] is ["pre", "industrial", ..] { return true }
    if is_baseline(word) and not has_described_noun(later, words[0] is "a" | "an") { return true }
    if phrase_ends.has(word) or (at > 0 and prose.articles.has(word)) { return false }
    if is_stretch(word) and not leads_on(later) { return false }
  }

  false
}

// Matches what follows "normal" in "normal pressure" and "a normal 3 days", but not in "normal last
// week" or "normal 3 days ago".
fn has_described_noun(words: [Text], is_indefinite: Bool) -> Bool {
  next = words.first() else return false
  if phrase_ends.has(next) or time_leads.has(next) or words is [_, "round", ..] { return false }
  if next == "several" and not is_indefinite { return false }
  words.first_items(if words.get(1) == "several" { 3 } else { 2 })
    .any(word => is_stretch(word) or conditions.has(word.trim_suffix("s")))
}

// Matches what follows "year" in "the ten-year average", but not in "the year setting a record".
fn leads_on(words: [Text]) -> Bool {
  words.first() is some(next) and (is_baseline(next) or is_stretch(next) or qualifiers.has(next))
}

fn is_baseline(word: Str) -> Bool { baselines.has(word) or marks.has(word) }
fn is_stretch(word: Str) -> Bool { stretches.has(word.trim_suffix("s")) }
