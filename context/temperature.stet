// Tells a temperature from a change of temperature, by the words around it.

import ../reading/measurement { Measurement }
import ../reading/prose { word_set }
import ../units/restating { Sense }
import ./baselines
import ./destinations

const comparatives =
  word_set("warmer cooler colder hotter higher lower more less greater milder apart")

const change_nouns = word_set("""
  rise rises drop drops increase increases decrease decreases change changes difference differences
  swing swings jump decline reduction variation variations fluctuation fluctuations anomaly
  anomalies warming increment increments margin accuracy tolerance error
  """)

// These only count in "a gap of 5°C" and "a 5°C gap", since "Steps: 350°F, then 400°F" has levels.
const gap_nouns = word_set("gap differential gradient offset deviation resolution steps intervals")

// A rate of change is given over one of these.
const spans = word_set("""
  second minute hour day week month year decade century
  foot meter metre mile km kilometer kilometre hundred thousand
  """)

// These move a temperature, so what follows may be how far it moved or where it ended up.
const moving_verbs = word_set("""
  rise rises rose risen rising fall falls fell fallen falling drop drops dropped dropping
  climb climbs climbed climbing jump jumps jumped plunge plunges plunged plummeted soared sank
  dip dips dipped increase increases increased increasing decrease decreases decreased decreasing
  warm warms warmed warming cool cools cooled cooling raised lowered reduced
  """)

// A temperature right after one of these is a change.
const change_leads = word_set("""
  up down another extra additional further gain gains gained lose loses lost add subtract
  changed vary varies varied differ differs fluctuates
  """)

const adjusting_verbs = word_set("""
  raise raises raised raising lower lowers lowered lowering reduce reduces reduced reducing
  increase increases increased increasing decrease decreases decreased drop dropped
  """)

const settings = word_set("temperature temperatures temp heat oven thermostat it")

// These name a level, as in "a fever of 104°F".
const level_nouns = word_set("temperature temperatures temp temps heat fever high highs low lows")

// A level describes these, as in "110°F water".
const described_nouns = word_set("""
  water milk oil air oven day days night nights weather heat heatwave fever temperatures temps
  """)

type Reading =
  | level
  | change
  // These words before it make a change, though a second amount may be where that led, as in "rose
  // 5°F to 70°F".
  | change_after(List<Text>)
  // A word points to a change, and something else points away from one.
  | doubtful_change

// Returns the sense of each amount, or none if the words allow either.
pub fn senses(found: Measurement) -> List<Sense>? {
  // A tolerance is never converted as a temperature.
  claim if result is some(all) {
    all.size == found.amounts.size and every index, amount in found.amounts {
      if amount.is_tolerance() { all[index] == :change }
    }
  }

  sense: Sense = match try reading(found, found.after) {
    :level => if may_extend_tolerance(found) { return none } else { :level }
    :change => :change
    :change_after(lead) => match destinations.judge_linked(found, lead) {
      :range_end => :change
      :destination => return [Sense.change, Sense.level]
      :undecided => return none
    }
    :doubtful_change => return none
  }

  found.amounts.map(amount => if amount.is_tolerance() { Sense.change } else { sense })
}

// The 2 in "±1-2°C" is a tolerance too, but the 30 in "20 ± 2°C to 30°C" isn't.
fn may_extend_tolerance(found: Measurement) -> Bool {
  [.., tolerance, last] = found.amounts else return false
  is_range_of_levels =
    not found.amounts[0].is_tolerance() and tolerance.term.has_degrees() and last.link != :dash
  tolerance.is_tolerance() and not last.is_tolerance() and not is_range_of_levels
}

// Says whether any of its amounts looks like a change, given the text that follows it.
pub fn has_change(found: Measurement, following: Str) -> Bool {
  found.amounts.any(amount => amount.is_tolerance()) or has_cue(found, following)
}

// Says whether the words around it point to a change.
pub fn has_cue(found: Measurement, following: Str) -> Bool {
  reading(found, following) is some(:change | :change_after(_) | :doubtful_change)
}

// This isn't the opposite of `has_cue`, since "10°F below zero" is neither.
pub fn is_level(found: Measurement) -> Bool { reading(found, found.after) is some(:level) }

// Returns the words before a measurement, nearest first, without any such as "about" next to it.
pub fn lead_of(found: Measurement) -> List<Text> {
  without_hedges(prose.words_before(found.before, 12))
}

fn reading(found: Measurement, following: Str) -> Reading? {
  if not found.is_temperature() { return :level }
  before = lead_of(found)
  rest = if prose.starts_new_statement(following) { "" } else { past_hedge(following) }
  after = prose.words_after(rest, 5)

  // "10°F below zero" is a level whose sign comes after it, and whose zero is its own scale's.
  if after is ["below" | "above", "zero", ..] { return none }
  if announces_change(after, rest) and not is_instruction(before, after) {
    is_doubtful = may_start_with_level(found, before) or may_start_new_phrase(before, after)
    return if is_doubtful { :doubtful_change } else { :change }
  }

  if after is ["below"] | ["below", "and" | "but" | "at" | "in" | "on" | "with" | "tonight", ..] {
    return none
  }

  // "It runs 25°F too hot" has a change, and "Is 95°F too hot?" has a level.
  if after is ["too", "hot" | "warm" | "cool" | "cold" | "high" | "low", ..] { return none }

  // A verb doesn't reach it in "Fall: 50°F" or "keep it cool (50°F)".
  if prose.ends_with_lead_in(found.before) {
    return if before.first() is some(word) and change_nouns.has(word) { :change } else { :level }
  }

  sense = try sense_after(before, is_single: found.amounts.size == 1)
  if sense == :level { return :level }
  if before is ["of", "range", _, "in", ..]
      or (after.first() is some(noun) and described_nouns.has(noun)) {
    return :doubtful_change
  }

  :change_after(before)
}

// Skips the start of "or more above normal" or "or so warmer".
fn past_hedge(text: Str) -> Str {
  (first, later) = prose.next_word(text) else return text
  (second, rest) = prose.next_word(later) else return text
  is_hedge = first == "or"
    and second is "so" | "more" | "less"
    and prose.words_after(rest, 1) is [cue]
    and (cue is "above" | "below" or comparatives.has(cue))
  if is_hedge { rest } else { text }
}

// `text` comes after the temperature, and starts with `words`.
fn announces_change(words: [Text], text: Str) -> Bool {
  match words {
    ["above" | "below" | "over" | "under", ..] => baselines.is_comparison(text)
    ["of", ..] => words.first_items(3).any(word => word is "warming" | "cooling" | "difference")
    ["per"] => true
    ["per", span, ..] | ["a" | "an", span] | ["a" | "an", span, "since", ..] => spans.has(span)
    ["temperature", word, ..] => change_nouns.has(word) or gap_nouns.has(word)
    ["more" | "less", "often" | "frequently" | "quickly" | "slowly" | "or", ..] => false
    ["more", "than"] | ["more", "than", "once" | "twice", ..] => false
    ["higher" | "lower", "up" | "down" | "rack" | "limit" | "bound", ..] => false
    [word, ..] => comparatives.has(word) or change_nouns.has(word) or gap_nouns.has(word)
    [] => false
  }
}

// Matches "at 90°F increase the flow", but not "a 9°F drop the next day".
fn is_instruction(before: [Text], after: [Text]) -> Bool {
  after is ["increase" | "decrease" | "lower" | "drop" | "change", "the" | "your", ..]
    and before is not ["a" | "an", ..]
}

// Says whether the cue after a temperature may not be about it, as in "at 100°C more water boils"
// and "90°F increases the risk".
fn may_start_new_phrase(before: [Text], after: [Text]) -> Bool {
  match after {
    ["increases" | "decreases" | "drops" | "changes", "the" | "your", ..] => true
    ["per" | "a" | "an", ..] => before is ["average" | "averages" | "averaged" | "averaging", ..]
    ["more" | "less", _, ..] => leads_to_level(before)
    [_, "than", ..] | ["increment" | "increments" | "warming", ..] => false
    [cue, _, ..] => (comparatives.has(cue) or change_nouns.has(cue)) and leads_to_level(before)
    else => false
  }
}

fn leads_to_level(before: [Text]) -> Bool {
  before is ["at" | "above" | "below" | "beyond" | "exceeding", ..]
    or (before is ["of" | "over" | "under", noun, ..] and level_nouns.has(noun))
}

// "104°F—20°F above normal" and "from 68°F to 10°F below normal" have the form of a range of
// changes, but such a range would rise.
fn may_start_with_level(found: Measurement, before: [Text]) -> Bool {
  [first, second, ..] = found.amounts else return false
  if not first.term.has_degrees() { return false }
  is_falling = second.term.numeral.value().is_below(first.term.numeral.value())
  if second.link == :dash { return is_falling or first.term.numeral.is_negative() }
  second.link == :to and is_falling and before is ["from", ..]
}

// `words` come before the temperature, nearest first.
fn sense_after(words: [Text], is_single: Bool) -> Sense? {
  // "Rose over 10°F" may be by how much, or past what.
  if words is ["over" | "between", verb, ..] and moving_verbs.has(verb) { return none }
  if words is ["to", "up", "rise" | "increase" | "climb" | "fall" | "drop", ..] { return none }

  is_change = match words {
    ["by", "followed" | "replaced" | "preceded" | "accompanied" | "hit", ..] => false
    ["by", ..] => true
    ["within", ..] | ["of", "range", ..] => is_single
    ["to", "accurate", ..] => true
    ["of", noun, ..] if gap_nouns.has(noun) => true
    ["of", ..] => names_change(words[1..])
    ["is" | "was" | "are" | "were" | "be", ..] =>
      has_difference_as_subject(words[1..]) or names_change(words[1..])
    // In "a very warm 80°F" and "in the fall 50°F", the word isn't a verb.
    ["warm" | "cool" | "fall", "a" | "the" | "in", ..] => false
    ["warm" | "cool", _, "a" | "an", ..] | ["fall", "this" | "last" | "next", ..] => false
    [word, ..] if settings.has(word) => is_adjusted(words[1..])
    [word, ..] => moving_verbs.has(word) or change_leads.has(word) or change_nouns.has(word)
    [] => false
  }

  if is_change { :change } else { :level }
}

// Matches "the difference between day and night", read backward.
fn has_difference_as_subject(words: [Text]) -> Bool {
  words.find("difference") is some(at)
    and not words[..at].any(word => word is "is" | "was" | "that" | "when" | "if" | "because")
}

// Matches "a rise" and "a rise in sea temperature", read backward.
fn names_change(words: [Text]) -> Bool {
  nearest = words.first() else return false
  if change_nouns.has(nearest) or words is ["fall" | "cooling", "a", ..] { return true }
  settings.has(nearest)
    and words.first_items(5).find("in") is some(at)
    and words.get(at + 1) is some(noun)
    and (change_nouns.has(noun) or noun == "fall")
}

// Matches what comes before "temperature" in "lower the oven temperature", but not in "at a lower
// temperature".
fn is_adjusted(words: [Text]) -> Bool {
  at = words.first_items(3).find_where(word => adjusting_verbs.has(word)) else return false
  not (words.get(at + 1) is some(word) and prose.determiners.has(word))
}

// Drops words such as "about" and "as much as" from the near end.
fn without_hedges(words: [Text]) -> List<Text> {
  var at = 0
  loop {
    at += match words[at..] {
      ["as", "much" | "little", "as", ..] | ["of", "average", "an", ..] => 3
      ["than", "more" | "less", ..]
        | ["least" | "most", "at", ..]
        | ["full" | "good" | "mere" | "staggering" | "whopping", "a", ..]
        | ["to", "up", "by" | "of", ..] => 2
      ["over" | "under" | "between", "by" | "of", ..] => 1
      [word, ..] if prose.hedges.has(word) => 1
      else => return words[at..]
    }
  }
}
