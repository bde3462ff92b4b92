// Compares first mentions with a plain model, on drawn texts that repeat themselves.

import random
import remeasure { Finding, FirstMentionFinding, System }
import unicode
import ./helpers { units, with_first_mentions }
import ./jumble { draw, jumbles }

fn repeated_jumbles(seed: u64) -> List<Text> {
  jumbles(seed).chunks(4).map(texts => "{texts[0]}\n\n{texts[1]}; so {texts[0]}\n\n{texts[1]}")
}

fn words_of(text: Str) -> List<Text> {
  unicode
    .split_where(text, char => char.is_space())
    .filter(word => word != "")
    .map(word => word.lower_ascii())
}

fn are_same(text: Str, a: Finding, b: Finding) -> Bool {
  (:converted(first), :converted(second)) = (a.outcome, b.outcome) else return false
  words_of(first) == words_of(second) and are_written_alike(text, a, b)
}

fn are_written_alike(text: Str, a: Finding, b: Finding) -> Bool {
  words_of(text[a.start..a.end]) == words_of(text[b.start..b.end])
}

const clauses = [
  "it is 26 miles|it is 26\nMILES|it is 26 mi|it is 26.0 miles|we ran a 26-mile race|it is 26 km",
  "we walk 5 to 10 miles|we walk 10 miles|we walk Ten miles|we walk ten\u{a0}miles|she is 5 ft 10 in",
  "it was 40°F|it was 40°F warmer|it was 5°C|it was 5°C colder|warming took it to 5°C|it is 5 ft tall",
  "that one cost 20 pounds|that one weighs 20 pounds|we lost 300 out of 500 acres|it has 500 acres",
  "it is 3 m by 4 m|it is 4 m|we ran 10 x 100 m sprints|it is 100 m|it is 3 m, 4 in/10 cm",
].join("|")

test "the repeats are just those that the model finds" (seed: u64, is_metric: Bool) {
  var rng = random.new(seed), text = ""
  for _ in 0..30 {
    text.add(draw(edit rng, clauses))
    text.add(draw(edit rng, ". Then |; and then |.\n\nSo "))
  }

  system = if is_metric { System.metric } else { System.customary }
  usual = remeasure.find(text, units, system)
  findings = remeasure.find_first_mentions(text, units, system)
  expect findings.size == usual.size
  for index, own in usual {
    is_repeat = usual[..index].any(other => are_same(text, other, own))
    expect (findings[index].outcome == :repeat) == is_repeat
  }

  _ = with_first_mentions(text, system)
}

test "in any jumble, a finding is the usual one, unless it repeats an earlier one" (seed: u64) {
  for text in repeated_jumbles(seed) {
    for system in [System.metric, System.customary] {
      usual = remeasure.find(text, units, system)
      findings = remeasure.find_first_mentions(text, units, system)
      expect findings.size == usual.size
      for index, found in findings {
        own = usual[index]
        expect (found.start, found.end) == (own.start, own.end)
        if found.outcome == :repeat {
          expect own.outcome is :converted(_)
          expect usual[..index].any(
            other => are_same(text, other, own)
              or (other.outcome == :already_converted and are_written_alike(text, other, own))
          )
        } else {
          expect "{found.outcome}" == "{own.outcome}"
        }
      }
    }
  }
}

test "any jumble is left as written the second time that it comes" (seed: u64) {
  for text in jumbles(seed) {
    for system in [System.metric, System.customary] {
      paragraph = "{text.trim_start()}\n\n"
      expect with_first_mentions(paragraph + paragraph, system)
        == with_first_mentions(paragraph, system) + paragraph
    }
  }
}

test "in any jumble, just the first mentions get parentheses, and a second run adds none" (
  seed: u64,
) {
  for text in repeated_jumbles(seed) {
    for system in [System.metric, System.customary] {
      var expected = "", done = 0
      for found in remeasure.find_first_mentions(text, units, system) {
        :converted(conversion) = found.outcome else continue
        end = text.size - text[found.end..].trim_prefix("-long").size
        expected.add("{text[done..end]} ({conversion})")
        done = end
      }

      expect with_first_mentions(text, system) == expected + text[done..]
    }
  }
}
