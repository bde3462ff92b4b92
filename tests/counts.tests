// The number of times that a length is run isn't a dimension.

import remeasure { System }
import ./helpers { converted, to_customary, to_metric, with_customary, with_metric }

test "a count isn't converted" {
  expect with_customary("Do 10 x 100 m sprints.") == "Do 10 x 100 m (330 ft) sprints."
  expect to_customary("Do 10 x 100 m sprints.") == "Do 10 x 330 ft sprints."
}

test "a dimension that looks like a count is converted" {
  expect with_customary("A 10 x 100 m strip.") == "A 10 x 100 m (33 x 330 ft) strip."
}

table Length | written: Str | result: Str | target: System {
  spaced     | "100 m"      | "330 ft"    | :customary
  touching   | "100m"       | "330ft"     | :customary
  hyphenated | "100-meter"  | "330-foot"  | :customary
  decimal    | "10.0 mi"    | "16.1 km"   | :metric
  fraction   | "½ mi"       | "800 m"     | :metric
  compound   | "5 ft 10 in" | "1.78 m"    | :metric
  marked     | "10'"        | "3 m"       | :metric
}

type Noun = sprints | repeats | reps | intervals | laps

test "any count stays as it's written, and just its length is converted" (
  count: u16,
  length: Length,
  noun: Noun,
  is_shouted: Bool,
) {
  tail = if is_shouted { noun.name.upper_ascii() } else { noun.name }
  for lead in ["", "Do 2-", "Do 2 x ", "Do two or ", "Each day "] {
    for times in [" x ", "x", " × ", "×", " X ", "x ", " by "] {
      head = "{lead}{Int(count).with_commas()}{times}"
      text = "{head}{length.written} {tail}"
      expect converted(text, length.target, :replace) == "{head}{length.result} {tail}"
      expect converted(text, length.target, :parentheses)
        == "{head}{length.written} ({length.result}) {tail}"
    }
  }
}

test "a length before a count doesn't take that as its other end" {
  gap = each(" - ", "-", " to ", " or ", ", ", "/")
  text = "Jump 6 ft{gap}4 x 10 ft reps"
  expect to_metric(text) == "Jump 1.8 m{gap}4 x 3 m reps"
  expect with_metric(text) == "Jump 6 ft (1.8 m){gap}4 x 10 ft (3 m) reps"
}

test "before laps, nothing is a count but a bare whole number times one length" {
  size = each(
    "2.5 x 100 m",
    "2½ x 100 m",
    "2 m x 100 m",
    "2 ft 6 x 100 m",
    "2 thousand x 100 m",
    "+2 x 100 m",
    "2 to 100 m",
    "2 x 50 m x 100 m",
    "2 x 100-200 m",
  )
  expect to_customary("{size} laps") == to_customary("{size} plots").replace("plots", "laps")
}

test "a noun such as laps shows a count only if it's the next word" {
  tail = each(" pool for laps", ", laps aside", ". Laps are free.", " lapse", " lap pool")
  expect to_customary("10 x 100 meters{tail}") == "33 x 330 feet{tail}"
}
