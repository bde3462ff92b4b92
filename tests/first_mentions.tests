// A measurement is converted only at its first mention, for callers who ask.

import remeasure { FirstMentionFinding, Table }
import ./helpers {
  expect_first_mentions, furlong, units, with_first_mentions, with_furlongs, with_metric,
  without_parentheses,
}

const race = "The race is 26 miles. Few enjoy 26 miles.\n\nAfter 26 miles they rest."

test "a repeat is left as written, in any paragraph, and has its own finding" {
  expect with_first_mentions(race) == race.replace_first("miles", "miles (42 kilometers)")
  expect remeasure.find_first_mentions(race, units, :metric) == [
    FirstMentionFinding { start: 12, end: 20, outcome: :converted("42 kilometers") },
    FirstMentionFinding { start: 32, end: 40, outcome: :repeat },
    FirstMentionFinding { start: 49, end: 57, outcome: :repeat },
  ]
}

test "a caller who doesn't ask gets every conversion, and has no new case to match" {
  expect with_metric(race) == race.replace("miles", "miles (42 kilometers)")
  for found in remeasure.find(race, units, :metric) {
    match found.outcome {
      :converted(conversion) => expect conversion == "42 kilometers"
      :already_in_system | :already_converted | :may_be_prose | :unclear | :no_target_unit
        | :unstable => panic("{found}")
    }
  }
}

test "nothing is remembered from one call to the next" {
  for _ in 0..2 { expect_first_mentions("26 miles (42 kilometers)") }
}

test "what's written differently is a first mention" {
  expect_first_mentions(
    "It is 26 miles (42 kilometers). The 26-mile (42-kilometer) race is signed as 26 mi (42 km), "
      + "and was measured at 26.0 miles (41.8 kilometers)."
  )
  expect_first_mentions(
    "It's 5 ft. (1.5 m) long, 5 ft (1.5 m) high. Mine is 5 ft. long, 5 ft high."
  )
}

test "a repeat may differ in its capitals and its kind of space" {
  space = each(" ", "\n", "\r\n  ", "  ", "\u{a0}", "\u{202f}")
  expect_first_mentions("Ten miles (16 kilometers) is far, but ten{space}miles is the plan.")
  (heading, body) = ("TEN{space}MILES", "\n\nWe ran ten miles.")
  expect with_first_mentions(heading + body) == with_metric(heading) + body
}

test "a range, a list, a dimension or a compound only repeats as a whole" {
  (whole, piece) = each(
    ("5 to 10 miles (8 to 16 kilometers)", "10 miles (16 kilometers)"),
    ("between 5 ft and 6 ft (1.5 m and 1.8 m)", "6 ft (1.8 m)"),
    ("six inches to a foot (15 centimeters to 30 centimeters)", "six inches (15 centimeters)"),
    ("5, 10 or 15 miles (8, 16 or 24 kilometers)", "15 miles (24 kilometers)"),
    ("5 ft by 6 ft (1.5 m by 1.8 m)", "5 ft (1.5 m)"),
    ("5 ft 10 in (1.78 m)", "5 ft (1.5 m)"),
  )
  expect_first_mentions(
    "Walk {whole}. Then walk {piece}. Then walk {without_parentheses(whole)} again."
  )
  expect_first_mentions(
    "Walk {piece}. Then walk {whole}. Then walk {without_parentheses(piece)} again."
  )
}

test "a range that's parted into two findings only repeats as a whole" {
  range = each(
    "8 inches (20 centimeters) to just over a foot (30 centimeters)",
    "a foot (30 centimeters) to at least 8 inches (20 centimeters)",
    "between 8 inches (20 centimeters) and just over a foot (30 centimeters)",
    "8 inches (20 centimeters) to just over 10 inches (25 centimeters)",
    "26 miles (42 kilometers) to just over 8 inches (0.0002 kilometers)",
    "10 cm to just over 8 inches (20 centimeters)",
    "an inch (2.5 centimeters) to well over 8 inches (20 centimeters) to just over a foot (30 centimeters)",
  )
  bare = without_parentheses(range)
  expect_first_mentions("We had 8 inches (20 centimeters). Expect {range}. Or {bare}.")
  expect_first_mentions("Expect {range} today; {bare} later. We had 8 inches (20 centimeters).")
}

test "both ends of a parted range are repeats, or neither is" {
  range = "half a mile (0.8 kilometers) to just over a mile (1.6 kilometers)"
  outcomes = expect_first_mentions("Walk {range}. Run {without_parentheses(range)}.")
  expect outcomes is [:converted(_), :converted(_), :repeat, :repeat]
  expect_first_mentions("Walk {range}. Run {range.replace("over", "under")}.")
}

test "amounts that make no range are compared apart" {
  expect_first_mentions("Boil 2 lb (900 g). Add 2 lb to a 10 lb (4.5 kg) sack.")
  expect_first_mentions("Take 2 cups (470 milliliters). Heat 2 cups to just over 90°F (32°C).")
}

test "a first mention counts even if its parentheses change how it's read" {
  expect_first_mentions("Run 10 x 100 m (330 ft) sprints. Then run 5 x 100 m sprints.", :customary)
  expect_first_mentions("Monday was 20°F (-6.7°C)/-5°F (-20.6°C). Tuesday was -5°F.")
  expect_first_mentions("It's a 10-mile-long (16-kilometer) lake. It has a 10-mile shore.")
}

test "parentheses that hold no conversion don't affect what's a repeat" {
  aside = each("(10°C)", "(10°C)or so")
  expect with_first_mentions("Camp at 5,000 ft. Rest at 5,000 ft {aside}.")
    == "Camp at 5,000 ft (1,520 m). Rest at 5,000 ft {aside}."
  expect with_first_mentions("Camp at 5,000 ft {aside}. Rest at 5,000 ft.")
    == "Camp at 5,000 ft (1,520 m) {aside}. Rest at 5,000 ft."
}

test "a repeat has to have the same conversion as its first mention" {
  expect_first_mentions(
    "It was 40°F (4.4°C) at dawn. Noon was 40°F (22°C) warmer. At dusk it was 40°F."
  )
  expect_first_mentions(
    "Noon was 40°F (22°C) warmer. It was 40°F (4.4°C). Then it was 40°F warmer."
  )
  expect_first_mentions("It's 1 mile (1.6 kilometers). Take a 1 mile (1.6 kilometer) walk.")
}

test "prose is neither a first mention nor a repeat" {
  outcomes = expect_first_mentions(
    "It cost 20 pounds. It weighs 20 pounds (9 kilograms). The other weighs 20 pounds too. "
      + "That cost 20 pounds."
  )
  expect outcomes is [:may_be_prose, :converted("9 kilograms"), :repeat, :may_be_prose]
}

test "what's unclear is neither a first mention nor a repeat" {
  (share, park) = ("It burned 300 out of 500 acres.", "The park has 500 acres (202 hectares).")
  expect expect_first_mentions("{share} {park}") is [:unclear, :converted(_)]
  expect expect_first_mentions("{park} {share}") is [:converted(_), :unclear]
}

test "what's unstable is neither a first mention nor a repeat" {
  unstable = "It's 3 m, 4 in/10 cm."
  outcomes = expect_first_mentions("{unstable} Walk 3 m (10 ft). {unstable}", :customary)
  expect outcomes is [:unstable, _, _, :converted(_), :unstable, _, _]
}

test "first mentions are found with either system" {
  expected = "The wall is 3 m by 4 m (10 ft by 13 ft). The floor is 3 m by 4 m too. "
    + "The path is 2 km (1.2 mi). The lane is 2 km."
  expect_first_mentions(expected, :customary)
  outcomes = expect_first_mentions(without_parentheses(expected), :metric)
  expect outcomes.size == 4 and outcomes.all(outcome => outcome == :already_in_system)
}

test "first mentions are found with a caller's table" {
  text = "Run 6 furlongs, and walk 6 Furlongs."
  expect remeasure.convert_first_mentions(text, with_furlongs, :metric)
    == "Run 6 furlongs (1.2 kilometers), and walk 6 Furlongs."
  alone = remeasure.find_first_mentions(text, Table([furlong]), :metric)
  expect alone.map(found => found.outcome) is [:no_target_unit, :no_target_unit]
}

test "a measurement that the writer converted is a first mention" {
  (given, again) = each(
    ("26 miles (42 km)", "26 miles"),
    ("26 miles [about 41.8 km]", "26 miles"),
    ("26 miles, or 42 km", "26 miles"),
    ("42 km (26 miles)", "26 miles"),
    ("6 feet tall (1.8 m)", "6 feet"),
    ("5 to 10 miles (8-16 km)", "5 to 10 miles"),
    ("8 inches (20 cm) to just over a foot (30 cm)", "8 inches to just over a foot"),
    ("0.5 miles (0.8 km) to just over 1 mile (1.6 km)", "0.5 miles to just over 1 mile"),
    ("half a mile (800 m) to at least a mile (1.6 km)", "half a mile to at least a mile"),
    ("20°F (11°C) to at least 30°F (16.7°C) warmer", "20°F to at least 30°F warmer"),
    ("40°F (4°C)", "40°F"),
    ("40°F (22°C)", "40°F warmer"),
  )
  text = "It was {given}{each(". Then", "; then")} it was {again}."
  expect with_first_mentions(text) == text
  outcomes = remeasure.find_first_mentions(text, units, :metric).map(found => found.outcome)
  expect outcomes is [:already_converted, .., :repeat]
}

test "a measurement is no first mention if the writer's conversion says something else" {
  (given, again) = each(
    ("1 cup (120 g) of flour", "1 cup of milk"),
    ("10 miles (20 km)", "10 miles"),
    ("5 to 10 miles (8-16 km)", "10 miles"),
    ("40°F (4°C)", "40°F warmer"),
    ("40°F (22°C)", "40°F"),
    ("1,005°F (558°C) hotter", "1,005°F"),
  )
  text = "It was {given}. Then it was {again}."
  expect with_first_mentions(text) == with_metric(text) and with_metric(text) != text
}

test "a later conversion by the writer stays, and doesn't excuse the first mention" {
  expect with_first_mentions("Run 26 miles. Walk 26 miles (42 km).")
    == "Run 26 miles (42 kilometers). Walk 26 miles (42 km)."
}

test "a repeat is converted if a second run would otherwise convert it" {
  // After a bracket and a slash, the "±" wouldn't be read with its number.
  expect_first_mentions("Allow ± 1 kg (± 2.2 lb)/± 1 kg (± 2.2 lb). Then allow ± 1 kg.", :customary)
}

test "each of many different measurements is remembered" {
  text = List.filled_by(1000, miles => "Walk {miles} miles. ").join("")
  expect with_first_mentions(text + text) == with_metric(text) + text
}

test "an amount that's tied to a date is no first mention" {
  outcomes = expect_first_mentions(
    "Jan 3-4 inches fell. Then 4 inches (10 centimeters) fell. Again 4 inches fell."
  )
  expect outcomes is [:unclear, :converted(_), :repeat]
}
