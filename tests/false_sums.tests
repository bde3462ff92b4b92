// Amounts that only stand side by side aren't added into a compound.

import remeasure { Placement, System }
import ./helpers { converted, expect_one_unclear, last_outcome, to_metric }

test "two lengths that may be separate are refused" {
  expect_one_unclear(
    each("Buy a 50-foot 5/8-inch hose.", "The plane flew 300 miles 3,000 feet above the sea."),
    :metric,
  )
}

test "a number that counts something else isn't inches" {
  expect to_metric("The water rose 1 foot 3 days ago.")
    == "The water rose 30 centimeters 3 days ago."
  expect to_metric("Buy a 6 foot 3-prong cord.") == "Buy a 1.8 meter 3-prong cord."
}

test "a true compound is still added" {
  expect to_metric("It is 26 miles 385 yards.") == "It is 42.195 kilometers."
  expect to_metric("He is 5 ft 10 1/2 in tall.") == "He is 1.79 m tall."
  expect to_metric("A 6 foot 2 guard scored.") == "A 1.88 meter guard scored."
}

// Each is a larger unit and a smaller one, with what may stand around them.
table Pair  | major: Str   | minor: Str | is_refused: Bool | target: System {
  feet      | " ft "       | " in"      | false            | :metric
  marks     | "' "         | "\""       | false            | :metric
  hyphens   | "-foot "     | "-inch"    | false            | :metric
  with_and  | " feet and " | " inches"  | false            | :metric
  unnamed   | " foot "     | "."        | false            | :metric
  yards     | " yd "       | " ft"      | false            | :metric
  three     | " yd 1 ft "  | " in"      | false            | :metric
  marathon  | " miles "    | " yards"   | false            | :metric
  via_yards | " mi 9 yd "  | " ft"      | false            | :metric
  meters    | " m "        | " cm"      | false            | :customary
  altitude  | " miles "    | " feet"    | true             | :metric
  symbols   | " mi "       | " ft"      | true             | :metric
}

type Whole = Int where 1 <= it <= 999

const lone_fractions: List<Text> = ["1/2", "5/8", "15/16", "¾", "3\u{2044}8"]
const other_parts: List<Text> = ["2", "0", "1 1/2", "2¼", "0½", "0 1/2", "0.5", "1.25"]

test "any length is refused if it ends in a lone fraction or has feet after miles, and else added" (
  whole: Whole,
  pair: Pair,
) {
  for part in lone_fractions + other_parts {
    text = "It is {whole}{pair.major}{part}{pair.minor}"
    if pair.is_refused or lone_fractions.has(part) {
      expect_one_unclear(text, pair.target)
    } else {
      expect last_outcome(text, pair.target) is :converted(_)
    }
  }
}

test "lengths that may be separate are refused in words, in a range, and before more parts" {
  expect_one_unclear(
    each(
      "six feet and half an inch",
      "six feet three-quarters of an inch",
      "three miles five hundred feet",
      "10 ft to 20 ft 5/8 in",
      "2 miles 100 feet 6 inches",
    ),
    :metric,
  )
}

test "a weight may end in a fraction, and a length in and a half" {
  expect to_metric("1 lb 1/2 oz") == "470 g"
  expect to_metric("3 miles and a half") == "5.6 kilometers"
}

const others: List<Text> = [
  "-prong cord", "-by-4 board", "-legged stool", "-day rise", " seconds later", " minutes ago",
  " hours ago", " Days Ago", " weeks on", " months ago", " years ago", " year old", " hrs ago",
  "\ndays ago", " or 12 days ago", " to 12 hours ago", "-12 weeks ago",
]

type Feet = Int where 1 <= it <= 12
type Count = Int where 1 <= it <= 11

test "any number of things or of time stays, and the feet are converted as they are alone" (
  feet: Feet,
  count: Count,
  is_singular: Bool,
) {
  length = "It rose {feet} {if is_singular { "foot" } else { "ft" }}"
  for other in others {
    for placement in Placement.all {
      expect converted("{length} {count}{other}", :metric, placement)
        == "{converted(length, :metric, placement)} {count}{other}"
    }
  }
}

test "a number of days in words stays after feet" {
  expect to_metric("It rose 1 foot three days ago.") == "It rose 30 centimeters three days ago."
}

test "a height keeps its inches before other words of time, or with no space" {
  (height, result, rest) = each(
    ("6 foot 2", "1.88 meters", " and 25 years old"),
    ("6 foot 2", "1.88 meters", " - 25 years old"),
    ("6 foot 2", "1.88 meters", ", years ago"),
    ("6 foot 2", "1.88 meters", "\nYears passed."),
    ("6 foot 2", "1.88 meters", "- a giant"),
    ("6 foot 2", "1.88 meters", "-tall"),
    ("6-foot-2", "1.88-meter", " second baseman"),
    ("6ft2", "1.88m", " years ago"),
  )
  expect to_metric("He was {height}{rest}") == "He was {result}{rest}"
}
