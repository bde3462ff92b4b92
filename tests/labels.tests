// A number that names something is no part of the measurement after it.

import remeasure { Outcome, Placement }
import ./helpers {
  converted, expect_left_alone, expect_one_unclear, expect_unclear, outcomes, pick, to_metric,
  units, with_customary, with_metric,
}

test "a label isn't converted" {
  expect with_metric("Room 101 - 500 sq ft") == "Room 101 - 500 sq ft (46 m²)"
  expect with_metric("BEDROOM 2 – 12 x 10 ft") == "BEDROOM 2 – 12 x 10 ft (3.7 x 3 m)"
  expect to_metric("Unit 5 - 800 sq ft") == "Unit 5 - 74 m²"
  expect with_customary("Version 2 - 10 kg") == "Version 2 - 10 kg (22 lb)"
}

test "a range that looks like a label and an amount is converted" {
  expect with_metric("Each room 100-500 sq ft") == "Each room 100-500 sq ft (9-46 m²)"
  expect with_metric("Walk 5 - 10 miles.") == "Walk 5 - 10 miles (8 - 16 kilometers)."
}

const nouns: List<Text> = [
  "room", "Bedroom", "UNIT", "Suite", "apartment", "Lot", "oPtIoN", "Version", "**Room**",
]

const numbers: List<Text> = ["0", "2", "101", "007", "1,200", "1990", "12345678901234567890123"]
const dashes: List<Text> = [" - ", " – ", " — ", " -- ", "\u{a0}–\u{a0}", "  -  ", " -\n"]

// Each of these could be joined to a number before it, or refused because of one.
const phrases: List<Text> = [
  "500 sq ft",
  "12 x 10 ft",
  "100 - 500 sq ft",
  "5, 10 or 15 mi",
  "5 ft 10 in",
  "1/2 acre",
  "5 million acres",
  "3,000 sq ft",
  "8 oz cans",
  "about 500 sq ft",
  "up to 500 sq ft",
  "~500 sq ft",
  "-4°F",
  "9°F warmer",
  "five to 10 mi",
]

test "any label stays as it's written, and what follows is converted as it is alone" (
  choices: [u8; 4],
) {
  label = pick(nouns, choices[0])
    + pick([" ", "\u{a0}", "\n"], choices[1])
    + pick(numbers, choices[2])
    + pick(dashes, choices[3])
  for phrase in phrases {
    for placement in Placement.all {
      expect converted(label + phrase, :metric, placement)
        == label + converted(phrase, :metric, placement)
    }
  }
}

test "each noun such as room takes a label, anywhere in a sentence" {
  noun = each(nouns)
  expect to_metric("{noun} 1 - 5 mi, {noun} 2 - 10 mi") == "{noun} 1 - 8 km, {noun} 2 - 16 km"
}

test "after room, a number that isn't bare and whole, or has no spaced dash, starts a range" {
  range = each(
    "2.5 - 10 ft",
    "2 1/2 - 10 ft",
    "2 ft - 10 ft",
    "2 million - 3 million acres",
    "-4 - 50°F",
    "41° - 50°F",
    "2–10 ft",
    "2- 10 ft",
    "2 ~ 10 ft",
    "2 to 10 ft",
    "2 x 10 ft",
  )
  expect to_metric("Room {range}") == "Room {to_metric(range)}"
  expect_unclear("Room 2 -10 ft", :metric)
}

test "a number that isn't right after a noun such as room still starts a range" {
  lead = each("Room: ", "Room (", "Room ~", "Rooms ", "Headroom ", "Room\n\n", "Room\n* ", "Room\t")
  expect to_metric("{lead}100 - 500 sq ft") == "{lead}9 - 46 m²"
}

test "an amount that a dash joins to a date or a label is reported" {
  expect_one_unclear(each("Jan 3-4 inches", "Every day 5-10 miles are covered."), :metric)
}

test "an amount that's tied to a date is reported as prose if its unit may be" {
  text = "On Jan 3-4 in Boston it snowed."
  expect_left_alone(text)
  expect outcomes(text, :metric) == [Outcome.may_be_prose]
}

test "an amount after a date and a dash with spaces is still converted" {
  expect to_metric("Jan 3 - 4 inches") == "Jan 3 - 10 centimeters"
}

// Each has its number where the @ is.
const dates_and_labels: List<Text> = [
  "Jan @", "Sept. @", "January @", "Jan-@", "Jan 0@", "Jan @th", "Jan @, 2020", "Jan @-12",
  "July 201@", "July: 201@", "mid-201@", "since 201@", "day @", "Stage: @", "Route @6", "Exit 0@",
  "level @.5",
]

const amounts: List<Text> = [
  "40 inches",
  "40.5 lb",
  "85°F",
  "9°F warmer",
  "40 to 50 miles",
  "40, 50 or 60 miles",
  "12 x 10 ft",
  "5 ft 10 in",
  "5 million acres",
  "ten miles",
]

type Digit = Int where 4 <= it <= 9

fn expect_reported(lead: Str, amount: Str) {
  text = "Then, {lead}{amount}, after 26 miles."
  expect to_metric(text) == "Then, {lead}{amount}, after 42 kilometers."
  [.., own, _] = remeasure.find(text, units, :metric) else panic("no finding in {text}")
  expect (text, own.outcome) == (text, Outcome.unclear)
  expect text[own.start..own.end].ends_with(amount.trim_suffix(" warmer"))
}

test "any amount that any dash joins to any date or label stays, and is reported" (
  digit: Digit,
  choices: [u8; 2],
) {
  label = pick(dates_and_labels, choices[0]).replace("@", "{digit}")
  dash = pick(["-", "–", "−", "‑"], choices[1])
  for amount in amounts { expect_reported(label + dash, amount) }
}

test "an amount is tied to a date or a label in words too, and to a day that looks like stones" {
  expect_reported(each("Jan three-", "July fourth-", "Jan 21st-", "day two-"), "10 miles")
  expect_one_unclear("Jan three-four inches", :metric)
}

test "an amount that's tied to a date may be in the target system, or have its conversion" {
  expect outcomes("Jan 3-4 cm", :metric) == [Outcome.already_in_system]
  expect_left_alone("Jan 3-4 inches (10 cm)")
}

test "the rest of a range is left with an end that's tied to a date" {
  text = "Jan 3-4 inches to just over 10 inches"
  expect outcomes(text, :metric) == [Outcome.unclear, Outcome.unclear]
}

test "a code still has no finding" {
  text = each("an F-16 in flight", "I-95 miles", "2020-08-15 in Boston", "Jan 3-4 lb/ft")
  expect outcomes(text, :metric).is_empty()
}

test "lap always takes a label, and room only before a dash with spaces" {
  expect to_metric("Lap 3 to just over 5 miles.") == "Lap 3 to just over 8 kilometers."
  expect_one_unclear("Lap 3-4 miles.", :metric)
  expect to_metric("Room 3-4 miles.") == "Room 5-6.4 kilometers."
}
