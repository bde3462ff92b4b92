// A date is no part of the measurement after it.

import remeasure { Placement }
import ./helpers {
  converted, expect_one_unclear, expect_unclear, outcomes, pick, to_customary, to_metric, units,
}
import ./spelling { spell }

test "a date between two amounts stays" {
  date = each(
    "on August 5, 2020",
    "on Aug. 5",
    "on Sept 5th, 2020",
    "in early 2019",
    "at the end of 2019",
    "on July 31",
    "on July 05",
    "on July five",
    "in July 2019",
    "in January (2019)",
  )
  expect to_metric("It grew from 300 acres {date} to 500 acres.")
    == "It grew from 120 hectares {date} to 202 hectares."
}

test "a date before a list stays" {
  expect to_metric("On Jan. 5, 10 or 12 inches of snow fell.")
    == "On Jan. 5, 25 or 30 centimeters of snow fell."
}

test "an amount that only looks like a year is converted" {
  expect to_metric("Elevations of 2000 to 3000 feet") == "Elevations of 610 to 910 meters"
}

const months: List<Text> = [
  "January", "February", "March", "April", "May", "June", "July", "August", "September", "October",
  "November", "December",
]

const year_leads: List<Text> = [
  "early ", "mid ", "mid-", "Late ", "FISCAL ", "the start of ", "the beginning of\n",
  "the end of ",
]

type Day = Int where 1 <= it <= 31
type Year = Int where 1000 <= it <= 2200

fn ordinal(day: Day) -> Text {
  match day {
    1 | 21 | 31 => "{day}st"
    2 | 22 => "{day}nd"
    3 | 23 => "{day}rd"
    else => "{day}th"
  }
}

// Each of these could join a number before it, or be refused because of one.
const sequels: List<(Text, Text)> = [
  (" to ", "500 acres"),
  (" to ", "5,000 lb"),
  (" to just over ", "500 lb"),
  (" and ", "3 million acres"),
  (" or ", "68°F"),
  (" - ", "12 x 10 ft"),
  (" by ", "6 ft"),
  (", ", "10 lb"),
  (", ", "40 or 50 inches"),
  (", ", "3,000 or 4,000 ft"),
  (" ", "ten miles"),
]

fn expect_date_stays(date: Str) {
  for (link, amount) in sequels {
    for placement in Placement.all {
      expect converted("Then, {date}{link}{amount}", :metric, placement)
        == "Then, {date}{link}{converted(amount, :metric, placement)}"
    }
  }
}

test "any date stays, and what follows is converted as it is alone" (
  day: Day,
  year: Year,
  choices: [u8; 4],
) {
  name = pick(months, choices[0])
  short = name[..3]
  month = pick([name, short, "{short}.", "{short.upper_ascii()}.", "Sept", "Sept."], choices[1])
  expect_date_stays("{month} {year}")
  expect_date_stays(pick(year_leads, choices[2]) + "{year}")
  for written in ["{day}", ordinal(day)] {
    expect_date_stays("{month} {written}")
    expect_date_stays("{month} {written}{pick([", ", " ", ",\n"], choices[3])}{year}")
  }
}

test "a date stays in every month, and with a day in any form" {
  expect_date_stays(each(months)[..3] + ". 21st")
  expect_date_stays(
    each(
      "Aug. five",
      "August five, 2020",
      "August twenty-first, 2020",
      "August twenty-seventh, 2020",
      "August 5-6, 2020",
      "Aug. 5th–6th, 2020",
      "Aug. 05, 2020",
      "**Aug. 5**, 2020",
    )
  )
}

test "a date that may have a unit of its own is refused" {
  expect_unclear(
    each(
      "In early 2019 miles of beach were closed.",
      "On Aug. 21st, 2020 acres of forest burned.",
      "The rainfall of late 2019 in and around Perth",
      "The weigh-in is Aug 21st, 2020.",
    ),
    :metric,
  )
  expect to_metric("at the end of 2000 ft of rope") == "at the end of 610 m of rope"
}

test "a number that's no date still starts a range" {
  (lead, range) = each(
    ("They mar ", "5 to 10 miles"),
    ("Augment ", "5 to 10 miles"),
    ("It was August. ", "5 to 10 miles"),
    ("It was May. ", "Five to ten miles"),
    ("Jan: ", "5 to 10 inches"),
    ("Jan - ", "5 to 10 inches"),
    ("Jan\n* ", "5 to 10 inches"),
    ("On Aug. 5, ", "2,000 to 3,000 acres"),
    ("On Aug. 5, ", "2201 to 3000 acres"),
    ("Aug. 5: ", "2000 to 3000 acres"),
    ("Aug. 32, ", "2000 to 3000 acres"),
    ("Aug. thirty-two, ", "2000 to 3000 acres"),
    ("Mid: ", "2000 to 3000 feet"),
    ("the end of ", "999 to 3000 feet"),
    ("a total of ", "2000 to 3000 feet"),
  )
  expect to_metric(lead + range) == lead + to_metric(range)
}

test "a long run of years doesn't take long" {
  text = "2020-".repeat(10_000)
  expect remeasure.convert(text, units, :metric) == text
}

test "a range after a month is converted whole" {
  (head, tail) = each(("July: ", ""), ("July (", ")"), ("In July ", " is usual."), ("Jul ", ""))
  expect to_metric("{head}70 to 85°F{tail}") == "{head}21 to 29.4°C{tail}"
  expect to_metric("Jul 70-85°F") == "Jul 21-29.4°C"
}

test "a colon, a bracket or a dash parts a number from a month's full name" {
  expect to_metric("January: 5 to 10 inches") == "January: 13 to 25 centimeters"
  expect to_metric("January - 5 to 10 inches") == "January - 13 to 25 centimeters"
  expect to_customary("July (18-25°C)") == "July (64-77°F)"
}

test "a number with a sign, a point or a comma is no day" {
  expect to_metric("January -5 to 10°F") == "January -20.6 to -12°C"
  expect to_metric("Jan 2.5 to 4 inches") == "Jan 6.4 to 10 centimeters"
  expect to_metric("Feb 1,000 to 2,000 acres") == "Feb 400 to 800 hectares"
}

// The full name, or one of the ways to shorten it.
fn month_named(month: u8, style: u8) -> Text {
  name = pick(months, month)
  pick([name, name.lower_ascii(), name.upper_ascii(), name[..3], "{name[..3]}.", "Sept"], style)
}

// Each of these goes on from a bare number. Some are converted with it, and some refused for it.
const range_ends: List<Text> = [
  " to 85°F", "-85°F", " - 85 inches", " or 85 lb", " x 85 ft", ", 900 or 950 miles",
  ", 20, 10 miles", " to just over 85°F", " - about 85 acres", " ten miles",
]

fn expect_same_as_highs(month: Str, rest: Str) {
  expect (month + rest, outcomes(month + rest, :metric))
    == (month + rest, outcomes("Highs" + rest, :metric))
  expect to_metric(month + rest) == month + to_metric("Highs" + rest).trim_prefix("Highs")
}

type Beyond = Int where 32 <= it <= 999

test "any number that can't be a day or a year is read after a month as it is after Highs" (
  day: Day,
  beyond: Beyond,
  year: Year,
  choices: [u8; 3],
) {
  month = month_named(choices[0], choices[1])
  end = pick(range_ends, choices[2])
  numbers: List<Text> = [
    "0",
    "zero",
    "{beyond}",
    spell(beyond),
    "{year + 1201}",
    year.with_commas(),
    "{year} million",
    "-{day}",
    "−{day}",
    "+{day}",
    "minus {day}",
    "-{spell(day)}",
    "{day}.0",
    "{day}.5",
    "{day} 1/2",
    "3/4",
    "half",
    "{spell(day)} and a half",
    "{day} million",
    "{day}°",
    "{day} degrees",
    "{year}°",
  ]

  for number in numbers { expect_same_as_highs(month, " {number}{end}") }
}

test "a number that a colon, a bracket or a dash parts from a month is read as after Highs" (
  day: Day,
  choices: [u8; 3],
) {
  month = month_named(choices[0], choices[1])
  end = pick(range_ends, choices[2])
  for mark in [": ", ":\n", "**: ", ":\n- ", " (", " [", " - ", " -- ", " – ", "—", " ~"] {
    for number in ["{day}", spell(day)] { expect_same_as_highs(month, mark + number + end) }
  }
}

test "the days end at 1 and 31, and may be padded or in words" {
  month = each("July", "Jul")
  expect_date_stays("{month} {each("1", "31", "01", "one", "thirty-one", "fourth")}")
  expect to_metric("On {month} fourth, five or six miles")
    == "On {month} fourth, 8 or 10 kilometers"
  beyond = each("32", "thirty-two")
  for end in range_ends { expect_same_as_highs(month, " {beyond}{end}") }
}

test "a year stays even past a colon, a bracket or a dash, if the month's name is full" {
  mark = each(": ", " (", " - ")
  expect_date_stays("January{mark}2019")
  expect_same_as_highs("Jan", "{mark}2000 to 3000 feet")
}

test "by leads to a year only if that has no unit, and since does even if it has one" {
  expect to_metric("It missed by 1500 miles.") == "It missed by 2400 kilometers."
  expect to_metric("It grew from 300 acres by 2019 to 500 acres.")
    == "It grew from 120 hectares by 2019 to 202 hectares."
  expect_one_unclear("Since 2019 miles of beach were closed.", :metric)
}
