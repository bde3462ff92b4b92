// A date is no part of the measurement after it.

import remeasure { Placement }
import ./helpers { converted, expect_unclear, to_customary, to_metric, units }

test "a date between two amounts stays" {
  date = each(
    "on August 5, 2020",
    "on Aug. 5",
    "on Sept 5th, 2020",
    "in early 2019",
    "at the end of 2019",
    "on July 31",
    "on July 05",
    "on July five",
    "in July 2019",
    "in January (2019)",
  )
  expect to_metric("It grew from 300 acres {date} to 500 acres.")
    == "It grew from 120 hectares {date} to 202 hectares."
}

test "so does one before a list" {
  expect to_metric("On Jan. 5, 10 or 12 inches of snow fell.")
    == "On Jan. 5, 25 or 30 centimeters of snow fell."
}

test "an amount that only looks like a year is converted" {
  expect to_metric("Elevations of 2000 to 3000 feet") == "Elevations of 610 to 910 meters"
}

const months: List<Text> = [
  "January", "February", "March", "April", "May", "June", "July", "August", "September", "October",
  "November", "December",
]

const year_leads: List<Text> = [
  "early ", "mid ", "mid-", "Late ", "FISCAL ", "the start of ", "the beginning of\n",
  "the end of ",
]

type Day = Int where 1 <= it <= 31
type Year = Int where 1000 <= it <= 2200

fn pick(choices: [Text], number: u8) -> Text { choices[Int(number) % choices.size] }

fn ordinal(day: Day) -> Text {
  match day {
    1 | 21 | 31 => "{day}st"
    2 | 22 => "{day}nd"
    3 | 23 => "{day}rd"
    else => "{day}th"
  }
}

// Each of these could join a number before it, or be refused because of one.
const sequels: List<(Text, Text)> = [
  (" to ", "500 acres"),
  (" to ", "5,000 lb"),
  (" to just over ", "500 lb"),
  (" and ", "3 million acres"),
  (" or ", "68°F"),
  (" - ", "12 x 10 ft"),
  (" by ", "6 ft"),
  (", ", "10 lb"),
  (", ", "40 or 50 inches"),
  (", ", "3,000 or 4,000 ft"),
  (" ", "ten miles"),
]

fn expect_date_stays(date: Str) {
  for (link, amount) in sequels {
    for placement in Placement.all {
      expect converted("Then, {date}{link}{amount}", :metric, placement)
        == "Then, {date}{link}{converted(amount, :metric, placement)}"
    }
  }
}

test "any date stays, and what follows is converted as it is alone" (
  day: Day,
  year: Year,
  choices: [u8; 4],
) {
  name = pick(months, choices[0])
  short = name[..3]
  month = pick([name, short, "{short}.", "{short.upper_ascii()}.", "Sept", "Sept."], choices[1])
  expect_date_stays("{month} {year}")
  expect_date_stays(pick(year_leads, choices[2]) + "{year}")
  for written in ["{day}", ordinal(day)] {
    expect_date_stays("{month} {written}")
    expect_date_stays("{month} {written}{pick([", ", " ", ",\n"], choices[3])}{year}")
  }
}

test "that holds for every month, and for a day in any form" {
  expect_date_stays(each(months)[..3] + ". 21st")
  expect_date_stays(
    each(
      "Aug. five",
      "August five, 2020",
      "August twenty-first, 2020",
      "August twenty-seventh, 2020",
      "August 5-6, 2020",
      "Aug. 5th–6th, 2020",
      "Aug. 05, 2020",
      "**Aug. 5**, 2020",
    )
  )
}

test "a date that may have a unit of its own is refused" {
  expect_unclear(
    each(
      "In early 2019 miles of beach were closed.",
      "On Aug. 21st, 2020 acres of forest burned.",
      "The rainfall of late 2019 in and around Perth",
      "The weigh-in is Aug 21st, 2020.",
    ),
    :metric,
  )
  expect to_metric("at the end of 2000 ft of rope") == "at the end of 610 m of rope"
}

test "a number that's no date still starts a range" {
  (lead, range) = each(
    ("They mar ", "5 to 10 miles"),
    ("Augment ", "5 to 10 miles"),
    ("It was August. ", "5 to 10 miles"),
    ("It was May. ", "Five to ten miles"),
    ("Jan: ", "5 to 10 inches"),
    ("Jan - ", "5 to 10 inches"),
    ("Jan\n* ", "5 to 10 inches"),
    ("On Aug. 5, ", "2,000 to 3,000 acres"),
    ("On Aug. 5, ", "2201 to 3000 acres"),
    ("Aug. 5: ", "2000 to 3000 acres"),
    ("Aug. 32, ", "2000 to 3000 acres"),
    ("Mid: ", "2000 to 3000 feet"),
    ("the end of ", "999 to 3000 feet"),
    ("a total of ", "2000 to 3000 feet"),
  )
  expect to_metric(lead + range) == lead + to_metric(range)
}

test "a long run of years doesn't take long" {
  text = "2020-".repeat(10_000)
  expect remeasure.convert(text, units, :metric) == text
}

test "a range after a month is converted whole" {
  (head, tail) = each(("July: ", ""), ("July (", ")"), ("In July ", " is usual."), ("Jul ", ""))
  expect to_metric("{head}70 to 85°F{tail}") == "{head}21 to 29.4°C{tail}"
  expect to_metric("Jul 70-85°F") == "Jul 21-29.4°C"
}

test "a colon, a bracket or a dash parts a number from a month's full name" {
  expect to_metric("January: 5 to 10 inches") == "January: 13 to 25 centimeters"
  expect to_metric("January - 5 to 10 inches") == "January - 13 to 25 centimeters"
  expect to_customary("July (18-25°C)") == "July (64-77°F)"
}

test "a number with a sign, a point or a comma is no day" {
  expect to_metric("January -5 to 10°F") == "January -20.6 to -12°C"
  expect to_metric("Jan 2.5 to 4 inches") == "Jan 6.4 to 10 centimeters"
  expect to_metric("Feb 1,000 to 2,000 acres") == "Feb 400 to 800 hectares"
}
