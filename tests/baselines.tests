// A temperature that's measured from a baseline is a change.

import ./helpers { last_outcome, to_customary, to_metric, with_customary, with_metric }

test "a baseline may be dated" {
  (head, result, tail) = each(
    ("July was 1.5°C", "2.7°F", "above the 1850-1900 average."),
    ("July was 0.7°C", "1.3°F", "above the 20th-century average."),
    ("It was 10°C", "18°F", "below the 30-year average."),
  )
  expect with_customary("{head} {tail}") == "{head} ({result}) {tail}"
  expect with_metric("It was 5°F above the 1991–2020 average.")
    == "It was 5°F (2.8°C) above the 1991–2020 average."
}

const dates: List<Text> = [
  "2016",
  "2016's",
  "1980s",
  "pre-1900",
  "1850-1900",
  "1991–2020",
  "1961–90",
  "2015/16",
  "1991/2020",
  "1850−1900",
  "1,000-year",
  "1850 to 1900",
  "(1991–2020)",
  "30-year",
  "30 year",
  "12-month",
  "10 years'",
  "10 years’",
  "20th century",
  "late 19th century",
  "19th-Century",
  "21st-century",
  "21st century (2001–2020)",
]

test "no date changes how a comparison with a baseline is read" {
  date = each(dates)
  (amount, change) = each(("2°C", "3.6°F"), ("15°C", "27°F"))
  (link, baseline) = each(
    ("above the", "average"),
    ("below", "levels"),
    ("over the", "norm"),
    ("under the", "record"),
    ("above the", "global annual mean"),
  )
  expect last_outcome("It was {amount} {link} {baseline}.", :customary) == :converted(change)
  expect to_customary("It was {amount} {link} {date} {baseline}.")
    == "It was {change} {link} {date} {baseline}."
}

test "a change from a dated baseline is a hint" {
  date = each(dates)
  expect with_customary("July was 2°C above the {date} mean, and May 1°C.")
    == "July was 2°C (3.6°F) above the {date} mean, and May 1°C."
}

test "a date isn't a baseline, and another number isn't a date" {
  tail = each(
    "above 2016",
    "above 2000 ft on average",
    "above 1500-2000 ft on average",
    "above 2000m on average",
    "above 2000 last night",
    "over 2023 - a record",
    "above 20000 on average",
    "above 500 on average",
    "over 3 days setting record highs",
    "below the 3rd floor room",
    "above the 1890 line. The average is less",
  )
  expect to_customary("It was 15°C {tail}.") == "It was 59°F {tail}."
}

test "a stretch of time isn't a baseline" {
  (head, result, tail) = each(
    ("It hit 40°C", "104°F", "over the last three days."),
    ("It stayed 25°C", "77°F", "over that period."),
    ("It was 2°C", "3.6°F", "over the average."),
  )
  expect with_customary("{head} {tail}") == "{head} ({result}) {tail}"
}

test "over a stretch of time is a temperature, whatever describes or follows it" {
  lead = each("the last", "that", "the last few", "a normal", "the record-breaking", "the 2023")
  stretch = each("week", "days", "hour", "summer", "period", "weekend", "30 years")
  tail = each("", " on average", " as temperatures soared", " setting a record", " - a record")
  expect to_customary("It hit 40°C over {lead} {stretch}{tail}.")
    == "It hit 104°F over {lead} {stretch}{tail}."
}

test "over or under anything that isn't a baseline is a temperature" {
  tail = each(
    "over yesterday and today",
    "over the 1991–2020 baseline period",
    "over 2023 breaking the record",
    "over that region",
    "over land on average",
    "over boiling water",
    "under cover at room temperature",
    "under normal pressure",
    "under normal operating conditions",
    "under the last bridge",
  )
  expect to_customary("It was 40°C {tail}.") == "It was 104°F {tail}."
}

test "over or under a baseline is a change, whatever describes or follows it" {
  link = each("over", "under", "over or under")
  baseline = each(
    "normal",
    "the record",
    "room temperature",
    "that of 2016",
    "that limit",
    "last year's average",
    "last week’s high",
    "yesterday's low",
    "last summer record",
    "pre-industrial times",
    "average summer temperatures",
  )
  tail = each(
    "",
    " last week",
    " for the month",
    " most days",
    " year-round",
    " 3 days ago",
    " set in 1976",
  )
  expect to_customary("It was 15°C {link} {baseline}{tail}.")
    == "It was 27°F {link} {baseline}{tail}."
}

test "a closing quote isn't a possessive" {
  (tail, result) = each(
    ("the average", "27°F"),
    ("1990 levels", "27°F"),
    ("that period", "59°F"),
    ("last week", "59°F"),
  )
  expect to_customary("‘15°C over {tail}’ he said") == "‘{result} over {tail}’ he said"
}

test "a baseline's date may have words in it" {
  date = each("thirty-year", "post-1950", "1951 through 1980")
  expect to_metric("It was 9°F above the {date} average.") == "It was 5°C above the {date} average."
}
