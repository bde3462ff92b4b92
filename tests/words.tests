// A whole number in words is converted as its digits would be.

import remeasure { Outcome }
import ./helpers {
  converted, expect_left_alone, last_outcome, outcomes, to_customary, to_metric, units,
  with_customary, with_metric,
}
import ./model { Model }
import ./spelling { in_digits, spell }

test "a whole number in words is converted" {
  (head, result, tail) = each(
    ("She ran five miles", "8 kilometers", "."),
    ("It is twenty-six miles", "42 kilometers", " away."),
    ("It is two hundred and fifty miles", "400 kilometers", " away."),
    ("It rises fifteen hundred feet", "460 meters", "."),
    ("It rises two thousand feet", "610 meters", "."),
    ("It spilled three million gallons", "11 million liters", "."),
    ("Slow to ten mph", "16 km/h", "."),
    ("Run the last hundred yards", "90 meters", "."),
    ("WALK TWENTY\nSIX MILES", "42 KILOMETERS", "."),
  )
  expect with_metric(head + tail) == "{head} ({result}){tail}"
}

test "every number up to 1,100 is read at its value" {
  for number in 0..=1100 {
    expect to_metric("{spell(number)} mi") == to_metric("{in_digits(number)} mi")
  }
}

type Group = Int where 0 <= it <= 999

test "any whole number gives what its digits do, in any unit and style" (
  groups: [Group?; 4],
  uses_and: Bool,
  is_negative: Bool,
) {
  var number = 0
  for group in groups { number = number * 1000 + (group else 0) }
  (sign, words) = (if is_negative { "minus " } else { "" }, spell(number, uses_and))
  for unit in Model.all {
    if unit.symbol is "in" | "m" | "st" { continue }
    system = unit.other_system()
    expected = converted("{sign}{in_digits(number)} {unit.symbol}", system, :replace)
    expect converted("{sign}{words} {unit.symbol}", system, :replace) == expected
  }

  expected = to_metric("{in_digits(number)} mi")
  for style in [words.replace(" ", "-"), words.replace("-", " "), words.upper_ascii()] {
    expect to_metric("{style} mi").lower_ascii().replace("-", " ") == expected
  }
}

test "a count of hundreds gives what its digits do" {
  (count, rest) = (each(11..=99), each(0, 50))
  words = "{spell(count)} hundred{if rest == 0 { "" } else { " and fifty" }}"
  expect to_metric("{words} mi") == to_metric("{in_digits(count * 100 + rest)} mi")
}

test "an a is replaced with its number, unless a hyphen joins that to the unit" {
  expect to_metric("It is a hundred miles away.") == "It is 160 kilometers away."
  expect to_metric("It is a hundred-mile race.") == "It is a 160-kilometer race."
  expect to_metric("a million miles; a million-mile warranty")
    == "1.6 million kilometers; a 1.6-million-kilometer warranty"
  expect to_metric("a five-mile hike") == "an 8-kilometer hike"
  expect with_metric("a hundred pound sack") == "a hundred pound (45 kilogram) sack"
}

test "a measurement that opens a sentence is converted" {
  text = "It was late. Five miles remained."
  expect to_metric(text) == "It was late. 8 kilometers remained."
  expect with_metric(text) == "It was late. Five miles (8 kilometers) remained."
  expect to_metric("It was late. A hundred miles remained. A hundred-mile race is long.")
    == "It was late. 160 kilometers remained. A 160-kilometer race is long."
}

test "a hint carries on into a sentence that opens with a number, in words or digits" {
  days = each("5", "Five")
  expect last_outcome("Warming is real. {days} days saw 2°C.", :customary) == :unclear
}

test "a temperature in words is told from a change" {
  expect with_customary("It was minus five degrees Celsius.")
    == "It was minus five degrees Celsius (23 degrees Fahrenheit)."
  expect with_customary("It was two degrees Celsius warmer.")
    == "It was two degrees Celsius (3.6 degrees Fahrenheit) warmer."
  expect to_customary("Negative ten °C") == "14 °F"
  expect_left_alone("Limit warming to two degrees Celsius.")
  expect last_outcome("Limit warming to two degrees Celsius.", :customary) == :unclear
}

test "the writer's own conversion is kept if either side is in words" {
  text = each("It is five miles (8 km) away.", "It is 5 miles (eight kilometers) away.")
  expect_left_alone(text)
  expect outcomes(text, each(:metric, :customary))
    == [Outcome.already_converted, Outcome.already_converted]
}

test "a number word before prose or a symbol that needs context makes no measurement" {
  text = each(
    "Have a cup of tea.",
    "Only one in five agreed.",
    "The width is five in wide.",
    "Bake at ninety F, ten m deep.",
    "He weighs twelve st.",
    "Often miles of stone yards",
    "Café-ten miles, éten miles",
  )
  expect_left_alone(text)
  expect remeasure.find(text, units, :metric).is_empty()
}

test "feet and pounds may be prose" {
  text = each(
    "He had one foot in the door.",
    "She stands on her own two feet.",
    "TWO FEET FIRST",
    "The depth is two feet.",
    "He paid twenty pounds.",
    "Three Mile Island",
  )
  expect_left_alone(text)
  expect last_outcome(text, :metric) == :may_be_prose
}

test "context shows that feet and pounds after words are units" {
  (head, result, tail) = each(
    ("We had two feet", "60 centimeters", " of snow."),
    ("It is one foot", "30 centimeters", " deep."),
    ("It is three feet", "90 centimeters", " from the road."),
    ("He weighs ninety pounds", "41 kilograms", "."),
    ("a one-foot", "30-centimeter", " gap"),
    ("It is one or two feet", "30 or 60 centimeters", "."),
    ("It is two feet three", "69 centimeters", "."),
    ("It is 2 feet", "60 centimeters", "."),
  )
  expect with_metric(head + tail) == "{head} ({result}){tail}"
}
