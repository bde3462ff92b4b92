// A total isn't converted without its share, which has no unit to convert.

import remeasure { Outcome, Placement }
import ./helpers { converted, expect_unclear, pick, to_metric, units, with_furlongs, with_metric }
import ./model { Model }
import ./spelling { in_digits, spell }

test "a total is left alone, and reported" {
  text = each(
    "It burned 300 out of 500 acres.",
    "One in three miles of road is in poor shape.",
    "1 in 3 miles of road is in poor shape.",
    "One in every five miles is in poor shape.",
    "They have paved 40 of the 100 miles.",
    "It lost 2 million of its 5 million acres.",
  )
  expect_unclear(text, :metric)
  expect_unclear("One in four hectares is lost.", :customary)
}

test "an amount after a number that isn't its share is converted" {
  (head, result, tail) = each(
    ("Half of the 10 miles", "16 kilometers", " is paved."),
    ("They paved 10 percent of the 500 miles", "800 kilometers", "."),
    ("It was one of the 10-mile", "16-kilometer", " races."),
    ("It was built in 1990 in 3,000 acres", "1,200 hectares", " of forest."),
    ("He won 2 in 30 mph", "48 km/h", " winds."),
  )
  expect with_metric(head + tail) == "{head} ({result}){tail}"
  expect with_metric("They paved 40 miles of the 100 miles.")
    == "They paved 40 miles (64 kilometers) of the 100 miles (160 kilometers)."
}

test "a share or a total may have any form" {
  text = each(
    "ONE IN THREE MILES",
    "0 of 10 miles",
    "0.5 of the 10 miles",
    "two and a half of the 3 miles",
    "two point five of the 3 miles",
    "half a million of the 600,000 acres",
    "several hundred of the 900 acres",
    "two dozen of the 24 miles",
    "half a dozen of the 10 miles",
    "300-400 out of 500 acres",
    "**300** out of **500 acres**",
    "1990 of the 3,000 acres",
    "1,990 in 3,000 acres",
    "2000 million in 5 billion acres",
    "one in a hundred miles",
    "40 of the 100 to 200 miles",
    "20 of its 3 to 5 million acres",
    "two of the 5 lb bags",
  )
  expect_unclear(text, :metric)
}

test "a fraction, a price, a code or a number that's too large or far off is no share" {
  (head, amount) = each(
    ("1/2 of the", "10 miles"),
    ("two-thirds of", "10 miles"),
    ("both halves of the", "10 miles"),
    ("10% of the", "10 miles"),
    ("six of the top", "10 miles"),
    ("six of her", "10 miles"),
    ("six, in", "10 miles"),
    ("150 of the", "100 to 200 miles"),
    ("two dozen of the", "20 lb bags"),
    ("several hundred of the", "50 lb bags"),
    ("two of the", "5- to 10-mile races"),
    ("two of the", "9x13-inch pans"),
    ("$5 in", "10 miles"),
    ("I-95 in", "100 miles"),
    ("no one in", "10 miles"),
    ("1.85 m in the", "100 yards"),
  )
  expect to_metric(amount) != amount
  expect to_metric("{head} {amount}") == "{head} {to_metric(amount)}"
}

test "the last part of a compound isn't a share" {
  expect to_metric("He is 6 ft 2 in the 100 yards.") == "He is 1.88 m in the 90 meters."
}

test "another reason to leave a total alone is still given" {
  (text, outcome) = each(
    ("300 out of 500 hectares", Outcome.already_in_system),
    ("300 out of 500 acres (200 hectares)", Outcome.already_converted),
    ("She spent 5 of the 20 pounds.", Outcome.may_be_prose),
  )
  expect to_metric(text) == text
  expect remeasure.find(text, units, :metric)[0].outcome == outcome
}

test "a total in a caller's unit is refused too" {
  expect remeasure.find("2 of the 6 furlongs", with_furlongs, :metric)[0].outcome == :unclear
}

const links: List<Text> = ["in", "of", "out of", "IN", "Out\nOf"]
const determiners: List<Text> = ["", "the ", "every ", "its ", "their ", "these ", "THOSE "]

fn written(number: Int, choice: u8) -> Text {
  pick(["{number}", in_digits(number), spell(number)], choice)
}

test "any amount is refused if a number can be its share, and otherwise converts as it does alone" (
  own: u16,
  far: u16?,
  choices: [u8; 5],
) {
  // A share that's near its total is the likeliest to be misjudged.
  total = Int(own) + 2
  share = if far is some(other) { Int(other) } else { total + Int(choices[4]) % 3 - 1 }
  (number, link) = (written(share, choices[0]), pick(links, choices[1]))
  head = "We saw {number} {link} {pick(determiners, choices[2])}"
  is_year = link.lower_ascii() == "in" and number.to_int() is some(1000..=2200)
  for unit in Model.all {
    if unit is :inch | :meter | :stone { continue }
    (amount, system) = ("{written(total, choices[3])} {unit.symbol}", unit.other_system())
    if unit.quantity is :length | :area | :volume | :mass and share <= total and not is_year {
      expect_unclear(head + amount, system)
    } else {
      for placement in Placement.all {
        expect converted(head + amount, system, placement)
          == head + converted(amount, system, placement)
      }
    }
  }
}
