// A total isn't converted without its share, which has no unit to convert.

import remeasure { Placement }
import ./helpers { converted, expect_unclear, with_metric }
import ./model { Model }
import ./spelling { in_digits, spell }

test "a total is left alone, and reported" {
  text = each(
    "It burned 300 out of 500 acres.",
    "One in three miles of road is in poor shape.",
    "1 in 3 miles of road is in poor shape.",
    "One in every five miles is in poor shape.",
    "They have paved 40 of the 100 miles.",
    "It lost 2 million of its 5 million acres.",
  )
  expect_unclear(text, :metric)
  expect_unclear("One in four hectares is lost.", :customary)
}

test "an amount after any other number is converted" {
  (head, result, tail) = each(
    ("Half of the 10 miles", "16 kilometers", " is paved."),
    ("They paved 10 percent of the 500 miles", "800 kilometers", "."),
    ("It was one of the 10-mile", "16-kilometer", " races."),
    ("It was built in 1990 in 3,000 acres", "1,200 hectares", " of forest."),
    ("He won 2 in 30 mph", "48 km/h", " winds."),
  )
  expect with_metric(head + tail) == "{head} ({result}){tail}"
  expect with_metric("They paved 40 miles of the 100 miles.")
    == "They paved 40 miles (64 kilometers) of the 100 miles (160 kilometers)."
}

const links: List<Text> = ["in", "of", "out of", "IN", "Out\nOf"]
const determiners: List<Text> = ["", "the ", "every ", "its ", "their ", "these ", "THOSE "]

fn pick(choices: [Text], number: u8) -> Text { choices[Int(number) % choices.size] }

fn written(number: Int, choice: u8) -> Text {
  pick(["{number}", in_digits(number), spell(number)], choice)
}

test "any amount is refused if a number can be its share, and otherwise converts as it does alone" (
  own: u16,
  far: u16?,
  choices: [u8; 5],
) {
  // A share that's near its total is the likeliest to be misjudged.
  total = Int(own) + 2
  share = if far is some(other) { Int(other) } else { total + Int(choices[4]) % 3 - 1 }
  (number, link) = (written(share, choices[0]), pick(links, choices[1]))
  head = "We saw {number} {link} {pick(determiners, choices[2])}"
  is_year = link.lower_ascii() == "in" and number.to_int() is some(1000..=2200)
  for unit in Model.all {
    if unit is :inch | :meter | :stone { continue }
    (amount, system) = ("{written(total, choices[3])} {unit.symbol}", unit.other_system())
    if unit.quantity is :length | :area | :volume | :mass and share <= total and not is_year {
      expect_unclear(head + amount, system)
    } else {
      for placement in Placement.all {
        expect converted(head + amount, system, placement)
          == head + converted(amount, system, placement)
      }
    }
  }
}
